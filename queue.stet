// One mailbox's messages, oldest first, with an index by key.
//
// A function with a `proved require` is `internal`, and never `pub`, even in this private module.
// Otherwise every release that reached it would have to prove the package's claims again.

part proofs/queue

import sorted { Entry, SortedMap }
import ./message { Message, is_amended, takes_oldest, with_key, without_key }
import ./serials { file_under, too_many_messages }
import ./shrinking_map { ShrinkingMap }

// A message with a key may leave from the middle, so it's filed under a serial, and later messages
// get higher ones. So is any that arrives behind one. Without keys, only `plain` is ever used.
pub type Queue<M: Message> {
  plain: Deque<M>,  // These are all older than the numbered ones.
  numbered: SortedMap<Int, M>,
  serials: ShrinkingMap<M.MatchKey, Deque<Int>>,
}
  claim @numbered.is_valid()
  claim every message in @plain.items() { message.match_key() is none }
  claim @numbered.size == 0 or any message: M { message.match_key() is not none }

  // The index has just each key's messages, in order, and keeps nothing for a key that has gone.
  claim every key: M.MatchKey {
    indexed(@serials, key) == serials_of(having_key(@numbered.entries(), key))
  }

  claim every _, serials in @serials.entries { serials.size > 0 }

pub fn Queue.new() -> Queue<M> {
  claim result.items().size == 0 and result.entries().size == 0

  Queue { plain: Deque(), numbered: SortedMap.new(), serials: ShrinkingMap.new() }
}

internal fn Queue.push(edit self, take message: M, edit next_serial: Int) {
  proved require @is_below(next_serial)
  spec sent = old message

  claim identical(@items(), (old self).items() + [sent])
  claim @is_below(next_serial)
  claim old next_serial <= next_serial <= old next_serial + 1
  claim sent.match_key() is none or next_serial > old next_serial
  claim every key: M.MatchKey {
    @serials_for(key)
      == (old self).serials_for(key) + if sent.match_key() == key { [old next_serial] } else { [] }
  }

  if message.match_key() is some(key) {
    @serials.entries.get_or_insert(key, Deque()).push_back(next_serial)
  } else if @numbered.is_empty() {
    @plain.push_back(message)
    return
  }

  spec before = @numbered.entries()
  proof puts_last(before, Entry { key: next_serial, value: sent })
  if next_serial == Int.max_value() { too_many_messages() }
  file_under(edit @numbered, next_serial, message)
  prove identical(@numbered.entries(), before + [Entry { key: next_serial, value: sent }])
  next_serial += 1
}

internal fn Queue.take_oldest(edit self) -> M {
  proved require @items().size > 0
  claim identical([result] + @items(), (old self).items())
  claim @has_dropped_serial_of(old self, result)

  if @plain.pop_front() is some(message) { return message }
  oldest = @numbered.pop_first() else panic("the queue has a message")
  if oldest.value.match_key() is some(key) { _ = take_serial(edit @serials, key) }
  oldest.value
}

// Returns the key's oldest message, with its serial.
pub fn Queue.take_with_key(edit self, key: M.MatchKey) -> Entry<Int, M>? {
  claim (result is none) == (with_key((old self).items(), key).size == 0)
  claim if result is some(entry) {
    takes_oldest((old self).items(), key, entry.value, @items())
      and @has_dropped_serial_of(old self, entry.value)
      and identical([entry] + @entries_with(key), (old self).entries_with(key))
  } else {
    identical(self, old self)
  }

  proof @index_agrees(key)
  if not @serials.entries.has(key) { return none }

  spec before = @numbered.entries()
  spec at = before.find_where(entry => entry.value.match_key() == key) else 0
  proof first_with_key(before, key, at)
  proof @numbered.is_ascending_when_valid()
  proof removes_at(before, at)
  serial = take_serial(edit @serials, key)
  message = @numbered.remove(serial) else panic("the index has only waiting messages")
  prove identical(@numbered.entries(), before.without(at))
  prove identical(message, before[at].value)
  prove (old self).items().find_where(each => each.match_key() == key) == @plain.size + at
  Entry { key: serial, value: message }
}

// Returns all of the key's messages, with their serials.
pub fn Queue.withdraw(edit self, key: M.MatchKey) -> List<Entry<Int, M>> {
  claim identical(result, (old self).entries_with(key))
  claim identical(@items(), without_key((old self).items(), key))
  claim every other: M.MatchKey {
    @serials_for(other) == if other == key { [] } else { (old self).serials_for(other) }
  }

  claim every limit: Int {
    if (old self).is_below(limit) { @is_below(limit) }
  }

  proof @index_agrees(key)
  var withdrawn = List<Entry<Int, M>>()
  for done in 0..@count_with_key(key) {
    invariant withdrawn.size == done
    invariant identical(withdrawn + @entries_with(key), (old self).entries_with(key))
    invariant identical(without_key(@items(), key), without_key((old self).items(), key))
    invariant every other: M.MatchKey {
      other == key or @serials_for(other) == (old self).serials_for(other)
    }

    invariant every limit: Int {
      if (old self).is_below(limit) { @is_below(limit) }
    }

    proof @index_agrees(key)
    spec before = @items()
    entry = @take_with_key(key) else panic("the key has a message")
    proof keeps_other_keys(before, key, entry.value, @items())
    withdrawn.push(entry)
  }

  proof @index_agrees(key)
  withdrawn
}

// Changes each of the key's messages where it is, oldest first. Any that then has another mailbox
// or key is removed, and returned.
pub fn Queue.amend(edit self, mailbox: M.Mailbox, key: M.MatchKey, change: fn(edit M)) -> List<M> {
  claim is_amended((old self).items(), mailbox, key, result, @items())
  claim @serials_for(key).size + result.size == (old self).serials_for(key).size
  claim every serial in @serials_for(key) { (old self).serials_for(key).has(serial) }
  claim result.size > 0 or @serials_for(key) == (old self).serials_for(key)
  claim every other: M.MatchKey {
    other == key or @serials_for(other) == (old self).serials_for(other)
  }

  claim every limit: Int {
    if (old self).is_below(limit) { @is_below(limit) }
  }

  claim (old self).serials_for(key).size > 0 or identical(self, old self)

  serials = @serials.entries.get(key) else return []
  spec start = @numbered.entries()
  spec all = serials.items()
  var kept = Deque<Int>(), misfiled = List<M>()
  for done, serial in serials {
    invariant @numbered.is_valid()
    invariant serials_of(having_key(@numbered.entries(), key)) == kept.items() + all[done..]
    invariant kept.size + misfiled.size == done
    invariant misfiled.size > 0 or kept.items() == all[..done]
    invariant every each in kept.items() { all.has(each) }
    invariant keeps_others(start, key, @numbered.entries())
    invariant is_amended(
      messages_of(start),
      mailbox,
      key,
      misfiled,
      messages_of(@numbered.entries()),
    )

    spec before = @numbered.entries()
    spec at = position_with_key(before, key, kept.size)
    proof @numbered.is_ascending_when_valid()
    proof splits_at(before, key, kept.items(), serial, all[done + 1..], at)
    edit message = @numbered.get(serial) else panic("the index has only waiting messages")
    change(edit message)
    spec changed = Entry { key: serial, value: message }
    proof replaces_at(before, at, changed)
    if message.mailbox() == mailbox and message.match_key() == key {
      prove identical(@numbered.entries(), before[..at] + [changed] + before[at + 1..])
      proof keeps_one(start, before, at, changed, mailbox, key, misfiled)
      kept.push_back(serial)
    } else {
      proof @numbered.is_ascending_when_valid()
      proof removes_at(@numbered.entries(), at)
      proof drops_one(start, before, at, changed.value, mailbox, key, misfiled)
      spec earlier = misfiled
      misfiled.push(@numbered.remove(serial) else panic("the message was just changed"))
      prove identical(misfiled, earlier + [changed.value])
      prove identical(@numbered.entries(), before[..at] + before[at + 1..])
    }
  }

  proof amends_behind(
    @plain.items(),
    messages_of(start),
    mailbox,
    key,
    misfiled,
    messages_of(@numbered.entries()),
  )
  if kept.is_empty() { _ = @serials.remove(key) } else { @serials.entries[key] = kept }
  misfiled
}

// Removes a key's oldest serial from the index.
fn take_serial<K: Key + Copy + Owned>(edit index: ShrinkingMap<K, Deque<Int>>, key: K) -> Int {
  proved require indexed(index, key).size > 0

  // A Deque's own `size` here would stop a user's `must not panic` from being proved, as soon as
  // any code of ours or theirs read it too (test/no_keys.sh).
  proved require every _, serials in index.entries { serials.items().size > 0 }
  claim [result] + indexed(index, key) == indexed(old index, key)
  claim every other: K {
    other == key or indexed(index, other) == indexed(old index, other)
  }

  claim every _, serials in index.entries { serials.size > 0 }

  edit serials = index.entries.get(key) else panic("a waiting message's key is in the index")
  serial = serials.first() else panic("a key in the index has a message")

  // A deque goes with its last serial. Most have just one, so it saves time not to empty it first.
  if serials.size == 1 { _ = index.remove(key) } else { serials.pop_front() }
  serial
}

pub fn Queue.count(self) -> Size {
  claim result == @items().size

  @plain.size + @numbered.size
}

pub fn Queue.count_with_key(self, key: M.MatchKey) -> Size {
  claim result == with_key(@items(), key).size

  proof @index_agrees(key)
  @serials.entries.get(key)?.size else 0
}

pub fn Queue.oldest_serial(self, key: M.MatchKey) -> Int? {
  claim result == if @serials_for(key).size > 0 { @serials_for(key)[0] } else { none }

  try (try @serials.entries.get(key)).first()
}

pub fn Queue.list<M: Message + Copy>(self) -> List<M> {
  claim identical(result, @items())

  @plain.map(message => message) + @numbered.values()
}

pub fn Queue.list_with_key<M: Message + Copy>(self, key: M.MatchKey) -> List<M> {
  claim identical(result, with_key(@items(), key))

  proof @index_agrees(key)
  proof @finds_by_serial(key)
  serials = @serials.entries.get(key) else return []
  var messages = List<M>()
  for done, serial in serials {
    invariant identical(messages, messages_of(@entries_with(key))[..done])

    prove serial == @entries_with(key)[done].key
    messages.push(@numbered.get(serial) else panic("the index has only waiting messages"))
  }

  messages
}

pub fn Queue.into_list(take self) -> List<M> {
  claim identical(result, (old self).items())

  var messages = (take @plain).into_list(), rest = take @numbered
  while rest.pop_first() is some(entry) {
    invariant identical(messages + messages_of(rest.entries()), (old self).items())

    messages.push(entry.value)
  }

  messages
}

// The claims above are written in terms of these definitions, which are never compiled.

pub spec fn Queue.items(self) -> [M] { @plain.items() + messages_of(@entries()) }

// The numbered messages, with their serials. Every message that has a key is among them.
pub spec fn Queue.entries(self) -> [Entry<Int, M>] { @numbered.entries() }

pub spec fn Queue.entries_with(self, key: M.MatchKey) -> [Entry<Int, M>] {
  having_key(@entries(), key)
}

// It reads the index, so that a `proved require` can use it without calling `match_key`. One that
// did would stop a user's `must not panic` from being proved (test/no_keys.sh).
pub spec fn Queue.serials_for(self, key: M.MatchKey) -> [Int] {
  claim result == serials_of(@entries_with(key))

  indexed(@serials, key)
}

pub spec fn Queue.is_below(self, limit: Int) -> Bool {
  every entry in @entries() { entry.key < limit }
}

// Whether the taken message's key has lost its oldest serial, and nothing else has changed serial.
pub spec fn Queue.has_dropped_serial_of(self, before: Queue<M>, taken: M) -> Bool {
  (every key: M.MatchKey {
    if taken.match_key() == key {
      before.serials_for(key).size > 0 and @serials_for(key) == before.serials_for(key)[1..]
    } else {
      @serials_for(key) == before.serials_for(key)
    }
  })
    and every limit: Int {
      if before.is_below(limit) { @is_below(limit) }
    }
}

pub spec fn messages_of<M: Message>(entries: [Entry<Int, M>]) -> [M] {
  entries.map(entry => entry.value)
}

pub spec fn serials_of<M: Message>(entries: [Entry<Int, M>]) -> [Int] {
  entries.map(entry => entry.key)
}

spec fn having_key<M: Message>(entries: [Entry<Int, M>], key: M.MatchKey) -> [Entry<Int, M>] {
  entries.filter(entry => entry.value.match_key() == key)
}

spec fn indexed<K: Key + Copy + Owned>(index: ShrinkingMap<K, Deque<Int>>, key: K) -> [Int] {
  if index.entries.get(key) is some(serials) { serials.items() } else { [] }
}
