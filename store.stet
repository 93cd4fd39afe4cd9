// The messages that are waiting, by mailbox. Nothing here knows about reactions.
//
// A function with a `proved require` is `internal`, and never `pub`, even in this private module.
// Otherwise every release that reached it would have to prove the package's claims again.

part proofs/store

import sorted { Entry }
import ./message {
  Message, addressed_to, are_grouped, is_amended, takes_oldest, with_key, without_key,
}
import ./queue { Queue, messages_of }
import ./set_map { SetMap }
import ./shrinking_map { ShrinkingMap }

pub type Store<M: Message> {
  queues: ShrinkingMap<M.Mailbox, Queue<M>>,
  // The mailboxes that each key has messages in.
  holders: SetMap<M.MatchKey, M.Mailbox>,
  next_serial: Int,
}
  // Every message is in its own mailbox.
  claim every mailbox: M.Mailbox {
    every message in queued(@queues, mailbox) { message.mailbox() == mailbox }
  }

  // Serials rise as messages are added, so two keys never share one.
  claim every _, queue in @queues.entries { queue.is_below(@next_serial) }
  claim are_apart(@queues)

  // `holders` has just the mailboxes that hold each key.
  claim every key: M.MatchKey {
    every mailbox: M.Mailbox {
      @holders.has(key, mailbox) == (serials_in(@queues, mailbox, key).size > 0)
    }
  }

pub fn Store.new() -> Store<M> {
  claim every mailbox: M.Mailbox { result.messages_in(mailbox).size == 0 }

  Store { queues: ShrinkingMap.new(), holders: SetMap.new(), next_serial: 0 }
}

// Returns whether the message is the only one in its mailbox, or the only one there with its key.
pub fn Store.add(edit self, take message: M) -> Bool {
  spec sent = old message
  spec others = (old self).messages_in(sent.mailbox())

  claim result
    == if sent.match_key() is some(key) {
      with_key(others, key).size == 0
    } else {
      others.size == 0
    }

  claim every mailbox: M.Mailbox {
    identical(@messages_in(mailbox), (old self).messages_with(sent, mailbox))
  }

  // Its serial is higher than any other, so the serials give the order in which they were added.
  claim every mailbox: M.Mailbox {
    every key: M.MatchKey {
      serials_in(@queues, mailbox, key)
        == serials_in(old @queues, mailbox, key)
          + if sent.mailbox() == mailbox and sent.match_key() == key {
            [old @next_serial]
          } else {
            []
          }
    }
  }

  claim every mailbox: M.Mailbox {
    every key: M.MatchKey {
      @oldest(mailbox, key) == (old self).oldest_with(sent, mailbox, key)
    }
  }

  proof @serials_are_below()
  prove if sent.match_key() is some(key) {
    (@oldest(sent.mailbox(), key) is none) == (with_key(others, key).size == 0)
  }

  mailbox = message.mailbox()
  edit queue = @queues.entries.get_or_insert_by(mailbox, () => Queue.new())
  is_alone = if message.match_key() is some(key) {
    @holders.add(key, mailbox)
  } else {
    queue.count() == 0
  }

  queue.push(message, edit @next_serial)
  prove every each: M.Mailbox {
    every key: M.MatchKey {
      serials_in(@queues, each, key)
        == serials_in(old @queues, each, key)
          + if each == mailbox and sent.match_key() == key { [old @next_serial] } else { [] }
    }
  }

  proof apart_after_adding(old @queues, @queues, sent.match_key(), old @next_serial)
  is_alone
}

// Takes a mailbox's oldest message with the wanted key, or if that's none, its oldest of all.
//
// Unlike a withdrawal or an amendment, it keeps a queue that it empties. Only a mailbox that some
// reaction names is taken from, so these can't pile up, and the next send there needs no new queue.
internal fn Store.take_oldest(edit self, mailbox: M.Mailbox, wanted: M.MatchKey?) -> M {
  proved require if wanted is some(key) {
    @oldest(mailbox, key) is not none
  } else {
    @messages_in(mailbox).size > 0
  }

  claim takes_oldest((old self).messages_in(mailbox), wanted, result, @messages_in(mailbox))
  claim every other: M.Mailbox {
    other == mailbox or identical(@messages_in(other), (old self).messages_in(other))
  }

  claim result.mailbox() == mailbox
  claim wanted is none or result.match_key() == wanted

  claim @has_lost_oldest(old self, mailbox, result.match_key())

  edit queue = @queues.entries.get(mailbox) else panic("a ready reaction's mailbox has a message")
  spec before = queue
  message = match wanted {
    some(key) => (queue.take_with_key(key) else panic("a complete key has a message")).value
    none => queue.take_oldest()
  }

  proof if message.match_key() is some(key) { before.serials_rise(key) }
  if message.match_key() is some(key) and queue.oldest_serial(key) is none {
    @holders.remove(key, mailbox)
  }

  prove if message.match_key() is some(key) {
    serials_in(old @queues, mailbox, key).size > 0
      and serials_in(@queues, mailbox, key) == serials_in(old @queues, mailbox, key)[1..]
  }

  proof changes_one_queue(old @queues, @queues, mailbox, message.match_key())
  proof apart_after_losing(old @queues, @queues, mailbox, message.match_key())
  proof {
    (old self).holders_follow(@queues, @holders, mailbox, message.match_key())
  }

  message
}

// Returns all of a key's messages with their serials, in the order that they were added.
pub fn Store.withdraw(edit self, key: M.MatchKey) -> List<Entry<Int, M>> {
  claim every mailbox: M.Mailbox {
    identical(@messages_in(mailbox), without_key((old self).messages_in(mailbox), key))
  }

  claim (old self).lists_as_sent(key, result)
  claim every mailbox: M.Mailbox {
    identical(
      addressed_to(messages_of(result), mailbox),
      with_key((old self).messages_in(mailbox), key),
    )
  }

  claim every mailbox: M.Mailbox {
    every other: M.MatchKey {
      @oldest(mailbox, other) == if other == key { none } else { (old self).oldest(mailbox, other) }
    }
  }

  var withdrawn = List<Entry<Int, M>>()
  mailboxes = @holders.remove_all(key)
  for mailbox in mailboxes {
    invariant every each: M.Mailbox {
      if mailboxes.has(each) and not _rest.has(each) {
        identical(queued(@queues, each), without_key(queued(old @queues, each), key))
          and identical(from_mailbox(withdrawn, each), entries_in(old @queues, each, key))
      } else {
        identical(@queues.entries.get(each), (old @queues).entries.get(each))
          and from_mailbox(withdrawn, each).size == 0
      }
    }

    invariant every each: M.Mailbox {
      every other: M.MatchKey {
        serials_in(@queues, each, other)
          == if other == key and mailboxes.has(each) and not _rest.has(each) {
            []
          } else {
            serials_in(old @queues, each, other)
          }
      }
    }

    invariant every _, queue in @queues.entries { queue.is_below(@next_serial) }

    proof { (old self).entries_stay_home(mailbox, key) }
    withdrawn.append(withdraw_from(edit @queues, mailbox, key))
  }

  prove every each: M.Mailbox {
    identical(queued(@queues, each), without_key(queued(old @queues, each), key))
      and identical(from_mailbox(withdrawn, each), entries_in(old @queues, each, key))
  } by {
    (old self).describes_key(each, key)
  }

  prove every each: M.Mailbox {
    every message in queued(@queues, each) { message.mailbox() == each }
  } by {
    (old self).others_stay_home(each, key, queued(@queues, each))
  }

  proof apart_after_withdrawing(old @queues, @queues, key)
  spec unsorted = withdrawn
  withdrawn.sort_by(entry => entry.key)
  prove every each: M.Mailbox {
    identical(from_mailbox(withdrawn, each), entries_in(old @queues, each, key))
  } by {
    (old self).describes_key(each, key)
    sorting_keeps_order(unsorted, withdrawn, each)
  }

  prove every each: M.Mailbox {
    identical(
      addressed_to(messages_of(withdrawn), each),
      with_key((old self).messages_in(each), key),
    )
  } by {
    (old self).describes_key(each, key)
    addresses_agree(withdrawn, each)
  }

  withdrawn
}

fn withdraw_from<M: Message>(
  edit queues: ShrinkingMap<M.Mailbox, Queue<M>>,
  mailbox: M.Mailbox,
  key: M.MatchKey,
) -> List<Entry<Int, M>> {
  proved require queues.entries.has(mailbox)
  claim identical(result, entries_in(old queues, mailbox, key))
  claim identical(queued(queues, mailbox), without_key(queued(old queues, mailbox), key))
  claim every other: M.MatchKey {
    serials_in(queues, mailbox, other)
      == if other == key { [] } else { serials_in(old queues, mailbox, other) }
  }

  claim every limit: Int {
    if (old queues).entries[mailbox].is_below(limit)
        and queues.entries.get(mailbox) is some(queue) {
      queue.is_below(limit)
    }
  }

  claim every other: M.Mailbox {
    other == mailbox or identical(queues.entries.get(other), (old queues).entries.get(other))
  }

  edit queue = queues.entries.get(mailbox) else panic("the mailbox holds the key")
  withdrawn = queue.withdraw(key)
  drop_if_empty(edit queues, mailbox, queue.count())
  withdrawn
}

// A mailbox may be picked by its messages' key, and then its queue has to go when the key does. The
// caller passes the number of messages that are left there, to save looking the queue up again.
inline fn drop_if_empty<M: Message>(
  edit queues: ShrinkingMap<M.Mailbox, Queue<M>>,
  mailbox: M.Mailbox,
  left: Size,
) {
  if left == 0 { _ = queues.remove(mailbox) }
}

// Changes each of a key's messages in a mailbox. Any that then has another mailbox or key is
// removed, and returned.
pub fn Store.amend(edit self, mailbox: M.Mailbox, key: M.MatchKey, change: fn(edit M)) -> List<M> {
  claim is_amended((old self).messages_in(mailbox), mailbox, key, result, @messages_in(mailbox))
  claim every other: M.Mailbox {
    other == mailbox or identical(@messages_in(other), (old self).messages_in(other))
  }

  claim result.size > 0 or @has_serials_of(old self)
  claim if @oldest(mailbox, key) == (old self).oldest(mailbox, key) {
    @has_oldest_of(old self)
  } else {
    @has_lost_oldest(old self, mailbox, key)
  }

  claim (old self).oldest(mailbox, key) is not none or identical(self, old self)

  edit queue = @queues.entries.get(mailbox) else return []
  proof queue.serials_rise(key)
  misfiled = queue.amend(mailbox, key, change)
  spec amended = queue
  if not misfiled.is_empty() and queue.oldest_serial(key) is none {
    @holders.remove(key, mailbox)
    drop_if_empty(edit @queues, mailbox, queue.count())
  }

  prove every other: M.Mailbox {
    other == mailbox or identical(@queues.entries.get(other), (old @queues).entries.get(other))
  }

  prove identical(queued(@queues, mailbox), amended.items())
  prove every other: M.MatchKey {
    serials_in(@queues, mailbox, other) == amended.serials_for(other)
  } by {
    amended.index_agrees(other)
  }

  spec had = serials_in(old @queues, mailbox, key)
  spec left = serials_in(@queues, mailbox, key)
  proof changes_one_queue(old @queues, @queues, mailbox, key)
  prove left.size + misfiled.size == had.size
  prove @holders.has(key, mailbox) == (left.size > 0)
  proof first_is_no_older(had, left)
  proof apart_after_losing(old @queues, @queues, mailbox, key)
  proof { (old self).holders_follow(@queues, @holders, mailbox, key) }
  proof @keeps_other_oldest(old self, mailbox, key)
  misfiled
}

pub fn Store.count(self, mailbox: M.Mailbox) -> Size {
  claim result == @messages_in(mailbox).size

  @queues.entries.get(mailbox)?.count() else 0
}

pub fn Store.list<M: Message + Copy>(self, mailbox: M.Mailbox) -> List<M> {
  claim identical(result, @messages_in(mailbox))

  @queues.entries.get(mailbox)?.list() else []
}

pub fn Store.count_with_key(self, mailbox: M.Mailbox, key: M.MatchKey) -> Size {
  claim result == with_key(@messages_in(mailbox), key).size

  @queues.entries.get(mailbox)?.count_with_key(key) else 0
}

// Returns the serial of a key's oldest message in a mailbox, or none if it has none there.
pub fn Store.oldest_serial(self, mailbox: M.Mailbox, key: M.MatchKey) -> Int? {
  claim result == @oldest(mailbox, key)

  (try @queues.entries.get(mailbox)).oldest_serial(key)
}

pub fn Store.list_with_key<M: Message + Copy>(
  self,
  mailbox: M.Mailbox,
  key: M.MatchKey,
) -> List<M> {
  claim identical(result, with_key(@messages_in(mailbox), key))

  @queues.entries.get(mailbox)?.list_with_key(key) else []
}

pub fn Store.into_list(take self) -> List<M> {
  claim every mailbox: M.Mailbox {
    identical(addressed_to(result, mailbox), (old self).messages_in(mailbox))
  }

  claim are_grouped(result)

  spec queues = @queues
  spec var done = 0
  var messages = List<M>()
  for _, queue in take @queues.entries {
    invariant every each: M.Mailbox {
      identical(
        addressed_to(messages, each),
        if queues.entries.position(each) is some(at) and at < done {
          queued(queues, each)
        } else {
          []
        },
      )
    }

    spec mailbox = queues.entries.key_at(done)
    proof appends_one_mailbox(messages, queue.items(), mailbox)
    messages.append(queue.into_list())
    spec done += 1
  }

  messages
}

// The claims above are written in terms of these definitions, which are never compiled.

// The messages that are waiting in a mailbox, oldest first.
pub spec fn Store.messages_in(self, mailbox: M.Mailbox) -> [M] { queued(@queues, mailbox) }

// The same, once another message has been added.
pub spec fn Store.messages_with(self, sent: M, mailbox: M.Mailbox) -> [M] {
  if sent.mailbox() == mailbox { @messages_in(mailbox) + [sent] } else { @messages_in(mailbox) }
}

// The serial of a key's oldest message in a mailbox. Of two messages, the one that was added later
// has the higher serial.
pub spec fn Store.oldest(self, mailbox: M.Mailbox, key: M.MatchKey) -> Int? {
  claim (result is none) == (with_key(@messages_in(mailbox), key).size == 0)
  claim if result is some(serial) { serial < @next_serial }

  proof if @queues.entries.get(mailbox) is some(queue) {
    queue.index_agrees(key)
    queue.serials_rise(key)
  }

  serials = serials_in(@queues, mailbox, key)
  if serials.size > 0 { serials[0] } else { none }
}

// The same, once another message has been added.
pub spec fn Store.oldest_with(self, sent: M, mailbox: M.Mailbox, key: M.MatchKey) -> Int? {
  if @oldest(mailbox, key) is none and sent.mailbox() == mailbox and sent.match_key() == key {
    @next_serial
  } else {
    @oldest(mailbox, key)
  }
}

// Whether these are all of a key's messages with their serials, in the order that they were added.
pub spec fn Store.lists_as_sent(self, key: M.MatchKey, entries: [Entry<Int, M>]) -> Bool {
  (every mailbox: M.Mailbox {
    identical(from_mailbox(entries, mailbox), entries_in(@queues, mailbox, key))
  })
    and every j in 0..entries.size {
      every i in 0..j { entries[i].key <= entries[j].key }
    }
}

// Whether `loser` has lost its oldest message in this mailbox, to a firing or an amendment, and no
// other oldest message has changed. If it's none, as for a message with no key, none has at all.
pub spec fn Store.has_lost_oldest(
  self,
  before: Store<M>,
  mailbox: M.Mailbox,
  loser: M.MatchKey?,
) -> Bool {
  every each: M.Mailbox {
    every key: M.MatchKey {
      if each == mailbox and loser == key {
        before.oldest(each, key) is some(gone)
          and (if @oldest(each, key) is some(next) { next > gone })
      } else {
        @oldest(each, key) == before.oldest(each, key)
      }
    }
  }
}

// Whether every key has messages with the same serials in every mailbox, and so the same places.
pub spec fn Store.has_serials_of(self, before: Store<M>) -> Bool {
  @next_serial == before.next_serial and every mailbox: M.Mailbox {
    every key: M.MatchKey {
      serials_in(@queues, mailbox, key) == serials_in(before.queues, mailbox, key)
    }
  }
}

// The same, for just each key's oldest message in each mailbox.
pub spec fn Store.has_oldest_of(self, before: Store<M>) -> Bool {
  every mailbox: M.Mailbox {
    every key: M.MatchKey { @oldest(mailbox, key) == before.oldest(mailbox, key) }
  }
}

spec fn queued<M: Message>(queues: ShrinkingMap<M.Mailbox, Queue<M>>, mailbox: M.Mailbox) -> [M] {
  if queues.entries.get(mailbox) is some(queue) { queue.items() } else { [] }
}

spec fn entries_in<M: Message>(
  queues: ShrinkingMap<M.Mailbox, Queue<M>>,
  mailbox: M.Mailbox,
  key: M.MatchKey,
) -> [Entry<Int, M>] {
  if queues.entries.get(mailbox) is some(queue) { queue.entries_with(key) } else { [] }
}

spec fn serials_in<M: Message>(
  queues: ShrinkingMap<M.Mailbox, Queue<M>>,
  mailbox: M.Mailbox,
  key: M.MatchKey,
) -> [Int] {
  if queues.entries.get(mailbox) is some(queue) { queue.serials_for(key) } else { [] }
}

spec fn from_mailbox<M: Message>(entries: [Entry<Int, M>], mailbox: M.Mailbox) -> [Entry<Int, M>] {
  entries.filter(entry => entry.value.mailbox() == mailbox)
}

// Whether no two keys share a serial.
spec fn are_apart<M: Message>(queues: ShrinkingMap<M.Mailbox, Queue<M>>) -> Bool {
  every mailbox: M.Mailbox {
    every key: M.MatchKey {
      every other_mailbox: M.Mailbox {
        every other_key: M.MatchKey {
          key == other_key or every serial in serials_in(queues, mailbox, key) {
            not serials_in(queues, other_mailbox, other_key).has(serial)
          }
        }
      }
    }
  }
}
