part of queue

// A key's numbered messages are all of its messages.
pub proof fn Queue.index_agrees(self, key: M.MatchKey) {
  claim identical(messages_of(@entries_with(key)), with_key(@items(), key))

  filter_commutes(@entries(), key)
}

proof fn filter_commutes<M: Message>(entries: [Entry<Int, M>], key: M.MatchKey) {
  claim identical(messages_of(having_key(entries, key)), with_key(messages_of(entries), key))

  if entries.size > 0 { filter_commutes(entries[..entries.size - 1], key) }
}

pub proof fn Queue.serials_rise(self, key: M.MatchKey) {
  claim every j in 0..@serials_for(key).size {
    every i in 0..j { @serials_for(key)[i] < @serials_for(key)[j] }
  }

  claim every limit: Int {
    if @is_below(limit) {
      every serial in @serials_for(key) { serial < limit }
    }
  }

  // All the serials rise, so one key's do.
  @numbered.is_ascending_when_valid()
  stays_ascending(@entries(), key)
  serials_follow(@entries_with(key), @serials_for(key))
}

proof fn stays_ascending<M: Message>(entries: [Entry<Int, M>], key: M.MatchKey) {
  require sorted.is_ascending(entries)
  claim sorted.is_ascending(having_key(entries, key))
  claim every limit: Int {
    if every entry in entries { entry.key < limit } {
      every entry in having_key(entries, key) { entry.key < limit }
    }
  }
}

proof fn serials_follow<M: Message>(entries: [Entry<Int, M>], serials: [Int]) {
  require sorted.is_ascending(entries), serials == serials_of(entries)
  claim every j in 0..serials.size {
    every i in 0..j { serials[i] < serials[j] }
  }

  claim every limit: Int {
    if every entry in entries { entry.key < limit } {
      every serial in serials { serial < limit }
    }
  }
}

proof fn Queue.finds_by_serial(self, key: M.MatchKey) {
  claim every entry in @entries_with(key) {
    identical(@numbered.value_of(entry.key), some(entry.value))
  }
}

proof fn first_with_key<M: Message>(entries: [Entry<Int, M>], key: M.MatchKey, at: Int) {
  require entries.find_where(entry => entry.value.match_key() == key) == at
  claim identical(having_key(entries, key), [entries[at]] + having_key(entries.without(at), key))
  claim every other: M.MatchKey {
    other == key or identical(having_key(entries, other), having_key(entries.without(at), other))
  }

  splits_around(entries, at)
  prove having_key(entries[..at], key).size == 0
}

// What each key has, with and without the entry at a position.
proof fn splits_around<M: Message>(entries: [Entry<Int, M>], at: Int) {
  require 0 <= at < entries.size
  claim every key: M.MatchKey {
    identical(
      having_key(entries, key),
      having_key(entries[..at], key)
        + (if entries[at].value.match_key() == key { [entries[at]] } else { [] })
        + having_key(entries[at + 1..], key),
    )
  }

  claim every key: M.MatchKey {
    identical(
      having_key(entries.without(at), key),
      having_key(entries[..at], key) + having_key(entries[at + 1..], key),
    )
  }

  // A filter can be applied to each part separately.
  prove identical(entries, entries[..at] + [entries[at]] + entries[at + 1..])

  // So it can without that entry.
  prove identical(entries.without(at), entries[..at] + entries[at + 1..])
}

proof fn keeps_other_keys<M: Message>(before: [M], key: M.MatchKey, taken: M, after: [M]) {
  require takes_oldest(before, key, taken, after)
  claim identical(without_key(after, key), without_key(before, key))
}

proof fn puts_last<M: Message>(entries: [Entry<Int, M>], last: Entry<Int, M>) {
  require every entry in entries { entry.key < last.key }
  claim identical(sorted.with_entry(entries, last), entries + [last])
}

proof fn removes_at<M: Message>(entries: [Entry<Int, M>], at: Int) {
  require sorted.is_ascending(entries), 0 <= at < entries.size
  claim identical(sorted.without_key(entries, entries[at].key), entries.without(at))
}

// The position of the entry with a key that has `skipped` others with that key before it.
spec fn position_with_key<M: Message>(
  entries: [Entry<Int, M>],
  key: M.MatchKey,
  skipped: Int,
) -> Int {
  claim if 0 <= skipped < having_key(entries, key).size {
    0 <= result < entries.size
      and entries[result].value.match_key() == key
      and having_key(entries[..result], key).size == skipped
  }

  if entries.size == 0 { return 0 }
  front = entries[..entries.size - 1]
  if skipped < having_key(front, key).size {
    position_with_key(front, key, skipped)
  } else {
    front.size
  }
}

proof fn splits_at<M: Message>(
  entries: [Entry<Int, M>],
  key: M.MatchKey,
  earlier: [Int],
  serial: Int,
  later: [Int],
  at: Int,
) {
  require serials_of(having_key(entries, key)) == earlier + [serial] + later
  require at == position_with_key(entries, key, earlier.size)
  claim 0 <= at < entries.size
    and entries[at].key == serial
    and entries[at].value.match_key() == key
  claim serials_of(having_key(entries[..at], key)) == earlier
  claim serials_of(having_key(entries[at + 1..], key)) == later

  prove identical(entries, entries[..at] + [entries[at]] + entries[at + 1..])
}

proof fn replaces_at<M: Message>(entries: [Entry<Int, M>], at: Int, changed: Entry<Int, M>) {
  require sorted.is_ascending(entries), 0 <= at < entries.size, entries[at].key == changed.key
  claim identical(
    sorted.with_entry(entries, changed),
    entries[..at] + [changed] + entries[at + 1..],
  )
}

// Whether the other keys have the entries that they had, and no serial is new.
spec fn keeps_others<M: Message>(
  before: [Entry<Int, M>],
  key: M.MatchKey,
  after: [Entry<Int, M>],
) -> Bool {
  (every other: M.MatchKey {
    other == key or identical(having_key(after, other), having_key(before, other))
  })
    and every limit: Int {
      if every entry in before { entry.key < limit } {
        every entry in after { entry.key < limit }
      }
    }
}

proof fn keeps_one<M: Message>(
  start: [Entry<Int, M>],
  before: [Entry<Int, M>],
  at: Int,
  changed: Entry<Int, M>,
  mailbox: M.Mailbox,
  key: M.MatchKey,
  misfiled: [M],
) {
  spec after = before[..at] + [changed] + before[at + 1..]

  require 0 <= at < before.size, before[at].key == changed.key, before[at].value.match_key() == key
  require changed.value.mailbox() == mailbox, changed.value.match_key() == key
  require keeps_others(start, key, before)
  require is_amended(messages_of(start), mailbox, key, misfiled, messages_of(before))

  claim keeps_others(start, key, after)
  claim is_amended(messages_of(start), mailbox, key, misfiled, messages_of(after))
  claim serials_of(having_key(after, key)) == serials_of(having_key(before, key))

  spec messages = messages_of(before)

  // Only the message at this position differs.
  prove identical(messages_of(after), messages[..at] + [changed.value] + messages[at + 1..])
  stays_amended(
    messages_of(start),
    messages,
    at,
    changed.value,
    mailbox,
    key,
    misfiled,
    messages_of(after),
  )
  splits_around(before, at)
}

proof fn stays_amended<M: Message>(
  start: [M],
  before: [M],
  at: Int,
  changed: M,
  mailbox: M.Mailbox,
  key: M.MatchKey,
  misfiled: [M],
  after: [M],
) {
  require 0 <= at < before.size, before[at].match_key() == key
  require identical(after, before[..at] + [changed] + before[at + 1..])
  require changed.mailbox() == mailbox, changed.match_key() == key
  require is_amended(start, mailbox, key, misfiled, before)
  claim is_amended(start, mailbox, key, misfiled, after)

  // Both lists are the same two ends around one message.
  prove identical(before, before[..at] + [before[at]] + before[at + 1..])

  // That has the key before the change, so it isn't among the other keys' messages.
  skips_key(before[..at], before[at], before[at + 1..], key)

  // Nor is it afterward.
  skips_key(before[..at], changed, before[at + 1..], key)
}

proof fn skips_key<M: Message>(front: [M], skipped: M, back: [M], key: M.MatchKey) {
  require skipped.match_key() == key
  claim identical(without_key(front + [skipped] + back, key), without_key(front + back, key))
}

proof fn drops_one<M: Message>(
  start: [Entry<Int, M>],
  before: [Entry<Int, M>],
  at: Int,
  changed: M,
  mailbox: M.Mailbox,
  key: M.MatchKey,
  misfiled: [M],
) {
  spec after = before[..at] + before[at + 1..]

  require 0 <= at < before.size, before[at].value.match_key() == key
  require changed.mailbox() != mailbox or changed.match_key() != key
  require keeps_others(start, key, before)
  require is_amended(messages_of(start), mailbox, key, misfiled, messages_of(before))

  claim keeps_others(start, key, after)
  claim is_amended(messages_of(start), mailbox, key, misfiled + [changed], messages_of(after))
  claim serials_of(having_key(after, key))
    == serials_of(having_key(before[..at], key)) + serials_of(having_key(before[at + 1..], key))

  prove identical(before, before[..at] + [before[at]] + before[at + 1..])
}

proof fn amends_behind<M: Message>(
  plain: [M],
  before: [M],
  mailbox: M.Mailbox,
  key: M.MatchKey,
  misfiled: [M],
  after: [M],
) {
  require is_amended(before, mailbox, key, misfiled, after)
  claim is_amended(plain + before, mailbox, key, misfiled, plain + after)
}
