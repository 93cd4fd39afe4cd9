part of queue

// A key's numbered messages are all of its messages.
pub proof fn Queue.index_agrees(self, key: M.MatchKey) {
  claim identical(messages_of(@entries_with(key)), with_key(@items(), key))

  filter_commutes(@entries(), key)
}

proof fn filter_commutes<M: Message>(entries: [Entry<Int, M>], key: M.MatchKey) {
  claim identical(messages_of(having_key(entries, key)), with_key(messages_of(entries), key))

  if entries.size > 0 { filter_commutes(entries[..entries.size - 1], key) }
}

pub proof fn Queue.serials_rise(self, key: M.MatchKey) {
  claim every j in 0..@serials_for(key).size {
    every i in 0..j { @serials_for(key)[i] < @serials_for(key)[j] }
  }

  claim every limit: Int {
    if @is_below(limit) {
      every serial in @serials_for(key) { serial < limit }
    }
  }

  @numbered.is_ascending_when_valid()
}

proof fn Queue.finds_by_serial(self, key: M.MatchKey) {
  claim every entry in @entries_with(key) {
    identical(@numbered.value_of(entry.key), some(entry.value))
  }
}

proof fn first_with_key<M: Message>(entries: [Entry<Int, M>], key: M.MatchKey, at: Int) {
  require entries.find_where(entry => entry.value.match_key() == key) == at
  claim identical(having_key(entries, key), [entries[at]] + having_key(entries.without(at), key))
  claim every other: M.MatchKey {
    other == key or identical(having_key(entries, other), having_key(entries.without(at), other))
  }
}

proof fn keeps_other_keys<M: Message>(before: [M], key: M.MatchKey, taken: M, after: [M]) {
  require takes_oldest(before, key, taken, after)
  claim identical(without_key(after, key), without_key(before, key))
}

proof fn puts_last<M: Message>(entries: [Entry<Int, M>], last: Entry<Int, M>) {
  require every entry in entries { entry.key < last.key }
  claim identical(sorted.with_entry(entries, last), entries + [last])
}

proof fn removes_at<M: Message>(entries: [Entry<Int, M>], at: Int) {
  require sorted.is_ascending(entries), 0 <= at < entries.size
  claim identical(sorted.without_key(entries, entries[at].key), entries.without(at))
}
