part of store

pub proof fn Store.oldest_is_unique(self, mailbox: M.Mailbox, key: M.MatchKey) {
  claim every each: M.Mailbox {
    every other: M.MatchKey {
      other == key or @oldest(each, other) is none or @oldest(each, other) != @oldest(mailbox, key)
    }
  }
}

pub proof fn Store.arrives_last(self, sent: M, key: M.MatchKey) {
  require sent.match_key() == key, @oldest(sent.mailbox(), key) is none
  claim @oldest_with(sent, sent.mailbox(), key) is some(newest) and every mailbox: M.Mailbox {
    if @oldest_with(sent, mailbox, key) is some(serial) { serial <= newest }
  }
}

proof fn Store.serials_are_below(self) {
  claim every mailbox: M.Mailbox {
    every key: M.MatchKey {
      every serial in serials_in(@queues, mailbox, key) { serial < @next_serial }
    }
  } by {
    // Each queue's serials are below the store's next one.
    @key_is_below(mailbox, key)
  }
}

proof fn Store.key_is_below(self, mailbox: M.Mailbox, key: M.MatchKey) {
  claim every serial in serials_in(@queues, mailbox, key) { serial < @next_serial }

  // A key's serials are among its queue's.
  if @queues.entries.get(mailbox) is some(queue) { queue.serials_rise(key) }
}

// A serial that's higher than all the others can go to any one key.
proof fn apart_after_adding<M: Message>(
  before: ShrinkingMap<M.Mailbox, Queue<M>>,
  after: ShrinkingMap<M.Mailbox, Queue<M>>,
  owner: M.MatchKey?,
  newest: Int,
) {
  require are_apart(before)
  require every mailbox: M.Mailbox {
    every key: M.MatchKey {
      every serial in serials_in(after, mailbox, key) {
        if serial == newest { owner == key } else { serials_in(before, mailbox, key).has(serial) }
      }
    }
  }

  claim are_apart(after)
}

// Whether just one key's serials in one mailbox may have changed, and it has gained none.
spec fn loses_serials<M: Message>(
  before: ShrinkingMap<M.Mailbox, Queue<M>>,
  after: ShrinkingMap<M.Mailbox, Queue<M>>,
  mailbox: M.Mailbox,
  loser: M.MatchKey?,
) -> Bool {
  (every each: M.Mailbox {
    every key: M.MatchKey {
      (each == mailbox and loser == key)
        or serials_in(after, each, key) == serials_in(before, each, key)
    }
  })
    and if loser is some(key) {
      every serial in serials_in(after, mailbox, key) {
        serials_in(before, mailbox, key).has(serial)
      }
    }
}

proof fn changes_one_queue<M: Message>(
  before: ShrinkingMap<M.Mailbox, Queue<M>>,
  after: ShrinkingMap<M.Mailbox, Queue<M>>,
  mailbox: M.Mailbox,
  loser: M.MatchKey?,
) {
  require every other: M.Mailbox {
    other == mailbox or identical(after.entries.get(other), before.entries.get(other))
  }

  require every key: M.MatchKey {
    loser == key or serials_in(after, mailbox, key) == serials_in(before, mailbox, key)
  }

  require if loser is some(key) {
    every serial in serials_in(after, mailbox, key) { serials_in(before, mailbox, key).has(serial) }
  }

  claim loses_serials(before, after, mailbox, loser)
}

proof fn Store.keeps_other_oldest(self, before: Store<M>, mailbox: M.Mailbox, loser: M.MatchKey) {
  require loses_serials(before.queues, @queues, mailbox, loser)
  claim every each: M.Mailbox {
    every key: M.MatchKey {
      (each == mailbox and key == loser) or @oldest(each, key) == before.oldest(each, key)
    }
  }
}

// One key has lost all of its serials, in every mailbox.
proof fn apart_after_withdrawing<M: Message>(
  before: ShrinkingMap<M.Mailbox, Queue<M>>,
  after: ShrinkingMap<M.Mailbox, Queue<M>>,
  gone: M.MatchKey,
) {
  require are_apart(before)
  require every mailbox: M.Mailbox {
    every key: M.MatchKey {
      serials_in(after, mailbox, key)
        == if key == gone { [] } else { serials_in(before, mailbox, key) }
    }
  }

  claim are_apart(after)
}

// One key has lost some of its serials in one mailbox, to a firing or an amendment.
proof fn apart_after_losing<M: Message>(
  before: ShrinkingMap<M.Mailbox, Queue<M>>,
  after: ShrinkingMap<M.Mailbox, Queue<M>>,
  mailbox: M.Mailbox,
  loser: M.MatchKey?,
) {
  require are_apart(before), loses_serials(before, after, mailbox, loser)
  claim are_apart(after)
}

proof fn Store.holders_follow(
  self,
  queues: ShrinkingMap<M.Mailbox, Queue<M>>,
  holders: SetMap<M.MatchKey, M.Mailbox>,
  mailbox: M.Mailbox,
  loser: M.MatchKey?,
) {
  require loses_serials(@queues, queues, mailbox, loser)
  require every key: M.MatchKey {
    every each: M.Mailbox {
      (each == mailbox and loser == key) or holders.has(key, each) == @holders.has(key, each)
    }
  }

  require if loser is some(key) {
    holders.has(key, mailbox) == (serials_in(queues, mailbox, key).size > 0)
  }

  claim every key: M.MatchKey {
    every each: M.Mailbox {
      holders.has(key, each) == (serials_in(queues, each, key).size > 0)
    }
  }
}

proof fn first_is_no_older(had: [Int], left: [Int]) {
  require every j in 0..had.size {
    every i in 0..j { had[i] < had[j] }
  }

  require every serial in left { had.has(serial) }
  claim left.size == 0 or (had.size > 0 and had[0] <= left[0])
}

proof fn Store.others_stay_home(self, mailbox: M.Mailbox, key: M.MatchKey, left: [M]) {
  require identical(left, without_key(queued(@queues, mailbox), key))
  claim every message in left { message.mailbox() == mailbox }
}

proof fn Store.describes_key(self, mailbox: M.Mailbox, key: M.MatchKey) {
  spec entries = entries_in(@queues, mailbox, key)

  claim identical(messages_of(entries), with_key(@messages_in(mailbox), key))
  claim entries.size == serials_in(@queues, mailbox, key).size
  claim every j in 0..entries.size {
    every i in 0..j { entries[i].key < entries[j].key }
  }

  claim entries.size > 0
    or identical(without_key(@messages_in(mailbox), key), @messages_in(mailbox))

  if @queues.entries.get(mailbox) is some(queue) {
    queue.index_agrees(key)
    queue.serials_rise(key)
  }
}

proof fn Store.entries_stay_home(self, mailbox: M.Mailbox, key: M.MatchKey) {
  spec entries = entries_in(@queues, mailbox, key)

  claim every each: M.Mailbox {
    identical(from_mailbox(entries, each), if each == mailbox { entries } else { [] })
  }

  @describes_key(mailbox, key)
  prove every i in 0..entries.size { messages_of(entries)[i].mailbox() == mailbox }
  prove every entry in entries { entry.value.mailbox() == mailbox }
}

// Sorting by serial doesn't reorder one mailbox's messages, since they were in that order already.
proof fn sorting_keeps_order<M: Message>(
  before: [Entry<Int, M>],
  after: [Entry<Int, M>],
  mailbox: M.Mailbox,
) {
  spec kept = from_mailbox(before, mailbox)

  require is_permutation(after, before)
  require every j in 0..after.size {
    every i in 0..j { after[i].key <= after[j].key }
  }

  require every j in 0..kept.size {
    every i in 0..j { kept[i].key < kept[j].key }
  }

  claim identical(from_mailbox(after, mailbox), kept)

  permutation_sorted(from_mailbox(after, mailbox), kept, (a, b) => a.key < b.key)
}

proof fn addresses_agree<M: Message>(entries: [Entry<Int, M>], mailbox: M.Mailbox) {
  claim identical(
    addressed_to(messages_of(entries), mailbox),
    messages_of(from_mailbox(entries, mailbox)),
  )

  if entries.size > 0 { addresses_agree(entries[..entries.size - 1], mailbox) }
}

proof fn appends_one_mailbox<M: Message>(earlier: [M], added: [M], mailbox: M.Mailbox) {
  require are_grouped(earlier), addressed_to(earlier, mailbox).size == 0
  require every message in added { message.mailbox() == mailbox }
  claim are_grouped(earlier + added)
  claim every each: M.Mailbox {
    identical(
      addressed_to(earlier + added, each),
      if each == mailbox { added } else { addressed_to(earlier, each) },
    )
  }

  // So the added messages start a group of their own.
  prove every message in earlier { message.mailbox() != mailbox }
}
