part of store

pub proof fn Store.oldest_is_unique(self, mailbox: M.Mailbox, key: M.MatchKey) {
  claim every each: M.Mailbox {
    every other: M.MatchKey {
      other == key or @oldest(each, other) is none or @oldest(each, other) != @oldest(mailbox, key)
    }
  }
}

proof fn Store.serials_are_below(self) {
  claim every mailbox: M.Mailbox {
    every key: M.MatchKey {
      every serial in serials_in(@queues, mailbox, key) { serial < @next_serial }
    }
  }
}

// A serial that's higher than all the others can go to any one key.
proof fn stay_apart<M: Message>(
  before: ShrinkingMap<M.Mailbox, Queue<M>>,
  after: ShrinkingMap<M.Mailbox, Queue<M>>,
  owner: M.MatchKey?,
  newest: Int,
) {
  require are_apart(before)
  require every mailbox: M.Mailbox {
    every key: M.MatchKey {
      every serial in serials_in(after, mailbox, key) {
        if serial == newest { owner == key } else { serials_in(before, mailbox, key).has(serial) }
      }
    }
  }

  claim are_apart(after)
}

proof fn Store.describes_key(self, mailbox: M.Mailbox, key: M.MatchKey) {
  spec entries = entries_in(@queues, mailbox, key)

  claim identical(messages_of(entries), with_key(@messages_in(mailbox), key))
  claim entries.size == serials_in(@queues, mailbox, key).size
  claim every j in 0..entries.size {
    every i in 0..j { entries[i].key < entries[j].key }
  }

  claim entries.size > 0
    or identical(without_key(@messages_in(mailbox), key), @messages_in(mailbox))

  if @queues.entries.get(mailbox) is some(queue) {
    queue.index_agrees(key)
    queue.serials_rise(key)
  }
}

proof fn Store.entries_stay_home(self, mailbox: M.Mailbox, key: M.MatchKey) {
  spec entries = entries_in(@queues, mailbox, key)

  claim every each: M.Mailbox {
    identical(from_mailbox(entries, each), if each == mailbox { entries } else { [] })
  }

  @describes_key(mailbox, key)
  prove every i in 0..entries.size { messages_of(entries)[i].mailbox() == mailbox }
  prove every entry in entries { entry.value.mailbox() == mailbox }
}

// Sorting by serial doesn't reorder one mailbox's messages, since they were in that order already.
proof fn sorting_keeps_order<M: Message>(
  before: [Entry<Int, M>],
  after: [Entry<Int, M>],
  mailbox: M.Mailbox,
) {
  spec kept = from_mailbox(before, mailbox)

  require is_permutation(after, before)
  require every j in 0..after.size {
    every i in 0..j { after[i].key <= after[j].key }
  }

  require every j in 0..kept.size {
    every i in 0..j { kept[i].key < kept[j].key }
  }

  claim identical(from_mailbox(after, mailbox), kept)

  permutation_sorted(from_mailbox(after, mailbox), kept, (a, b) => a.key < b.key)
}

proof fn addresses_agree<M: Message>(entries: [Entry<Int, M>], mailbox: M.Mailbox) {
  claim identical(
    addressed_to(messages_of(entries), mailbox),
    messages_of(from_mailbox(entries, mailbox)),
  )

  if entries.size > 0 { addresses_agree(entries[..entries.size - 1], mailbox) }
}
