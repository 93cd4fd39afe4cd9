// A withdrawal leaves the lines in step, and nothing able to fire. proofs/joins.stet has the map.
part of joins

// Whether a key has left each line that was watching the mailbox of one of these messages.
spec fn has_left<M: Message>(
  before: Lines<M.MatchKey, M.Mailbox>,
  after: Lines<M.MatchKey, M.Mailbox>,
  key: M.MatchKey,
  messages: [M],
) -> Bool {
  (every at: Int {
    every other: M.MatchKey {
      other == key or after.turn(at, other) == before.turn(at, other)
    }
  })
    and (every at: Int {
      every other: M.MatchKey {
        every mailbox: M.Mailbox {
          if other != key {
            after.watches(at, mailbox, other) == before.watches(at, mailbox, other)
          } else if after.watches(at, mailbox, key) {
            before.watches(at, mailbox, key) and addressed_to(messages, mailbox).size == 0
          }
        }
      }
    })
    and every at: Int {
      after.turn(at, key) is none
        or (before.turn(at, key) is not none and every mailbox: M.Mailbox {
          after.watches(at, mailbox, key) == before.watches(at, mailbox, key)
        })
    }
}

// One pass of the loop in `Joins.withdraw`.
proof fn leaves_one_more<M: Message>(
  start: Lines<M.MatchKey, M.Mailbox>,
  before: Lines<M.MatchKey, M.Mailbox>,
  after: Lines<M.MatchKey, M.Mailbox>,
  key: M.MatchKey,
  messages: [M],
  message: M,
) {
  require has_left(start, before, key, messages),
    after.has_moved_key(before, message.mailbox(), key, none)
  claim has_left(start, after, key, messages + [message])
}

// The key has gone from the store and from every line, and no other key has changed.
proof fn Joins.withdrawal(
  self,
  key: M.MatchKey,
  withdrawn: [M],
  after: Store<M>,
  lines: Lines<M.MatchKey, M.Mailbox>,
) {
  require has_left(@lines, lines, key, withdrawn)
  require every mailbox: M.Mailbox {
    identical(addressed_to(withdrawn, mailbox), with_key(@messages_in(mailbox), key))
  }

  require every mailbox: M.Mailbox {
    identical(after.messages_in(mailbox), without_key(@messages_in(mailbox), key))
  }

  require every mailbox: M.Mailbox {
    every other: M.MatchKey {
      after.oldest(mailbox, other)
        == if other == key { none } else { @store.oldest(mailbox, other) }
    }
  }

  claim are_in_step(@reactions, after, lines)
  claim every at in 0..@declared().size { not can_fire(@reactions, after, at) }

  prove every mailbox: M.Mailbox {
    (@store.oldest(mailbox, key) is none) == (addressed_to(withdrawn, mailbox).size == 0)
  }

  prove are_watching(@reactions, after, lines)
  prove every at in 0..@declared().size {
    every other: M.MatchKey { is_in_step(@matched_in(at), after, lines, at, other) }
  } by {
    prove is_in_step(@matched_in(at), @store, @lines, at, other)
    if other != key {
      same_step(@matched_in(at), @store, @lines, after, lines, at, other)
    } else if @matched_in(at).size > 0 {
      prove after.oldest(@matched_in(at).key_at(0), key) is none
    }
  }

  // Each key is in step, so the lines are.
  all_in_step(@reactions, after, lines)
  prove every mailbox: M.Mailbox {
    is_within(after.messages_in(mailbox), @messages_in(mailbox))
  } by {
    withdrawing_shrinks(@messages_in(mailbox), key)
  }

  @stays_quiet(after)
}

proof fn withdrawing_shrinks<M: Message>(messages: [M], key: M.MatchKey) {
  claim is_within(without_key(messages, key), messages)

  if messages.size > 0 { withdrawing_shrinks(messages[..messages.size - 1], key) }
}
