// A firing takes the right messages, and leaves nothing able to fire. proofs/joins.stet has the
// map.
part of joins

// The key at the head of a line is the one that `send` promises to take.
proof fn Joins.first_in_line(
  self,
  sent: M,
  added: Store<M>,
  lines: Lines<M.MatchKey, M.Mailbox>,
  at: Int,
  wanted: M.MatchKey?,
) {
  require @is_joined_by(sent, added), 0 <= at < @declared().size, can_fire(@reactions, added, at)
  require are_in_step(@reactions, added, lines)
  require if @matched_in(at).size == 0 { wanted is none } else { lines.is_at_head(at, wanted) }
  claim (wanted is none) == (@matched_in(at).size == 0)
  claim if wanted is some(key) {
    have_key(added, @matched_in(at), key) and @goes_first(sent, at, key)
  }

  @same_keys(sent, added, at)
  if wanted is some(key) {
    one_in_step(@reactions, added, lines, at, key)
    prove every other: M.MatchKey {
      if other != key and @is_complete_with(sent, at, other) { @goes_before(sent, at, key, other) }
    } by {
      one_in_step(@reactions, added, lines, at, other)
      @ahead_in_line(sent, added, lines, at, key, other)
    }
  }
}

proof fn Joins.ahead_in_line(
  self,
  sent: M,
  added: Store<M>,
  lines: Lines<M.MatchKey, M.Mailbox>,
  at: Int,
  key: M.MatchKey,
  other: M.MatchKey,
) {
  require @is_joined_by(sent, added), 0 <= at < @declared().size, lines.is_at_head(at, key)
  require is_in_step(@matched_in(at), added, lines, at, key)
  require is_in_step(@matched_in(at), added, lines, at, other)
  claim if other != key and have_key(added, @matched_in(at), other) {
    @goes_before(sent, at, key, other)
  }

  // Turns come from the store's serials, and `goes_before` compares the same ones.
  @oldest_after(sent, added, key)

  // The same goes for the key behind it.
  @oldest_after(sent, added, other)
}

// Whether `taken` has the right message from each of these mailboxes, and nothing else has gone.
spec fn are_taken<M: Message>(
  mailboxes: [M.Mailbox],
  matched: Set<M.Mailbox>,
  wanted: M.MatchKey?,
  before: Store<M>,
  taken: [M],
  after: Store<M>,
) -> Bool {
  taken.size == mailboxes.size
    and (every i in 0..mailboxes.size {
      taken[i].mailbox() == mailboxes[i]
        and takes_oldest(
          before.messages_in(mailboxes[i]),
          wanted_in(mailboxes[i], matched, wanted),
          taken[i],
          after.messages_in(mailboxes[i]),
        )
    })
    and every mailbox: M.Mailbox {
      mailboxes.has(mailbox) or identical(after.messages_in(mailbox), before.messages_in(mailbox))
    }
}

// The key that a firing asks of a mailbox, which is none if the mailbox is unmatched.
spec fn wanted_in<Mailbox: Key, K: Key>(mailbox: Mailbox, matched: Set<Mailbox>, wanted: K?) -> K? {
  if matched.has(mailbox) { wanted } else { none }
}

// One pass of the loop in `take_messages`.
proof fn takes_one_more<M: Message>(
  mailboxes: [M.Mailbox],
  done: Int,
  matched: Set<M.Mailbox>,
  wanted: M.MatchKey?,
  start: Store<M>,
  taken: [M],
  before: Store<M>,
  message: M,
  after: Store<M>,
) {
  require reactions.are_distinct(mailboxes), 0 <= done < mailboxes.size
  require are_taken(mailboxes[..done], matched, wanted, start, taken, before)
  require message.mailbox() == mailboxes[done]
  require takes_oldest(
    before.messages_in(mailboxes[done]),
    wanted_in(mailboxes[done], matched, wanted),
    message,
    after.messages_in(mailboxes[done]),
  )
  require every other: M.Mailbox {
    other == mailboxes[done] or identical(after.messages_in(other), before.messages_in(other))
  }

  claim are_taken(mailboxes[..done + 1], matched, wanted, start, taken + [message], after)
}

// The firing takes the message that was sent, so what's left was all waiting before.
proof fn Joins.settles(
  self,
  sent: M,
  added: Store<M>,
  at: Int,
  wanted: M.MatchKey?,
  taken: [M],
  after: Store<M>,
) {
  require @is_joined_by(sent, added), 0 <= at < @declared().size, can_fire(@reactions, added, at)
  require (wanted is none) == (@matched_in(at).size == 0)
  require if wanted is some(key) { have_key(added, @matched_in(at), key) }
  require are_taken(@declared()[at].mailboxes, @matched_in(at), wanted, added, taken, after)
  claim every each in 0..@declared().size { not can_fire(@reactions, after, each) }

  @enables(sent, added, at)
  spec named = @declared()[at].mailboxes
  prove every mailbox: M.Mailbox {
    is_within(after.messages_in(mailbox), @messages_in(mailbox))
  } by {
    if named.find(mailbox) is some(i) {
      spec key = wanted_in(mailbox, @matched_in(at), wanted)
      if mailbox == sent.mailbox() {
        takes_newest(@messages_in(mailbox), sent, key, taken[i], after.messages_in(mailbox))
      } else {
        taking_shrinks(@messages_in(mailbox), key, taken[i], after.messages_in(mailbox))
      }
    }
  }

  @stays_quiet(after)
}

proof fn takes_newest<M: Message>(before: [M], sent: M, wanted: M.MatchKey?, taken: M, after: [M]) {
  require takes_oldest(before + [sent], wanted, taken, after)
  require if wanted is some(key) { with_key(before, key).size == 0 } else { before.size == 0 }
  claim identical(after, before)
}

proof fn taking_shrinks<M: Message>(before: [M], wanted: M.MatchKey?, taken: M, after: [M]) {
  require takes_oldest(before, wanted, taken, after)
  claim is_within(after, before)
}
