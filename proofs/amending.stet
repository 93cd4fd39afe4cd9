// An amendment leaves nothing able to fire. If it hands back a key's oldest message, the lines need
// moving_back.stet too. proofs/joins.stet has the map.
part of joins

// No mailbox gains anything, and the lines stay in step if no key's oldest message has gone.
proof fn Joins.amendment(
  self,
  mailbox: M.Mailbox,
  key: M.MatchKey,
  misfiled: [M],
  after: Store<M>,
) {
  require is_amended(@messages_in(mailbox), mailbox, key, misfiled, after.messages_in(mailbox))
  require every other: M.Mailbox {
    other == mailbox or identical(after.messages_in(other), @messages_in(other))
  }

  claim with_key(after.messages_in(mailbox), key).size + misfiled.size
    == with_key(@messages_in(mailbox), key).size
  claim every at in 0..@declared().size { not can_fire(@reactions, after, at) }
  claim if after.has_oldest_of(@store) { are_in_step(@reactions, after, @lines) }

  counts_by_key(@messages_in(mailbox), key)
  counts_by_key(after.messages_in(mailbox), key)
  @stays_quiet(after)
  if after.has_oldest_of(@store) {
    prove every at in 0..@declared().size {
      every other: M.MatchKey { is_in_step(@matched_in(at), after, @lines, at, other) }
    } by {
      same_step(@matched_in(at), @store, @lines, after, @lines, at, other)
    }
  }
}

proof fn counts_by_key<M: Message>(messages: [M], key: M.MatchKey) {
  claim with_key(messages, key).size + without_key(messages, key).size == messages.size
  claim every other: M.MatchKey {
    other == key
      or with_key(without_key(messages, key), other).size == with_key(messages, other).size
  }

  if messages.size > 0 { counts_by_key(messages[..messages.size - 1], key) }
}
