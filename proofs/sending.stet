// A send up to the point where it knows which reaction fires. proofs/joins.stet has the map.
part of joins

// Whether `added` is this store with the sent message in it, before anything fires.
spec fn Joins.is_joined_by(self, sent: M, added: Store<M>) -> Bool {
  (every mailbox: M.Mailbox {
    identical(added.messages_in(mailbox), @messages_with(sent, mailbox))
  })
    and every mailbox: M.Mailbox {
      every key: M.MatchKey {
        added.oldest(mailbox, key) == @store.oldest_with(sent, mailbox, key)
      }
    }
}

// Whether a message will be the only one in its mailbox, or the only one there with its key.
spec fn Joins.arrives_alone(self, sent: M) -> Bool {
  if sent.match_key() is some(key) {
    @store.oldest(sent.mailbox(), key) is none
  } else {
    @messages_in(sent.mailbox()).size == 0
  }
}

// Picks one key out of `is_joined_by`.
proof fn Joins.oldest_after(self, sent: M, added: Store<M>, key: M.MatchKey) {
  require @is_joined_by(sent, added)
  claim every mailbox: M.Mailbox {
    added.oldest(mailbox, key) == @store.oldest_with(sent, mailbox, key)
  }
}

// Whether the lines are in step, except that they haven't heard of a key's newest message, which is
// its only one in that mailbox.
spec fn awaits_key<Label: Owned, M: Message>(
  table: ReactionTable<Label, M.Mailbox>,
  store: Store<M>,
  lines: Lines<M.MatchKey, M.Mailbox>,
  filled: M.Mailbox,
  key: M.MatchKey,
) -> Bool {
  is_newest(store, filled, key)
    and are_watching(table, store, lines)
    and every at in 0..table.declared().size {
      every other: M.MatchKey {
        is_in_step_but_for(table.matched_in(at), store, lines, at, other, filled, key)
      }
    }
}

// The same, for one key in one reaction's line. The key that has arrived isn't yet in any line that
// matches the mailbox it filled, since it wasn't complete for those.
//
// `arrived` can't be an optional, though that would shorten `arrives_for`. The proofs then get
// stuck if a user's key is itself an optional (mixes 3 and 11).
spec fn is_in_step_but_for<M: Message>(
  matched: Set<M.Mailbox>,
  store: Store<M>,
  lines: Lines<M.MatchKey, M.Mailbox>,
  at: Int,
  key: M.MatchKey,
  filled: M.Mailbox,
  arrived: M.MatchKey,
) -> Bool {
  if key == arrived and matched.has(filled) {
    lines.turn(at, key) is none
  } else {
    is_in_step(matched, store, lines, at, key)
  }
}

// Whether a key's oldest message in this mailbox is newer than its oldest in any other.
spec fn is_newest<M: Message>(store: Store<M>, filled: M.Mailbox, key: M.MatchKey) -> Bool {
  store.oldest(filled, key) is some(newest) and every mailbox: M.Mailbox {
    if store.oldest(mailbox, key) is some(serial) { serial <= newest }
  }
}

// Adding a message leaves the lines as `line_up` needs to find them.
proof fn Joins.arrival(self, sent: M, added: Store<M>) {
  require @is_joined_by(sent, added)
  claim if @arrives_alone(sent) and sent.match_key() is some(key) {
    awaits_key(@reactions, added, @lines, sent.mailbox(), key)
  } else {
    are_in_step(@reactions, added, @lines)
  }

  prove are_watching(@reactions, added, @lines)

  if @arrives_alone(sent) and sent.match_key() is some(key) {
    // The new message has the highest serial, so it sets the key's turn.
    @arrives_last(sent, added, key)
    prove every at in 0..@declared().size {
      every other: M.MatchKey {
        is_in_step_but_for(@matched_in(at), added, @lines, at, other, sent.mailbox(), key)
      }
    } by {
      @arrives_for(sent, added, at, other)
    }

    // That holds for each key, so it holds for the lines.
    all_await(@reactions, added, @lines, sent.mailbox(), key)
  } else {
    prove every at in 0..@declared().size {
      every key: M.MatchKey { is_in_step(@matched_in(at), added, @lines, at, key) }
    } by {
      @arrives_for(sent, added, at, key)
    }

    // Each key is in step, so the lines are.
    all_in_step(@reactions, added, @lines)
  }
}

proof fn Joins.arrives_last(self, sent: M, added: Store<M>, key: M.MatchKey) {
  require @is_joined_by(sent, added), @arrives_alone(sent), sent.match_key() == key
  claim is_newest(added, sent.mailbox(), key)

  // Only this key's serials matter.
  @oldest_after(sent, added, key)
  @store.arrives_last(sent, key)
}

// The same as `arrival`, for one key in one reaction's line.
proof fn Joins.arrives_for(self, sent: M, added: Store<M>, at: Int, key: M.MatchKey) {
  require @is_joined_by(sent, added), 0 <= at < @declared().size
  claim if @arrives_alone(sent) and sent.match_key() is some(arrived) {
    is_in_step_but_for(@matched_in(at), added, @lines, at, key, sent.mailbox(), arrived)
  } else {
    is_in_step(@matched_in(at), added, @lines, at, key)
  }

  one_in_step(@reactions, @store, @lines, at, key)
  @oldest_after(sent, added, key)
  if not (@arrives_alone(sent)
      and sent.match_key() == key
      and @matched_in(at).has(sent.mailbox())) {
    same_step(@matched_in(at), @store, @lines, added, @lines, at, key)
  }
}

// It only repeats the body of `awaits_key`, so that the prover matches the two in a small goal of
// their own. It stays for the same reason as `all_in_step` in proofs/joins.stet.
proof fn all_await<Label: Owned, M: Message>(
  table: ReactionTable<Label, M.Mailbox>,
  store: Store<M>,
  lines: Lines<M.MatchKey, M.Mailbox>,
  filled: M.Mailbox,
  key: M.MatchKey,
) {
  require is_newest(store, filled, key), are_watching(table, store, lines)
  require every at in 0..table.declared().size {
    every other: M.MatchKey {
      is_in_step_but_for(table.matched_in(at), store, lines, at, other, filled, key)
    }
  }

  claim awaits_key(table, store, lines, filled, key)
}

// The winner names the sent message's mailbox, so `first_ready` needn't look at any other reaction.
proof fn Joins.finds_winner(self, sent: M, added: Store<M>) {
  require @is_joined_by(sent, added)
  claim every at in 0..@declared().size {
    if can_fire(@reactions, added, at) {
      @arrives_alone(sent) and @declared()[at].mailboxes.has(sent.mailbox())
    }
  } by {
    @enables(sent, added, at)
  }

  claim every at in 0..@declared().size {
    @can_fire_with(sent, at) == can_fire(@reactions, added, at)
  } by {
    @same_keys(sent, added, at)
  }
}

proof fn Joins.same_keys(self, sent: M, added: Store<M>, at: Int) {
  require @is_joined_by(sent, added), 0 <= at < @declared().size
  claim every key: M.MatchKey {
    @is_complete_with(sent, at, key) == have_key(added, @matched_in(at), key)
  }
}

// A reaction that a message enables was short of just that message.
proof fn Joins.enables(self, sent: M, added: Store<M>, at: Int) {
  require @is_joined_by(sent, added), 0 <= at < @declared().size, can_fire(@reactions, added, at)
  claim @declared()[at].mailboxes.has(sent.mailbox())
  claim if @matched_in(at).has(sent.mailbox()) {
    every key: M.MatchKey {
      if have_key(added, @matched_in(at), key) {
        sent.match_key() == key and @store.oldest(sent.mailbox(), key) is none
      }
    }
  } else {
    @messages_in(sent.mailbox()).size == 0
  }

  // Nothing could fire before the message came.
  prove not can_fire(@reactions, @store, at)

  @fills_mailboxes(sent, added, @declared()[at].mailboxes)
  prove every key: M.MatchKey {
    if have_key(added, @matched_in(at), key) { @had_key_or_gains_it(sent, @matched_in(at), key) }
  } by {
    @completes_key(sent, added, @matched_in(at), key)
  }
}

proof fn Joins.fills_mailboxes(self, sent: M, added: Store<M>, mailboxes: [M.Mailbox]) {
  require @is_joined_by(sent, added), have_messages(added, mailboxes)
  claim have_messages(@store, mailboxes)
    or (mailboxes.has(sent.mailbox()) and @messages_in(sent.mailbox()).size == 0)
}

spec fn Joins.had_key_or_gains_it(self, sent: M, matched: Set<M.Mailbox>, key: M.MatchKey) -> Bool {
  if have_key(@store, matched, key) {
    not matched.has(sent.mailbox()) or @messages_in(sent.mailbox()).size > 0
  } else {
    matched.has(sent.mailbox())
      and sent.match_key() == key
      and @store.oldest(sent.mailbox(), key) is none
  }
}

proof fn Joins.completes_key(
  self,
  sent: M,
  added: Store<M>,
  matched: Set<M.Mailbox>,
  key: M.MatchKey,
) {
  require @is_joined_by(sent, added)
  claim if have_key(added, matched, key) { @had_key_or_gains_it(sent, matched, key) }

  @oldest_after(sent, added, key)
}

// A reaction's line is empty just when no key is complete for it.
proof fn line_shows_keys<Label: Owned, M: Message>(
  table: ReactionTable<Label, M.Mailbox>,
  store: Store<M>,
  lines: Lines<M.MatchKey, M.Mailbox>,
  at: Int,
) {
  require are_in_step(table, store, lines), 0 <= at < table.declared().size
  claim every key: M.MatchKey {
    has_none(table.matched_in(at))
      or have_key(store, table.matched_in(at), key) == (lines.turn(at, key) is not none)
  } by {
    // Only this key's place in this line matters.
    one_in_step(table, store, lines, at, key)
  }
}
