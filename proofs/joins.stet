// Why the lines always agree with the waiting messages, and why a call leaves nothing able to fire.
//
// A program that asks for any proof has to prove all this again at its own types, so keep each
// proof small enough to pass at other types than ours. slow/mixes_with_a_claim.sh tries many.
part of joins

// Whether each reaction's line has just its complete keys, each at its proper turn.
spec fn are_in_step<Label: Owned, M: Message>(
  table: ReactionTable<Label, M.Mailbox>,
  store: Store<M>,
  lines: Lines<M.MatchKey, M.Mailbox>,
) -> Bool {
  are_watching(table, store, lines) and every at in 0..table.declared().size {
    every key: M.MatchKey { is_in_step(table.matched_in(at), store, lines, at, key) }
  }
}

spec fn is_in_step<M: Message>(
  matched: Set<M.Mailbox>,
  store: Store<M>,
  lines: Lines<M.MatchKey, M.Mailbox>,
  at: Int,
  key: M.MatchKey,
) -> Bool {
  opaque
  if lines.turn(at, key) is some(turn) {
    (every mailbox in matched {
      store.oldest(mailbox, key) is some(serial)
        and serial <= turn
        and lines.watches(at, mailbox, key)
    }) and any mailbox in matched { store.oldest(mailbox, key) == turn }
  } else {
    has_none(matched) or not have_key(store, matched, key)
  }
}

// Whether reactions only watch their matched mailboxes, for keys that still have a message there.
spec fn are_watching<Label: Owned, M: Message>(
  table: ReactionTable<Label, M.Mailbox>,
  store: Store<M>,
  lines: Lines<M.MatchKey, M.Mailbox>,
) -> Bool {
  every at: Int {
    every mailbox: M.Mailbox {
      every key: M.MatchKey {
        if lines.watches(at, mailbox, key) {
          0 <= at < table.declared().size
            and table.matched_in(at).has(mailbox)
            and store.oldest(mailbox, key) is not none
        }
      }
    }
  }
}

// Whether the lines are in step, except that they haven't heard of a key's newest message, which is
// its only one in that mailbox.
spec fn awaits_key<Label: Owned, M: Message>(
  table: ReactionTable<Label, M.Mailbox>,
  store: Store<M>,
  lines: Lines<M.MatchKey, M.Mailbox>,
  filled: M.Mailbox,
  key: M.MatchKey,
) -> Bool {
  is_newest(store, filled, key)
    and are_watching(table, store, lines)
    and every at in 0..table.declared().size {
      every other: M.MatchKey {
        if other == key and table.matched_in(at).has(filled) {
          lines.turn(at, other) is none
        } else {
          is_in_step(table.matched_in(at), store, lines, at, other)
        }
      }
    }
}

// Whether a key's oldest message in this mailbox is newer than its oldest in any other.
spec fn is_newest<M: Message>(store: Store<M>, filled: M.Mailbox, key: M.MatchKey) -> Bool {
  store.oldest(filled, key) is some(newest) and every mailbox: M.Mailbox {
    if store.oldest(mailbox, key) is some(serial) { serial <= newest }
  }
}

// Whether `taken` has the right message from each of these mailboxes, and nothing else has gone.
spec fn are_taken<M: Message>(
  mailboxes: [M.Mailbox],
  matched: Set<M.Mailbox>,
  wanted: M.MatchKey?,
  before: Store<M>,
  taken: [M],
  after: Store<M>,
) -> Bool {
  taken.size == mailboxes.size
    and (every i in 0..mailboxes.size {
      taken[i].mailbox() == mailboxes[i]
        and takes_oldest(
          before.messages_in(mailboxes[i]),
          wanted_in(mailboxes[i], matched, wanted),
          taken[i],
          after.messages_in(mailboxes[i]),
        )
    })
    and every mailbox: M.Mailbox {
      mailboxes.has(mailbox) or identical(after.messages_in(mailbox), before.messages_in(mailbox))
    }
}

spec fn wanted_in<Mailbox: Key, K: Key>(mailbox: Mailbox, matched: Set<Mailbox>, wanted: K?) -> K? {
  if matched.has(mailbox) { wanted } else { none }
}

// Whether a key has left each line that was watching the mailbox of one of these messages.
spec fn has_left<M: Message>(
  before: Lines<M.MatchKey, M.Mailbox>,
  after: Lines<M.MatchKey, M.Mailbox>,
  key: M.MatchKey,
  messages: [M],
) -> Bool {
  (every at: Int {
    every other: M.MatchKey {
      other == key or after.turn(at, other) == before.turn(at, other)
    }
  })
    and (every at: Int {
      every other: M.MatchKey {
        every mailbox: M.Mailbox {
          if other != key {
            after.watches(at, mailbox, other) == before.watches(at, mailbox, other)
          } else if after.watches(at, mailbox, key) {
            before.watches(at, mailbox, key) and addressed_to(messages, mailbox).size == 0
          }
        }
      }
    })
    and every at: Int {
      after.turn(at, key) is none
        or (before.turn(at, key) is not none and every mailbox: M.Mailbox {
          after.watches(at, mailbox, key) == before.watches(at, mailbox, key)
        })
    }
}

spec fn Joins.is_joined_by(self, sent: M, added: Store<M>) -> Bool {
  (every mailbox: M.Mailbox {
    identical(added.messages_in(mailbox), @messages_with(sent, mailbox))
  })
    and every mailbox: M.Mailbox {
      every key: M.MatchKey {
        added.oldest(mailbox, key) == @store.oldest_with(sent, mailbox, key)
      }
    }
}

spec fn Joins.is_first(self, sent: M) -> Bool {
  if sent.match_key() is some(key) {
    @store.oldest(sent.mailbox(), key) is none
  } else {
    @messages_in(sent.mailbox()).size == 0
  }
}

proof fn Joins.arrival(self, sent: M, added: Store<M>) {
  require @is_joined_by(sent, added)
  claim if @is_first(sent) and sent.match_key() is some(key) {
    awaits_key(@reactions, added, @lines, sent.mailbox(), key)
  } else {
    are_in_step(@reactions, added, @lines)
  }

  prove are_watching(@reactions, added, @lines)

  if @is_first(sent) and sent.match_key() is some(key) {
    // The new message has the highest serial, so it sets the key's turn.
    @arrives_last(sent, added, key)
    prove every at in 0..@declared().size {
      every other: M.MatchKey {
        if other == key and @matched_in(at).has(sent.mailbox()) {
          @lines.turn(at, other) is none
        } else {
          is_in_step(@matched_in(at), added, @lines, at, other)
        }
      }
    } by {
      @arrives_for(sent, added, at, other)
    }

    all_await(@reactions, added, @lines, sent.mailbox(), key)
  } else {
    prove every at in 0..@declared().size {
      every key: M.MatchKey { is_in_step(@matched_in(at), added, @lines, at, key) }
    } by {
      @arrives_for(sent, added, at, key)
    }

    all_in_step(@reactions, added, @lines)
  }
}

proof fn Joins.arrives_last(self, sent: M, added: Store<M>, key: M.MatchKey) {
  require @is_joined_by(sent, added), @is_first(sent), sent.match_key() == key
  claim is_newest(added, sent.mailbox(), key)

  @oldest_after(sent, added, key)
  @store.arrives_last(sent, key)
}

proof fn Joins.arrives_for(self, sent: M, added: Store<M>, at: Int, key: M.MatchKey) {
  require @is_joined_by(sent, added), 0 <= at < @declared().size
  claim if @is_first(sent) and sent.match_key() == key and @matched_in(at).has(sent.mailbox()) {
    @lines.turn(at, key) is none
  } else {
    is_in_step(@matched_in(at), added, @lines, at, key)
  }

  one_in_step(@reactions, @store, @lines, at, key)
  @oldest_after(sent, added, key)
  if not (@is_first(sent) and sent.match_key() == key and @matched_in(at).has(sent.mailbox())) {
    same_step(@matched_in(at), @store, @lines, added, @lines, at, key)
  }
}

proof fn all_await<Label: Owned, M: Message>(
  table: ReactionTable<Label, M.Mailbox>,
  store: Store<M>,
  lines: Lines<M.MatchKey, M.Mailbox>,
  filled: M.Mailbox,
  key: M.MatchKey,
) {
  require is_newest(store, filled, key), are_watching(table, store, lines)
  require every at in 0..table.declared().size {
    every other: M.MatchKey {
      if other == key and table.matched_in(at).has(filled) {
        lines.turn(at, other) is none
      } else {
        is_in_step(table.matched_in(at), store, lines, at, other)
      }
    }
  }

  claim awaits_key(table, store, lines, filled, key)
}

proof fn same_step<M: Message>(
  matched: Set<M.Mailbox>,
  before: Store<M>,
  lines_before: Lines<M.MatchKey, M.Mailbox>,
  after: Store<M>,
  lines: Lines<M.MatchKey, M.Mailbox>,
  at: Int,
  key: M.MatchKey,
) {
  require is_in_step(matched, before, lines_before, at, key)
  require every mailbox in matched { after.oldest(mailbox, key) == before.oldest(mailbox, key) }
  require lines.turn(at, key) == lines_before.turn(at, key)
  require lines.turn(at, key) is none or every mailbox in matched {
    lines.watches(at, mailbox, key) == lines_before.watches(at, mailbox, key)
  }

  claim is_in_step(matched, after, lines, at, key)
}

proof fn Joins.finds_winner(self, sent: M, added: Store<M>) {
  require @is_joined_by(sent, added)
  claim every at in 0..@declared().size {
    if can_fire(@reactions, added, at) {
      @is_first(sent) and @declared()[at].mailboxes.has(sent.mailbox())
    }
  } by {
    @enables(sent, added, at)
  }

  claim every at in 0..@declared().size {
    @can_fire_with(sent, at) == can_fire(@reactions, added, at)
  } by {
    @same_keys(sent, added, at)
  }
}

proof fn Joins.same_keys(self, sent: M, added: Store<M>, at: Int) {
  require @is_joined_by(sent, added), 0 <= at < @declared().size
  claim every key: M.MatchKey {
    @is_complete_with(sent, at, key) == have_key(added, @matched_in(at), key)
  }
}

// A reaction that a message enables was short of just that message.
proof fn Joins.enables(self, sent: M, added: Store<M>, at: Int) {
  require @is_joined_by(sent, added), 0 <= at < @declared().size, can_fire(@reactions, added, at)
  claim @declared()[at].mailboxes.has(sent.mailbox())
  claim if @matched_in(at).has(sent.mailbox()) {
    every key: M.MatchKey {
      if have_key(added, @matched_in(at), key) {
        sent.match_key() == key and @store.oldest(sent.mailbox(), key) is none
      }
    }
  } else {
    @messages_in(sent.mailbox()).size == 0
  }

  // Nothing could fire before the message came.
  prove not can_fire(@reactions, @store, at)

  @fills_mailboxes(sent, added, @declared()[at].mailboxes)
  prove every key: M.MatchKey {
    if have_key(added, @matched_in(at), key) { @had_key_or_gains_it(sent, @matched_in(at), key) }
  } by {
    @completes_key(sent, added, @matched_in(at), key)
  }
}

proof fn Joins.fills_mailboxes(self, sent: M, added: Store<M>, mailboxes: [M.Mailbox]) {
  require @is_joined_by(sent, added), have_messages(added, mailboxes)
  claim have_messages(@store, mailboxes)
    or (mailboxes.has(sent.mailbox()) and @messages_in(sent.mailbox()).size == 0)
}

spec fn Joins.had_key_or_gains_it(self, sent: M, matched: Set<M.Mailbox>, key: M.MatchKey) -> Bool {
  if have_key(@store, matched, key) {
    not matched.has(sent.mailbox()) or @messages_in(sent.mailbox()).size > 0
  } else {
    matched.has(sent.mailbox())
      and sent.match_key() == key
      and @store.oldest(sent.mailbox(), key) is none
  }
}

proof fn Joins.completes_key(
  self,
  sent: M,
  added: Store<M>,
  matched: Set<M.Mailbox>,
  key: M.MatchKey,
) {
  require @is_joined_by(sent, added)
  claim if have_key(added, matched, key) { @had_key_or_gains_it(sent, matched, key) }

  @oldest_after(sent, added, key)
}

proof fn Joins.oldest_after(self, sent: M, added: Store<M>, key: M.MatchKey) {
  require @is_joined_by(sent, added)
  claim every mailbox: M.Mailbox {
    added.oldest(mailbox, key) == @store.oldest_with(sent, mailbox, key)
  }
}

proof fn Joins.first_in_line(
  self,
  sent: M,
  added: Store<M>,
  lines: Lines<M.MatchKey, M.Mailbox>,
  at: Int,
  wanted: M.MatchKey?,
) {
  require @is_joined_by(sent, added), 0 <= at < @declared().size, can_fire(@reactions, added, at)
  require are_in_step(@reactions, added, lines)
  require if @matched_in(at).size == 0 { wanted is none } else { lines.is_first(at, wanted) }
  claim (wanted is none) == (@matched_in(at).size == 0)
  claim if wanted is some(key) {
    have_key(added, @matched_in(at), key) and @goes_first(sent, at, key)
  }

  @same_keys(sent, added, at)
  if wanted is some(key) {
    one_in_step(@reactions, added, lines, at, key)
    prove every other: M.MatchKey {
      if other != key and @is_complete_with(sent, at, other) { @goes_before(sent, at, key, other) }
    } by {
      one_in_step(@reactions, added, lines, at, other)
      @ahead_in_line(sent, added, lines, at, key, other)
    }
  }
}

proof fn one_in_step<Label: Owned, M: Message>(
  table: ReactionTable<Label, M.Mailbox>,
  store: Store<M>,
  lines: Lines<M.MatchKey, M.Mailbox>,
  at: Int,
  key: M.MatchKey,
) {
  require are_in_step(table, store, lines), 0 <= at < table.declared().size
  claim is_in_step(table.matched_in(at), store, lines, at, key)
}

proof fn all_in_step<Label: Owned, M: Message>(
  table: ReactionTable<Label, M.Mailbox>,
  store: Store<M>,
  lines: Lines<M.MatchKey, M.Mailbox>,
) {
  require are_watching(table, store, lines)
  require every at in 0..table.declared().size {
    every key: M.MatchKey { is_in_step(table.matched_in(at), store, lines, at, key) }
  }

  claim are_in_step(table, store, lines)
}

proof fn Joins.ahead_in_line(
  self,
  sent: M,
  added: Store<M>,
  lines: Lines<M.MatchKey, M.Mailbox>,
  at: Int,
  key: M.MatchKey,
  other: M.MatchKey,
) {
  require @is_joined_by(sent, added), 0 <= at < @declared().size, lines.is_first(at, key)
  require is_in_step(@matched_in(at), added, lines, at, key)
  require is_in_step(@matched_in(at), added, lines, at, other)
  claim if other != key and have_key(added, @matched_in(at), other) {
    @goes_before(sent, at, key, other)
  }

  // Turns come from the store's serials, and `goes_before` compares the same ones.
  @oldest_after(sent, added, key)
  @oldest_after(sent, added, other)
}

// A reaction's line is empty just when no key is complete for it.
proof fn line_shows_keys<Label: Owned, M: Message>(
  table: ReactionTable<Label, M.Mailbox>,
  store: Store<M>,
  lines: Lines<M.MatchKey, M.Mailbox>,
  at: Int,
) {
  require are_in_step(table, store, lines), 0 <= at < table.declared().size
  claim every key: M.MatchKey {
    has_none(table.matched_in(at))
      or have_key(store, table.matched_in(at), key) == (lines.turn(at, key) is not none)
  } by {
    // Only this key's place in this line matters.
    one_in_step(table, store, lines, at, key)
  }
}

// The firing takes the message that was sent, so what's left was all waiting before.
proof fn Joins.settles(
  self,
  sent: M,
  added: Store<M>,
  at: Int,
  wanted: M.MatchKey?,
  taken: [M],
  after: Store<M>,
) {
  require @is_joined_by(sent, added), 0 <= at < @declared().size, can_fire(@reactions, added, at)
  require (wanted is none) == (@matched_in(at).size == 0)
  require if wanted is some(key) { have_key(added, @matched_in(at), key) }
  require are_taken(@declared()[at].mailboxes, @matched_in(at), wanted, added, taken, after)
  claim every each in 0..@declared().size { not can_fire(@reactions, after, each) }

  @enables(sent, added, at)
  spec named = @declared()[at].mailboxes
  prove every mailbox: M.Mailbox {
    is_within(after.messages_in(mailbox), @messages_in(mailbox))
  } by {
    if named.find(mailbox) is some(i) {
      spec key = if @matched_in(at).has(mailbox) { wanted } else { none }
      if mailbox == sent.mailbox() {
        takes_newest(@messages_in(mailbox), sent, key, taken[i], after.messages_in(mailbox))
      } else {
        taking_shrinks(@messages_in(mailbox), key, taken[i], after.messages_in(mailbox))
      }
    }
  }

  @stays_quiet(after)
}

spec fn is_within<M: Message>(fewer: [M], more: [M]) -> Bool {
  fewer.size <= more.size
    and every key: M.MatchKey { with_key(fewer, key).size <= with_key(more, key).size }
}

proof fn Joins.stays_quiet(self, after: Store<M>) {
  require every mailbox: M.Mailbox { is_within(after.messages_in(mailbox), @messages_in(mailbox)) }
  claim every at in 0..@declared().size { not can_fire(@reactions, after, at) } by {
    @had_all_before(after, at)
  }
}

proof fn Joins.had_all_before(self, after: Store<M>, at: Int) {
  require every mailbox: M.Mailbox { is_within(after.messages_in(mailbox), @messages_in(mailbox)) }
  require 0 <= at < @declared().size
  claim not can_fire(@reactions, after, at)

  prove not can_fire(@reactions, @store, at)
  prove every key: M.MatchKey {
    if have_key(after, @matched_in(at), key) { have_key(@store, @matched_in(at), key) }
  }
}

proof fn takes_newest<M: Message>(before: [M], sent: M, wanted: M.MatchKey?, taken: M, after: [M]) {
  require takes_oldest(before + [sent], wanted, taken, after)
  require if wanted is some(key) { with_key(before, key).size == 0 } else { before.size == 0 }
  claim identical(after, before)
}

proof fn taking_shrinks<M: Message>(before: [M], wanted: M.MatchKey?, taken: M, after: [M]) {
  require takes_oldest(before, wanted, taken, after)
  claim is_within(after, before)
}

proof fn turn_is_free<Label: Owned, M: Message>(
  table: ReactionTable<Label, M.Mailbox>,
  before: Store<M>,
  lines: Lines<M.MatchKey, M.Mailbox>,
  after: Store<M>,
  mailbox: M.Mailbox,
  taken: M.MatchKey?,
) {
  require are_in_step(table, before, lines), after.follows_taking(before, mailbox, taken)
  claim every at: Int {
    if taken is some(key)
        and after.oldest(mailbox, key) is not none
        and lines.watches(at, mailbox, key) {
      every other: M.MatchKey {
        other == key or lines.turn(at, other) != after.oldest(mailbox, key)
      }
    }
  }

  if taken is some(key) {
    prove every at in 0..table.declared().size {
      every other: M.MatchKey {
        other == key
          or lines.turn(at, other) is none
          or lines.turn(at, other) != after.oldest(mailbox, key)
      }
    } by {
      one_in_step(table, before, lines, at, other)
      has_own_turn(table.matched_in(at), before, lines, after, at, mailbox, key, other)
    }
  }
}

// Another key's turn is one of its own serials.
proof fn has_own_turn<M: Message>(
  matched: Set<M.Mailbox>,
  before: Store<M>,
  lines: Lines<M.MatchKey, M.Mailbox>,
  after: Store<M>,
  at: Int,
  mailbox: M.Mailbox,
  key: M.MatchKey,
  other: M.MatchKey,
) {
  require is_in_step(matched, before, lines, at, other), after.follows_taking(before, mailbox, key)
  claim other == key
    or lines.turn(at, other) is none
    or lines.turn(at, other) != after.oldest(mailbox, key)

  after.oldest_is_unique(mailbox, key)
  if other != key and lines.turn(at, other) is some(turn) {
    prove any each in matched { before.oldest(each, other) == turn }
    prove every each: M.Mailbox { after.oldest(each, other) == before.oldest(each, other) }
  }
}

proof fn stays_in_step<Label: Owned, M: Message>(
  table: ReactionTable<Label, M.Mailbox>,
  before: Store<M>,
  lines_before: Lines<M.MatchKey, M.Mailbox>,
  after: Store<M>,
  lines: Lines<M.MatchKey, M.Mailbox>,
  mailbox: M.Mailbox,
  taken: M.MatchKey?,
) {
  require are_in_step(table, before, lines_before), after.follows_taking(before, mailbox, taken)
  require if taken is some(key) {
    lines.follows_update(lines_before, mailbox, key, after.oldest(mailbox, key))
  } else {
    identical(lines, lines_before)
  }

  claim are_in_step(table, after, lines)

  prove are_watching(table, after, lines)
  prove every at in 0..table.declared().size {
    every key: M.MatchKey { is_in_step(table.matched_in(at), after, lines, at, key) }
  } by {
    one_stays_in_step(table, before, lines_before, after, lines, mailbox, taken, at, key)
  }

  all_in_step(table, after, lines)
}

proof fn one_stays_in_step<Label: Owned, M: Message>(
  table: ReactionTable<Label, M.Mailbox>,
  before: Store<M>,
  lines_before: Lines<M.MatchKey, M.Mailbox>,
  after: Store<M>,
  lines: Lines<M.MatchKey, M.Mailbox>,
  mailbox: M.Mailbox,
  taken: M.MatchKey?,
  at: Int,
  key: M.MatchKey,
) {
  require are_in_step(table, before, lines_before), after.follows_taking(before, mailbox, taken)
  require if taken is some(gone) {
    lines.follows_update(lines_before, mailbox, gone, after.oldest(mailbox, gone))
  } else {
    identical(lines, lines_before)
  }

  require 0 <= at < table.declared().size
  claim is_in_step(table.matched_in(at), after, lines, at, key)

  one_in_step(table, before, lines_before, at, key)
  if taken == key and table.matched_in(at).has(mailbox) {
    moves_in_step(table.matched_in(at), before, lines_before, after, lines, mailbox, at, key)
  } else {
    same_step(table.matched_in(at), before, lines_before, after, lines, at, key)
  }
}

// A key that has lost its oldest message in a matched mailbox moves back, or leaves the line.
proof fn moves_in_step<M: Message>(
  matched: Set<M.Mailbox>,
  before: Store<M>,
  lines_before: Lines<M.MatchKey, M.Mailbox>,
  after: Store<M>,
  lines: Lines<M.MatchKey, M.Mailbox>,
  mailbox: M.Mailbox,
  at: Int,
  key: M.MatchKey,
) {
  require is_in_step(matched, before, lines_before, at, key), matched.has(mailbox)
  require after.follows_taking(before, mailbox, key)
  require lines.follows_update(lines_before, mailbox, key, after.oldest(mailbox, key))
  claim is_in_step(matched, after, lines, at, key)

  prove lines.turn(at, key) == moved(lines_before.turn(at, key), after.oldest(mailbox, key))
}

proof fn takes_one_more<M: Message>(
  mailboxes: [M.Mailbox],
  done: Int,
  matched: Set<M.Mailbox>,
  wanted: M.MatchKey?,
  start: Store<M>,
  taken: [M],
  before: Store<M>,
  message: M,
  after: Store<M>,
) {
  require reactions.are_distinct(mailboxes), 0 <= done < mailboxes.size
  require are_taken(mailboxes[..done], matched, wanted, start, taken, before)
  require message.mailbox() == mailboxes[done]
  require takes_oldest(
    before.messages_in(mailboxes[done]),
    if matched.has(mailboxes[done]) { wanted } else { none },
    message,
    after.messages_in(mailboxes[done]),
  )
  require every other: M.Mailbox {
    other == mailboxes[done] or identical(after.messages_in(other), before.messages_in(other))
  }

  claim are_taken(mailboxes[..done + 1], matched, wanted, start, taken + [message], after)
}

proof fn leaves_one_more<M: Message>(
  start: Lines<M.MatchKey, M.Mailbox>,
  before: Lines<M.MatchKey, M.Mailbox>,
  after: Lines<M.MatchKey, M.Mailbox>,
  key: M.MatchKey,
  messages: [M],
  message: M,
) {
  require has_left(start, before, key, messages),
    after.follows_update(before, message.mailbox(), key, none)
  claim has_left(start, after, key, messages + [message])
}

proof fn Joins.withdrawal(
  self,
  key: M.MatchKey,
  withdrawn: [M],
  after: Store<M>,
  lines: Lines<M.MatchKey, M.Mailbox>,
) {
  require has_left(@lines, lines, key, withdrawn)
  require every mailbox: M.Mailbox {
    identical(addressed_to(withdrawn, mailbox), with_key(@messages_in(mailbox), key))
  }

  require every mailbox: M.Mailbox {
    identical(after.messages_in(mailbox), without_key(@messages_in(mailbox), key))
  }

  require every mailbox: M.Mailbox {
    every other: M.MatchKey {
      after.oldest(mailbox, other)
        == if other == key { none } else { @store.oldest(mailbox, other) }
    }
  }

  claim are_in_step(@reactions, after, lines)
  claim every at in 0..@declared().size { not can_fire(@reactions, after, at) }

  prove every mailbox: M.Mailbox {
    (@store.oldest(mailbox, key) is none) == (addressed_to(withdrawn, mailbox).size == 0)
  }

  prove are_watching(@reactions, after, lines)
  prove every at in 0..@declared().size {
    every other: M.MatchKey { is_in_step(@matched_in(at), after, lines, at, other) }
  } by {
    prove is_in_step(@matched_in(at), @store, @lines, at, other)
    if other != key {
      same_step(@matched_in(at), @store, @lines, after, lines, at, other)
    } else if @matched_in(at).size > 0 {
      prove after.oldest(@matched_in(at).key_at(0), key) is none
    }
  }

  // Each key is in step, so the lines are.
  all_in_step(@reactions, after, lines)
  prove every mailbox: M.Mailbox {
    is_within(after.messages_in(mailbox), @messages_in(mailbox))
  } by {
    withdrawing_shrinks(@messages_in(mailbox), key)
  }

  @stays_quiet(after)
}

proof fn withdrawing_shrinks<M: Message>(messages: [M], key: M.MatchKey) {
  claim is_within(without_key(messages, key), messages)

  if messages.size > 0 { withdrawing_shrinks(messages[..messages.size - 1], key) }
}

proof fn Joins.amendment(
  self,
  mailbox: M.Mailbox,
  key: M.MatchKey,
  misfiled: [M],
  after: Store<M>,
) {
  require is_amended(@messages_in(mailbox), mailbox, key, misfiled, after.messages_in(mailbox))
  require every other: M.Mailbox {
    other == mailbox or identical(after.messages_in(other), @messages_in(other))
  }

  claim with_key(after.messages_in(mailbox), key).size + misfiled.size
    == with_key(@messages_in(mailbox), key).size
  claim every at in 0..@declared().size { not can_fire(@reactions, after, at) }
  claim if after.has_oldest_of(@store) { are_in_step(@reactions, after, @lines) }

  counts_by_key(@messages_in(mailbox), key)
  counts_by_key(after.messages_in(mailbox), key)
  @stays_quiet(after)
  if after.has_oldest_of(@store) {
    prove every at in 0..@declared().size {
      every other: M.MatchKey { is_in_step(@matched_in(at), after, @lines, at, other) }
    } by {
      same_step(@matched_in(at), @store, @lines, after, @lines, at, other)
    }
  }
}

proof fn counts_by_key<M: Message>(messages: [M], key: M.MatchKey) {
  claim with_key(messages, key).size + without_key(messages, key).size == messages.size
  claim every other: M.MatchKey {
    other == key
      or with_key(without_key(messages, key), other).size == with_key(messages, other).size
  }

  if messages.size > 0 { counts_by_key(messages[..messages.size - 1], key) }
}
