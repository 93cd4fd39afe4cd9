// The lines stay in step when a firing or an amendment removes a key's oldest message from a
// mailbox. proofs/joins.stet has the map.
part of joins

// No other key has the turn that this one may move back to, as `Lines.update` requires.
proof fn turn_is_free<Label: Owned, M: Message>(
  table: ReactionTable<Label, M.Mailbox>,
  before: Store<M>,
  lines: Lines<M.MatchKey, M.Mailbox>,
  after: Store<M>,
  mailbox: M.Mailbox,
  loser: M.MatchKey?,
) {
  require are_in_step(table, before, lines), after.has_lost_oldest(before, mailbox, loser)
  claim every at: Int {
    if loser is some(key)
        and after.oldest(mailbox, key) is not none
        and lines.watches(at, mailbox, key) {
      every other: M.MatchKey {
        other == key or lines.turn(at, other) != after.oldest(mailbox, key)
      }
    }
  }

  if loser is some(key) {
    prove every at in 0..table.declared().size {
      every other: M.MatchKey {
        other == key
          or lines.turn(at, other) is none
          or lines.turn(at, other) != after.oldest(mailbox, key)
      }
    } by {
      one_in_step(table, before, lines, at, other)
      has_own_turn(table.matched_in(at), before, lines, after, at, mailbox, key, other)
    }
  }
}

// Another key's turn is one of its own serials.
proof fn has_own_turn<M: Message>(
  matched: Set<M.Mailbox>,
  before: Store<M>,
  lines: Lines<M.MatchKey, M.Mailbox>,
  after: Store<M>,
  at: Int,
  mailbox: M.Mailbox,
  key: M.MatchKey,
  other: M.MatchKey,
) {
  require is_in_step(matched, before, lines, at, other), after.has_lost_oldest(before, mailbox, key)
  claim other == key
    or lines.turn(at, other) is none
    or lines.turn(at, other) != after.oldest(mailbox, key)

  after.oldest_is_unique(mailbox, key)
  if other != key and lines.turn(at, other) is some(turn) {
    prove any each in matched { before.oldest(each, other) == turn }
    prove every each: M.Mailbox { after.oldest(each, other) == before.oldest(each, other) }
  }
}

// The lines are in step again once they've been told.
proof fn stays_in_step<Label: Owned, M: Message>(
  table: ReactionTable<Label, M.Mailbox>,
  before: Store<M>,
  lines_before: Lines<M.MatchKey, M.Mailbox>,
  after: Store<M>,
  lines: Lines<M.MatchKey, M.Mailbox>,
  mailbox: M.Mailbox,
  loser: M.MatchKey?,
) {
  require are_in_step(table, before, lines_before), after.has_lost_oldest(before, mailbox, loser)
  require if loser is some(key) {
    lines.has_moved_key(lines_before, mailbox, key, after.oldest(mailbox, key))
  } else {
    identical(lines, lines_before)
  }

  claim are_in_step(table, after, lines)

  prove are_watching(table, after, lines)
  prove every at in 0..table.declared().size {
    every key: M.MatchKey { is_in_step(table.matched_in(at), after, lines, at, key) }
  } by {
    one_stays_in_step(table, before, lines_before, after, lines, mailbox, loser, at, key)
  }

  all_in_step(table, after, lines)
}

// The same, for one key in one reaction's line.
proof fn one_stays_in_step<Label: Owned, M: Message>(
  table: ReactionTable<Label, M.Mailbox>,
  before: Store<M>,
  lines_before: Lines<M.MatchKey, M.Mailbox>,
  after: Store<M>,
  lines: Lines<M.MatchKey, M.Mailbox>,
  mailbox: M.Mailbox,
  loser: M.MatchKey?,
  at: Int,
  key: M.MatchKey,
) {
  require are_in_step(table, before, lines_before), after.has_lost_oldest(before, mailbox, loser)
  require if loser is some(gone) {
    lines.has_moved_key(lines_before, mailbox, gone, after.oldest(mailbox, gone))
  } else {
    identical(lines, lines_before)
  }

  require 0 <= at < table.declared().size
  claim is_in_step(table.matched_in(at), after, lines, at, key)

  one_in_step(table, before, lines_before, at, key)
  if loser == key and table.matched_in(at).has(mailbox) {
    moves_in_step(table.matched_in(at), before, lines_before, after, lines, mailbox, at, key)
  } else {
    same_step(table.matched_in(at), before, lines_before, after, lines, at, key)
  }
}

// A key that has lost its oldest message in a matched mailbox moves back, or leaves the line.
proof fn moves_in_step<M: Message>(
  matched: Set<M.Mailbox>,
  before: Store<M>,
  lines_before: Lines<M.MatchKey, M.Mailbox>,
  after: Store<M>,
  lines: Lines<M.MatchKey, M.Mailbox>,
  mailbox: M.Mailbox,
  at: Int,
  key: M.MatchKey,
) {
  require is_in_step(matched, before, lines_before, at, key), matched.has(mailbox)
  require after.has_lost_oldest(before, mailbox, key)
  require lines.has_moved_key(lines_before, mailbox, key, after.oldest(mailbox, key))
  claim is_in_step(matched, after, lines, at, key)

  prove lines.turn(at, key) == moved(lines_before.turn(at, key), after.oldest(mailbox, key))
}
