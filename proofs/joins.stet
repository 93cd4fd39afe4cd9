// Every call has to keep two claims of a Joins: its lines are *in step* with the waiting messages,
// and it's *quiet*, which means that no reaction could fire. This file has the lemmas about those
// that the calls share. The others are beside it, and the code calls just the ones named here:
//
//   sending.stet      A message is added, and the reaction to fire is found.
//                     `Joins.arrival`, `Joins.finds_winner` and `line_shows_keys`
//   firing.stet       That reaction's key is chosen, and its messages are taken.
//                     `Joins.first_in_line`, `takes_one_more` and `Joins.settles`
//   moving_back.stet  A key loses its oldest message in a mailbox, to a firing or an amendment.
//                     `turn_is_free` and `stays_in_step`
//   withdrawing.stet  `leaves_one_more` and `Joins.withdrawal`
//   amending.stet     `Joins.amendment`
//
// A program that asks for any proof has to prove all this again at its own types, so keep each
// proof small enough to pass at other types than ours. slow/mixes_with_a_claim.sh tries many, and
// takes the number of a mix. So some steps that look needless are there to keep a search short,
// since a long one may give up at types that we haven't tried.
part of joins

// Whether each reaction's line has just its complete keys, each at its proper turn.
spec fn are_in_step<Label: Owned, M: Message>(
  table: ReactionTable<Label, M.Mailbox>,
  store: Store<M>,
  lines: Lines<M.MatchKey, M.Mailbox>,
) -> Bool {
  are_watching(table, store, lines) and every at in 0..table.declared().size {
    every key: M.MatchKey { is_in_step(table.matched_in(at), store, lines, at, key) }
  }
}

// The same, for one key in one reaction's line. It's `opaque` so that a goal about every key
// doesn't expand it. Without that, `Joins.arrival` is a long search if the key has ten cases (mix
// 4).
spec fn is_in_step<M: Message>(
  matched: Set<M.Mailbox>,
  store: Store<M>,
  lines: Lines<M.MatchKey, M.Mailbox>,
  at: Int,
  key: M.MatchKey,
) -> Bool {
  opaque
  if lines.turn(at, key) is some(turn) {
    (every mailbox in matched {
      store.oldest(mailbox, key) is some(serial)
        and serial <= turn
        and lines.watches(at, mailbox, key)
    }) and any mailbox in matched { store.oldest(mailbox, key) == turn }
  } else {
    has_none(matched) or not have_key(store, matched, key)
  }
}

// Whether reactions only watch their matched mailboxes, for keys that still have a message there.
spec fn are_watching<Label: Owned, M: Message>(
  table: ReactionTable<Label, M.Mailbox>,
  store: Store<M>,
  lines: Lines<M.MatchKey, M.Mailbox>,
) -> Bool {
  every at: Int {
    every mailbox: M.Mailbox {
      every key: M.MatchKey {
        if lines.watches(at, mailbox, key) {
          0 <= at < table.declared().size
            and table.matched_in(at).has(mailbox)
            and store.oldest(mailbox, key) is not none
        }
      }
    }
  }
}

// Picks one reaction and key out of `are_in_step`. The prover can do that itself, but then
// `Joins.arrival` is a long search if the key has ten cases (mix 4).
proof fn one_in_step<Label: Owned, M: Message>(
  table: ReactionTable<Label, M.Mailbox>,
  store: Store<M>,
  lines: Lines<M.MatchKey, M.Mailbox>,
  at: Int,
  key: M.MatchKey,
) {
  require are_in_step(table, store, lines), 0 <= at < table.declared().size
  claim is_in_step(table.matched_in(at), store, lines, at, key)
}

// The reverse, which only repeats the body of `are_in_step`. Without this and `all_await`,
// `Joins.arrival` or `Joins.withdrawal` is a long search at some users' types (mixes 10 and 13).
proof fn all_in_step<Label: Owned, M: Message>(
  table: ReactionTable<Label, M.Mailbox>,
  store: Store<M>,
  lines: Lines<M.MatchKey, M.Mailbox>,
) {
  require are_watching(table, store, lines)
  require every at in 0..table.declared().size {
    every key: M.MatchKey { is_in_step(table.matched_in(at), store, lines, at, key) }
  }

  claim are_in_step(table, store, lines)
}

// A key stays in step if nothing about it has changed.
proof fn same_step<M: Message>(
  matched: Set<M.Mailbox>,
  before: Store<M>,
  lines_before: Lines<M.MatchKey, M.Mailbox>,
  after: Store<M>,
  lines: Lines<M.MatchKey, M.Mailbox>,
  at: Int,
  key: M.MatchKey,
) {
  require is_in_step(matched, before, lines_before, at, key)
  require every mailbox in matched { after.oldest(mailbox, key) == before.oldest(mailbox, key) }
  require lines.turn(at, key) == lines_before.turn(at, key)
  require lines.turn(at, key) is none or every mailbox in matched {
    lines.watches(at, mailbox, key) == lines_before.watches(at, mailbox, key)
  }

  claim is_in_step(matched, after, lines, at, key)
}

// Whether a mailbox has no more messages than it had, in all or with any one key.
spec fn is_within<M: Message>(fewer: [M], more: [M]) -> Bool {
  fewer.size <= more.size
    and every key: M.MatchKey { with_key(fewer, key).size <= with_key(more, key).size }
}

// Nothing could fire before the call, so nothing can if no mailbox has gained anything.
proof fn Joins.stays_quiet(self, after: Store<M>) {
  require every mailbox: M.Mailbox { is_within(after.messages_in(mailbox), @messages_in(mailbox)) }
  claim every at in 0..@declared().size { not can_fire(@reactions, after, at) } by {
    @had_all_before(after, at)
  }
}

// The same, for one reaction.
proof fn Joins.had_all_before(self, after: Store<M>, at: Int) {
  require every mailbox: M.Mailbox { is_within(after.messages_in(mailbox), @messages_in(mailbox)) }
  require 0 <= at < @declared().size
  claim not can_fire(@reactions, after, at)

  prove not can_fire(@reactions, @store, at)
  prove every key: M.MatchKey {
    if have_key(after, @matched_in(at), key) { have_key(@store, @matched_in(at), key) }
  }
}
