// How a send finds the reaction that it lets fire, and takes that reaction's messages. `Joins.send`
// calls `line_up`, `first_ready` and `take_messages`, in that order.
//
// `at` is always a reaction's position in the table, and `place` a mailbox's among a reaction's.
part of joins

// Puts a key in line for each reaction that its first message in a mailbox has made it complete
// for.
fn line_up<Label: Owned, M: Message>(
  table: ReactionTable<Label, M.Mailbox>,
  store: Store<M>,
  edit lines: Lines<M.MatchKey, M.Mailbox>,
  filled: M.Mailbox,
  arrived: M.MatchKey?,
) {
  proved require if arrived is some(key) {
    awaits_key(table, store, lines, filled, key)
  } else {
    are_in_step(table, store, lines)
  }

  claim are_in_step(table, store, lines)

  key = arrived else return
  turn = store.oldest_serial(filled, key) else panic("the message was just added")
  proof store.oldest_is_unique(filled, key)
  positions = table.naming(filled)
  for done, at in positions {
    invariant are_watching(table, store, lines)
    invariant every each in 0..table.declared().size {
      every other: M.MatchKey {
        if positions[..done].has(each) {
          is_in_step(table.matched_in(each), store, lines, each, other)
        } else {
          is_in_step_but_for(table.matched_in(each), store, lines, each, other, filled, key)
        }
      }
    }

    matched = table.matched_at(at)
    if completes(store, matched, filled, key) { lines.join(at, key, turn, matched) }
  }
}

// Returns whether the mailbox that was just filled is matched, and the others all have the key too.
// It searches outward from there, and stops at the nearest that lacks the key. So filling n
// mailboxes takes about n log n steps in any order, with no bookmark for each key.
fn completes<M: Message>(
  store: Store<M>,
  matched: Set<M.Mailbox>,
  filled: M.Mailbox,
  key: M.MatchKey,
) -> Bool {
  claim if store.oldest(filled, key) is not none {
    result == (matched.has(filled) and have_key(store, matched, key))
  }

  start = matched.position(filled) else return false
  for distance in 1..matched.size {
    invariant every mailbox in matched {
      if mailbox != filled
          and matched.position(mailbox) is some(place)
          and start - distance < place < start + distance {
        store.oldest(mailbox, key) is not none
      }
    }

    if lacks_key(store, matched, start - distance, key)
        or lacks_key(store, matched, start + distance, key) {
      return false
    }
  }

  true
}

fn lacks_key<M: Message>(
  store: Store<M>,
  matched: Set<M.Mailbox>,
  place: Int,
  key: M.MatchKey,
) -> Bool {
  0 <= place < matched.size and store.oldest_serial(matched.key_at(place), key) is none
}

// Returns the position of the earliest reaction that names the mailbox just filled, and can fire.
fn first_ready<Label: Owned, M: Message>(
  table: ReactionTable<Label, M.Mailbox>,
  store: Store<M>,
  lines: Lines<M.MatchKey, M.Mailbox>,
  edit bookmarks: [Size],
  filled: M.Mailbox,
) -> Int? {
  proved require store.messages_in(filled).size > 0
  proved require are_in_range(bookmarks, table.declared())
  proved require are_in_step(table, store, lines)
  claim are_in_range(bookmarks, table.declared())
  claim result == range_list(0, table.declared().size)
    .find_where(at => table.declared()[at].mailboxes.has(filled) and can_fire(table, store, at))

  positions = table.naming(filled)
  for done, at in positions {
    invariant every earlier in positions[..done] { not can_fire(table, store, earlier) }

    // The positions are in order, so no earlier reaction was missed.
    prove every earlier in 0..at {
      if table.declared()[earlier].mailboxes.has(filled) { positions[..done].has(earlier) }
    }

    // An empty line means that no key is complete.
    proof line_shows_keys(table, store, lines, at)
    if not table.matched_at(at).is_empty() and lines.first(at) is none { continue }
    mailboxes = table.reaction_at(at).mailboxes

    // Some key is complete, or none is needed.
    prove can_fire(table, store, at) == have_messages(store, mailboxes)
    edit bookmark = bookmarks.get(at) else panic("each reaction has a bookmark")
    bookmark = search_for_empty(store, mailboxes, bookmark, filled) else return at
  }

  none
}

// Returns none if no mailbox is empty, or else where the next search should resume. It searches
// from the front too, or two early mailboxes that took turns to be empty would cost a lap each.
fn search_for_empty<M: Message>(
  store: Store<M>,
  mailboxes: [M.Mailbox],
  bookmark: Size,
  filled: M.Mailbox,
) -> Size? {
  // A send examines only the reactions that name its mailbox.
  proved require mailboxes.has(filled)
  proved require store.messages_in(filled).size > 0
  proved require bookmark < mailboxes.size
  claim (result is none) == have_messages(store, mailboxes)
  claim if result is some(place) { place < mailboxes.size }

  var place = bookmark
  for front, mailbox in mailboxes {
    if is_empty(store, mailbox, filled) { return place }
    resumed = mailboxes.get(place) else panic("a bookmark is at one of its mailboxes")
    if place != front and is_empty(store, resumed, filled) { return place }
    place = if place + 1 < mailboxes.size { place + 1 } else { 0 }
  }

  none
}

// The mailbox that was just filled doesn't have to be looked up.
fn is_empty<M: Message>(store: Store<M>, mailbox: M.Mailbox, filled: M.Mailbox) -> Bool {
  proved require store.messages_in(filled).size > 0
  claim result == (store.messages_in(mailbox).size == 0)

  mailbox != filled and store.count(mailbox) == 0
}

// Takes a message from each of a reaction's mailboxes, with the wanted key where it's matched.
fn take_messages<Label: Owned, M: Message>(
  table: ReactionTable<Label, M.Mailbox>,
  edit store: Store<M>,
  edit lines: Lines<M.MatchKey, M.Mailbox>,
  at: Int,
  wanted: M.MatchKey?,
) -> List<M> {
  proved require 0 <= at < table.declared().size
    and have_messages(store, table.declared()[at].mailboxes)
  proved require if wanted is some(key) { have_key(store, table.matched_in(at), key) }
  proved require are_in_step(table, store, lines)
  claim are_in_step(table, store, lines)
  claim are_taken(
    table.declared()[at].mailboxes,
    table.matched_in(at),
    wanted,
    old store,
    result,
    store,
  )

  matched = table.matched_at(at)
  mailboxes = table.reaction_at(at).mailboxes
  var messages = List<M>()
  for done, mailbox in mailboxes {
    // The lines are corrected after each message, and not just at the end.
    invariant are_in_step(table, store, lines)
    invariant are_taken(mailboxes[..done], matched, wanted, old store, messages, store)

    spec before = store
    spec lines_before = lines
    message = store.take_oldest(mailbox, if matched.has(mailbox) { wanted } else { none })
    proof turn_is_free(table, before, lines, store, mailbox, message.match_key())
    if message.match_key() is some(key) {
      lines.update(mailbox, key, store.oldest_serial(mailbox, key))
    }

    proof stays_in_step(table, before, lines_before, store, lines, mailbox, message.match_key())
    proof takes_one_more(
      mailboxes,
      done,
      matched,
      wanted,
      old store,
      messages,
      before,
      message,
      store,
    )
    messages.push(message)
  }

  messages
}

// The claims above are written in terms of these definitions, which are never compiled.

// Whether each reaction has a bookmark, at one of its own mailboxes.
spec fn are_in_range<Label: Owned, Mailbox: Owned>(
  bookmarks: [Size],
  declared: [Reaction<Label, Mailbox>],
) -> Bool {
  bookmarks.size == declared.size
    and every at, reaction in declared { bookmarks[at] < reaction.mailboxes.size }
}

spec fn can_fire<Label: Owned, M: Message>(
  table: ReactionTable<Label, M.Mailbox>,
  store: Store<M>,
  at: Int,
) -> Bool {
  require 0 <= at < table.declared().size

  matched = table.matched_in(at)
  have_messages(store, table.declared()[at].mailboxes)
    and (has_none(matched) or any key: M.MatchKey { have_key(store, matched, key) })
}

// A `proved require` that read a Set's size would stop a user's `must not panic` from being proved.
spec fn has_none<Mailbox: Key>(matched: Set<Mailbox>) -> Bool {
  claim result == (matched.size == 0)

  every mailbox in matched { not matched.has(mailbox) }
}

spec fn have_key<M: Message>(store: Store<M>, mailboxes: Set<M.Mailbox>, key: M.MatchKey) -> Bool {
  every mailbox in mailboxes { store.oldest(mailbox, key) is not none }
}

spec fn have_messages<M: Message>(store: Store<M>, mailboxes: [M.Mailbox]) -> Bool {
  every mailbox in mailboxes { store.messages_in(mailbox).size > 0 }
}
