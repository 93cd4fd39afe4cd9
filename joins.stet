// Join patterns: typed mailboxes, with reactions that fire once a message is waiting in every
// mailbox that they name. A reaction can also insist that some of those messages have the same key.
//
// Nothing here waits, starts a task or runs a handler. A send returns the firing that it caused, if
// any, and you act on that.

pub module

must only panic explicitly

part proofs/joins

import sorted { Entry }
import ./lines { Lines, moved }
import ./message
import ./reactions { ReactionTable, are_marked, is_first_problem, is_well_formed, unmarked }
import ./queue { messages_of }
import ./store { Store }

// A message says which mailbox it belongs in, so a sender can't put it in the wrong one. It may
// also say what its key is, such as an order number:
//
//   fn mailbox(self) -> Mailbox      // Usually a variant, with a case for each of the message's.
//   fn match_key(self) -> MatchKey?  // Leave this out if no message has a key.
//
// Each of those types can be any that can be a Map's key.
pub trait Message = message.Message

pub type Reaction<Label: Owned, Mailbox: Owned> = reactions.Reaction<Label, Mailbox>
pub type KeyedReaction<Label: Owned, Mailbox: Owned> = reactions.KeyedReaction<Label, Mailbox>
pub type Marked<Mailbox: Owned> = reactions.Marked<Mailbox>
pub type BadReaction = reactions.BadReaction

// Has one message for each mailbox of the reaction that fired, in the order that it names them.
pub data Firing<Label: Owned, M: Owned> { label: Label, messages: List<M> }

// The messages that an amendment gave another mailbox or key, as amended and oldest first. They're
// no longer waiting, so the caller has the only copy.
pub data Misfiled<M: Owned> { messages: List<M> }

Misfiled<M> is Shown {
  fn text(self) -> Text {
    "an amendment changed a message's mailbox or key, so {@messages.size} had to be withdrawn"
  }
}

// It's unique because a copy would hold each waiting message too, so that one could be used twice.
pub unique type Joins<Label: Copy + Owned, M: Message> {
  reactions: ReactionTable<Label, M.Mailbox>,
  store: Store<M>,
  lines: Lines<M.MatchKey, M.Mailbox>,
  // For each reaction, the position among its mailboxes where the last search for an empty one
  // stopped. The next resumes there, so filling a wide reaction doesn't keep going over full ones.
  bookmarks: List<Size>,
}
  claim are_in_range(@bookmarks, @reactions.declared())
  claim are_in_step(@reactions, @store, @lines)

  // No reaction that could fire is left waiting, for any key.
  claim every at in 0..@reactions.declared().size { not can_fire(@reactions, @store, at) }

// Starts with every mailbox empty. Where reactions compete, the earliest in this list wins.
pub fn Joins.new(take declared: List<Reaction<Label, M.Mailbox>>) -> Joins<Label, M>
    fails BadReaction {
  claim succeeds == every reaction in old declared { is_well_formed(reaction.mailboxes) }
  claim if fails problem { is_first_problem(problem, old declared) }
  claim if succeeds { identical(result.declared(), old declared) }
  claim if succeeds {
    every at in 0..(old declared).size { result.matched_in(at).size == 0 }
  }

  claim if succeeds {
    every mailbox: M.Mailbox { result.messages_in(mailbox).size == 0 }
  }

  start_empty(ReactionTable.new(declared))
}

// The same, for reactions that mark each of their mailboxes as `:matched` or `:unmatched`.
pub fn Joins.with_keys(declared: [KeyedReaction<Label, M.Mailbox>]) -> Joins<Label, M>
    fails BadReaction {
  claim succeeds == every reaction in declared { is_well_formed(unmarked(reaction).mailboxes) }
  claim if fails problem {
    is_first_problem(problem, declared.map(reaction => unmarked(reaction)))
  }

  claim if succeeds {
    identical(result.declared(), declared.map(reaction => unmarked(reaction)))
  }

  claim if succeeds {
    every at, reaction in declared { are_marked(result.matched_in(at), reaction) }
  }

  claim if succeeds {
    every mailbox: M.Mailbox { result.messages_in(mailbox).size == 0 }
  }

  start_empty(ReactionTable.with_keys(declared))
}

fn start_empty<Label: Copy + Owned, M: Message>(
  take table: ReactionTable<Label, M.Mailbox>,
) -> Joins<Label, M> {
  claim identical(result.reactions, old table)
  claim every mailbox: M.Mailbox { result.messages_in(mailbox).size == 0 }

  bookmarks = List<Size>.filled(table.count(), 0)
  Joins { reactions: table, store: Store.new(), lines: Lines.new(), bookmarks }
}

// Puts a message in its mailbox. If that lets a reaction fire, this takes the oldest message from
// each of the reaction's mailboxes and returns them. The caller then has the only copy. From the
// matched mailboxes it takes the oldest with one key, which is the key that was complete first.
pub fn Joins.send(edit self, take message: M) -> Firing<Label, M>? {
  spec start = old self
  spec sent = old message
  spec winner = start.winner(sent)
  spec named = if winner is some(at) { start.declared()[at].mailboxes[..] } else { [] }

  claim @has_reactions_of(start)

  // It fires if any reaction can, and the earliest of those wins.
  claim (result is none) == (winner is none)
  claim if result is some(firing) and winner is some(at) {
    identical(firing.label, start.declared()[at].label)
  }

  // The firing has the oldest message of each unmatched mailbox, and the rest stay.
  claim if result is some(firing) and winner is some(at) {
    firing.messages.size == named.size and every i, mailbox in named {
      start.matched_in(at).has(mailbox)
        or identical(
          [firing.messages[i]] + @messages_in(mailbox),
          start.messages_with(sent, mailbox),
        )
    }
  }

  // From each matched one it has the oldest with the key whose turn it is, and the rest stay.
  claim if result is some(firing) and winner is some(at) {
    every i, mailbox in named {
      if start.matched_in(at).has(mailbox) {
        firing.messages[i].match_key() is some(key)
          and start.goes_first(sent, at, key)
          and takes_oldest(
            start.messages_with(sent, mailbox),
            key,
            firing.messages[i],
            @messages_in(mailbox),
          )
      }
    }
  }

  // So a parcel is never shipped with another order's payment.
  claim if result is some(firing) and winner is some(at) {
    every i, mailbox in named {
      every j, other in named {
        if start.matched_in(at).has(mailbox) and start.matched_in(at).has(other) {
          firing.messages[i].match_key() == firing.messages[j].match_key()
        }
      }
    }
  }

  // So the caller knows which case it will find at each position.
  claim if result is some(firing) {
    every i, mailbox in named { firing.messages[i].mailbox() == mailbox }
  }

  // No other mailbox loses anything.
  claim every mailbox: M.Mailbox {
    named.has(mailbox) or identical(@messages_in(mailbox), start.messages_with(sent, mailbox))
  }

  mailbox = message.mailbox()
  key = message.match_key()

  // No reaction could fire before this call, so one can now only if this mailbox had no message, or
  // none with this key. Firing then takes this one, which is why a send never fires two.
  is_first = @store.add(message)
  spec added = @store
  proof start.arrival(sent, added)
  proof start.finds_winner(sent, added)
  if not is_first { return none }
  line_up(@reactions, @store, edit @lines, mailbox, key)
  at = try first_ready(@reactions, @store, @lines, edit @bookmarks, mailbox)
  prove winner == at

  wanted = if @reactions.matched_at(at).is_empty() { none } else { copy @lines.first(at) }
  proof start.first_in_line(sent, added, @lines, at, wanted)
  messages = take_messages(@reactions, edit @store, edit @lines, at, wanted)
  proof start.settles(sent, added, at, wanted, messages, @store)
  Firing { label: @reactions.reaction_at(at).label, messages }
}

// Puts a key in line for each reaction that its first message in a mailbox has made it complete
// for.
fn line_up<Label: Owned, M: Message>(
  table: ReactionTable<Label, M.Mailbox>,
  store: Store<M>,
  edit lines: Lines<M.MatchKey, M.Mailbox>,
  filled: M.Mailbox,
  arrived: M.MatchKey?,
) {
  proved require if arrived is some(key) {
    awaits_key(table, store, lines, filled, key)
  } else {
    are_in_step(table, store, lines)
  }

  claim are_in_step(table, store, lines)

  key = arrived else return
  turn = store.oldest_serial(filled, key) else panic("the message was just added")
  proof store.oldest_is_unique(filled, key)
  positions = table.naming(filled)
  for done, at in positions {
    invariant are_watching(table, store, lines)
    invariant every each in 0..table.declared().size {
      every other: M.MatchKey {
        if other == key and table.matched_in(each).has(filled) and not positions[..done].has(each) {
          lines.turn(each, other) is none
        } else {
          is_in_step(table.matched_in(each), store, lines, each, other)
        }
      }
    }

    matched = table.matched_at(at)
    if completes(store, matched, filled, key) { lines.join(at, key, turn, matched) }
  }
}

// Returns whether the mailbox that was just filled is matched, and the others all have the key too.
// It searches outward from there, and stops at the nearest that lacks the key. So filling n
// mailboxes takes about n log n steps in any order, with no bookmark for each key.
fn completes<M: Message>(
  store: Store<M>,
  matched: Set<M.Mailbox>,
  filled: M.Mailbox,
  key: M.MatchKey,
) -> Bool {
  claim if store.oldest(filled, key) is not none {
    result == (matched.has(filled) and have_key(store, matched, key))
  }

  start = matched.position(filled) else return false
  for distance in 1..matched.size {
    invariant every mailbox in matched {
      if mailbox != filled
          and matched.position(mailbox) is some(at)
          and start - distance < at < start + distance {
        store.oldest(mailbox, key) is not none
      }
    }

    if lacks_key(store, matched, start - distance, key)
        or lacks_key(store, matched, start + distance, key) {
      return false
    }
  }

  true
}

fn lacks_key<M: Message>(
  store: Store<M>,
  matched: Set<M.Mailbox>,
  at: Int,
  key: M.MatchKey,
) -> Bool {
  0 <= at < matched.size and store.oldest_serial(matched.key_at(at), key) is none
}

// Returns the position of the earliest reaction that names the mailbox just filled, and can fire.
fn first_ready<Label: Owned, M: Message>(
  table: ReactionTable<Label, M.Mailbox>,
  store: Store<M>,
  lines: Lines<M.MatchKey, M.Mailbox>,
  edit bookmarks: [Size],
  filled: M.Mailbox,
) -> Int? {
  proved require store.messages_in(filled).size > 0
  proved require are_in_range(bookmarks, table.declared())
  proved require are_in_step(table, store, lines)
  claim are_in_range(bookmarks, table.declared())
  claim result == range_list(0, table.declared().size)
    .find_where(at => table.declared()[at].mailboxes.has(filled) and can_fire(table, store, at))

  positions = table.naming(filled)
  for done, at in positions {
    invariant every earlier in positions[..done] { not can_fire(table, store, earlier) }

    // The positions are in order, so no earlier reaction was missed.
    prove every earlier in 0..at {
      if table.declared()[earlier].mailboxes.has(filled) { positions[..done].has(earlier) }
    }

    proof line_shows_keys(table, store, lines, at)
    if not table.matched_at(at).is_empty() and lines.first(at) is none { continue }
    mailboxes = table.reaction_at(at).mailboxes

    // Some key is complete, or none is needed.
    prove can_fire(table, store, at) == have_messages(store, mailboxes)
    edit bookmark = bookmarks.get(at) else panic("each reaction has a bookmark")
    bookmark = search_for_empty(store, mailboxes, bookmark, filled) else return at
  }

  none
}

// Returns none if no mailbox is empty, or else where the next search should resume. It searches
// from the front too, or two early mailboxes that took turns to be empty would cost a lap each.
fn search_for_empty<M: Message>(
  store: Store<M>,
  mailboxes: [M.Mailbox],
  bookmark: Size,
  filled: M.Mailbox,
) -> Size? {
  // A send examines only the reactions that name its mailbox.
  proved require mailboxes.has(filled)
  proved require store.messages_in(filled).size > 0
  proved require bookmark < mailboxes.size
  claim (result is none) == have_messages(store, mailboxes)
  claim if result is some(at) { at < mailboxes.size }

  var at = bookmark
  for front, mailbox in mailboxes {
    if is_empty(store, mailbox, filled) { return at }
    resumed = mailboxes.get(at) else panic("a bookmark is at one of its mailboxes")
    if at != front and is_empty(store, resumed, filled) { return at }
    at = if at + 1 < mailboxes.size { at + 1 } else { 0 }
  }

  none
}

// The mailbox that was just filled doesn't have to be looked up.
fn is_empty<M: Message>(store: Store<M>, mailbox: M.Mailbox, filled: M.Mailbox) -> Bool {
  proved require store.messages_in(filled).size > 0
  claim result == (store.messages_in(mailbox).size == 0)

  mailbox != filled and store.count(mailbox) == 0
}

// Takes a message from each of a reaction's mailboxes, with the wanted key where it's matched.
fn take_messages<Label: Owned, M: Message>(
  table: ReactionTable<Label, M.Mailbox>,
  edit store: Store<M>,
  edit lines: Lines<M.MatchKey, M.Mailbox>,
  at: Int,
  wanted: M.MatchKey?,
) -> List<M> {
  proved require 0 <= at < table.declared().size
    and have_messages(store, table.declared()[at].mailboxes)
  proved require if wanted is some(key) { have_key(store, table.matched_in(at), key) }
  proved require are_in_step(table, store, lines)
  claim are_in_step(table, store, lines)
  claim are_taken(
    table.declared()[at].mailboxes,
    table.matched_in(at),
    wanted,
    old store,
    result,
    store,
  )

  matched = table.matched_at(at)
  mailboxes = table.reaction_at(at).mailboxes
  var messages = List<M>()
  for done, mailbox in mailboxes {
    // The lines are corrected after each message, and not just at the end.
    invariant are_in_step(table, store, lines)
    invariant are_taken(mailboxes[..done], matched, wanted, old store, messages, store)

    spec before = store
    spec lines_before = lines
    message = store.take_oldest(mailbox, if matched.has(mailbox) { wanted } else { none })
    proof turn_is_free(table, before, lines, store, mailbox, message.match_key())
    if message.match_key() is some(key) {
      lines.update(mailbox, key, store.oldest_serial(mailbox, key))
    }

    proof stays_in_step(table, before, lines_before, store, lines, mailbox, message.match_key())
    proof takes_one_more(
      mailboxes,
      done,
      matched,
      wanted,
      old store,
      messages,
      before,
      message,
      store,
    )
    messages.push(message)
  }

  messages
}

// Takes back all of a key's waiting messages, from every mailbox, in the order that they were sent.
// Nothing fires, and the key can be used again.
pub fn Joins.withdraw(edit self, key: M.MatchKey) -> List<M> {
  claim @has_reactions_of(old self)

  // Each mailbox gives up just that key's messages, and the others keep their order.
  claim every mailbox: M.Mailbox {
    identical(addressed_to(result, mailbox), with_key((old self).messages_in(mailbox), key))
  }

  claim every mailbox: M.Mailbox {
    identical(@messages_in(mailbox), without_key((old self).messages_in(mailbox), key))
  }

  // They're in the order sent, across the mailboxes too.
  claim any entries: List<Entry<Int, M>> {
    (old @store).lists_as_sent(key, entries) and identical(result, messages_of(entries))
  }

  withdrawn = @store.withdraw(key)
  spec all = messages_of(withdrawn)
  var messages = List<M>()
  for done, entry in take withdrawn {
    invariant identical(messages, all[..done])
    invariant has_left(old @lines, @lines, key, all[..done])

    spec before = @lines
    @lines.update(entry.value.mailbox(), key, none)
    proof leaves_one_more(old @lines, before, @lines, key, all[..done], entry.value)
    messages.push(entry.value)
  }

  proof { (old self).withdrawal(key, all, @store, @lines) }
  messages
}

// Makes a change once to each of a key's messages that are waiting in a mailbox, oldest first, and
// returns how many there were. Each keeps its place, and nothing fires.
//
// The change should leave a message's mailbox and key alone. If it doesn't, that message is
// withdrawn, and the call fails with it once the others have been amended.
pub fn Joins.amend(edit self, mailbox: M.Mailbox, key: M.MatchKey, change: fn(edit M)) -> Size
    fails Misfiled<M> {
  spec before = (old self).messages_in(mailbox)

  claim @has_reactions_of(old self)

  // Whatever the change does, no other message is changed, lost or reordered.
  claim identical(without_key(@messages_in(mailbox), key), without_key(before, key))
  claim every other: M.Mailbox {
    other == mailbox or identical(@messages_in(other), (old self).messages_in(other))
  }

  claim if succeeds { result == with_key(before, key).size }
  claim with_key(before, key).size > 0 or (succeeds and identical(self, old self))

  // Each message keeps its place in its mailbox and its serial, and each key keeps its turns.
  claim if succeeds {
    keeps_places(before, key, @messages_in(mailbox))
      and @store.has_serials_of(old @store)
      and identical(@lines, old @lines)
  }

  // It only fails with messages that no longer belong, and it hands back as many as have left.
  claim if fails problem {
    problem.messages.size > 0
      and problem.messages.size + @messages_in(mailbox).size == before.size
      and every message in problem.messages {
        message.mailbox() != mailbox or message.match_key() != key
      }
  }

  oldest = @store.oldest_serial(mailbox, key)
  messages = @store.amend(mailbox, key, change)
  proof { (old self).amendment(mailbox, key, messages, @store) }
  if messages.is_empty() { return @store.count_with_key(mailbox, key) }

  next = @store.oldest_serial(mailbox, key)
  if next != oldest {
    proof turn_is_free(@reactions, old @store, @lines, @store, mailbox, key)
    @lines.update(mailbox, key, next)
    proof stays_in_step(@reactions, old @store, old @lines, @store, @lines, mailbox, key)
  }

  fail Misfiled { messages }
}

pub fn Joins.waiting_count(self, mailbox: M.Mailbox) -> Size {
  claim result == @messages_in(mailbox).size

  @store.count(mailbox)
}

// Returns copies of the messages that are waiting in a mailbox, oldest first.
pub fn Joins.waiting<Label: Copy + Owned, M: Message + Copy>(self, mailbox: M.Mailbox) -> List<M> {
  claim identical(result, @messages_in(mailbox))

  @store.list(mailbox)
}

pub fn Joins.waiting_count_with_key(self, mailbox: M.Mailbox, key: M.MatchKey) -> Size {
  claim result == with_key(@messages_in(mailbox), key).size

  @store.count_with_key(mailbox, key)
}

// Returns copies of one key's messages in a mailbox, oldest first.
pub fn Joins.waiting_with_key<Label: Copy + Owned, M: Message + Copy>(
  self,
  mailbox: M.Mailbox,
  key: M.MatchKey,
) -> List<M> {
  claim identical(result, with_key(@messages_in(mailbox), key))

  @store.list_with_key(mailbox, key)
}

// Ends the mailboxes, and returns the messages that no firing consumed, even if they can't be
// copied. They're grouped by mailbox, and each mailbox's oldest comes first.
pub fn Joins.into_waiting(take self) -> List<M> {
  // Each mailbox's messages all come back, once each and in order, and there are no others.
  claim every mailbox: M.Mailbox {
    identical(addressed_to(result, mailbox), (old self).messages_in(mailbox))
  }

  claim are_grouped(result)

  (take @store).into_list()
}

// The claims above are written in terms of these definitions, which are never compiled.

pub spec fn Joins.declared(self) -> [Reaction<Label, M.Mailbox>] { @reactions.declared() }

// The mailboxes that the reaction at a position marks as matched.
pub spec fn Joins.matched_in(self, at: Int) -> Set<M.Mailbox> {
  require 0 <= at < @declared().size

  @reactions.matched_in(at)
}

pub spec fn Joins.has_reactions_of(self, other: Joins<Label, M>) -> Bool {
  identical(@reactions, other.reactions)
}

// The messages that are waiting in a mailbox, oldest first.
pub spec fn Joins.messages_in(self, mailbox: M.Mailbox) -> [M] { @store.messages_in(mailbox) }

// The same, once a message has arrived and before anything fires.
pub spec fn Joins.messages_with(self, sent: M, mailbox: M.Mailbox) -> [M] {
  @store.messages_with(sent, mailbox)
}

// The position of the earliest reaction that can fire once a message has arrived.
pub spec fn Joins.winner(self, sent: M) -> Int? {
  range_list(0, @declared().size).find_where(at => @can_fire_with(sent, at))
}

pub spec fn Joins.can_fire_with(self, sent: M, at: Int) -> Bool {
  0 <= at < @declared().size
    and (every mailbox in @declared()[at].mailboxes { @messages_with(sent, mailbox).size > 0 })
    and (@matched_in(at).size == 0 or any key: M.MatchKey { @is_complete_with(sent, at, key) })
}

// Whether each of a reaction's matched mailboxes has a message with a key, once one has arrived.
pub spec fn Joins.is_complete_with(self, sent: M, at: Int, key: M.MatchKey) -> Bool {
  require 0 <= at < @declared().size

  every mailbox in @matched_in(at) { with_key(@messages_with(sent, mailbox), key).size > 0 }
}

// Whether a key is complete, and every other complete key needs a message that was sent after all
// of this one's. The store gives a later message a higher serial.
pub spec fn Joins.goes_first(self, sent: M, at: Int, key: M.MatchKey) -> Bool {
  require 0 <= at < @declared().size

  @is_complete_with(sent, at, key) and every other: M.MatchKey {
    if other != key and @is_complete_with(sent, at, other) { @goes_before(sent, at, key, other) }
  }
}

spec fn Joins.goes_before(self, sent: M, at: Int, key: M.MatchKey, other: M.MatchKey) -> Bool {
  require 0 <= at < @declared().size

  any late in @matched_in(at) {
    every mailbox in @matched_in(at) {
      @store.oldest_with(sent, mailbox, key) is some(ours)
        and @store.oldest_with(sent, late, other) is some(theirs)
        and ours < theirs
    }
  }
}

// message.stet defines the rest. Stet has no alias for a function, so these give them to users.

pub spec fn addressed_to<M: Message>(messages: [M], mailbox: M.Mailbox) -> [M] {
  message.addressed_to(messages, mailbox)
}

pub spec fn with_key<M: Message>(messages: [M], key: M.MatchKey) -> [M] {
  message.with_key(messages, key)
}

pub spec fn without_key<M: Message>(messages: [M], key: M.MatchKey) -> [M] {
  message.without_key(messages, key)
}

pub spec fn are_grouped<M: Message>(messages: [M]) -> Bool { message.are_grouped(messages) }

pub spec fn takes_oldest<M: Message>(
  before: [M],
  wanted: M.MatchKey?,
  taken: M,
  after: [M],
) -> Bool {
  message.takes_oldest(before, wanted, taken, after)
}

pub spec fn keeps_places<M: Message>(before: [M], key: M.MatchKey, after: [M]) -> Bool {
  message.keeps_places(before, key, after)
}

pub spec fn is_amended<M: Message>(
  before: [M],
  mailbox: M.Mailbox,
  key: M.MatchKey,
  misfiled: [M],
  after: [M],
) -> Bool {
  message.is_amended(before, mailbox, key, misfiled, after)
}

// Whether each reaction has a bookmark, at one of its own mailboxes.
spec fn are_in_range<Label: Owned, Mailbox: Owned>(
  bookmarks: [Size],
  declared: [Reaction<Label, Mailbox>],
) -> Bool {
  bookmarks.size == declared.size
    and every at, reaction in declared { bookmarks[at] < reaction.mailboxes.size }
}

spec fn can_fire<Label: Owned, M: Message>(
  table: ReactionTable<Label, M.Mailbox>,
  store: Store<M>,
  at: Int,
) -> Bool {
  require 0 <= at < table.declared().size

  matched = table.matched_in(at)
  have_messages(store, table.declared()[at].mailboxes)
    and (has_none(matched) or any key: M.MatchKey { have_key(store, matched, key) })
}

// A `proved require` that read a Set's size would stop a user's `must not panic` from being proved.
spec fn has_none<Mailbox: Key>(matched: Set<Mailbox>) -> Bool {
  claim result == (matched.size == 0)

  every mailbox in matched { not matched.has(mailbox) }
}

spec fn have_key<M: Message>(store: Store<M>, mailboxes: Set<M.Mailbox>, key: M.MatchKey) -> Bool {
  every mailbox in mailboxes { store.oldest(mailbox, key) is not none }
}

spec fn have_messages<M: Message>(store: Store<M>, mailboxes: [M.Mailbox]) -> Bool {
  every mailbox in mailboxes { store.messages_in(mailbox).size > 0 }
}
