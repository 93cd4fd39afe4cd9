// Join patterns: typed mailboxes, with reactions that fire once a message is waiting in every
// mailbox that they name. A reaction can also insist that some of those messages have the same key.
//
// Nothing here waits, starts a task or runs a handler. A send returns the firing that it caused, if
// any, and you act on that.
//
// This file has the calls and what they promise. The terms in those promises are defined in
// terms.stet.

pub module

must only panic explicitly

part search, terms
part proofs/joins, proofs/sending, proofs/firing, proofs/moving_back
part proofs/withdrawing, proofs/amending

import sorted { Entry }
import ./lines { Lines, moved }
import ./message
import ./reactions { ReactionTable, are_marked, is_first_problem, is_well_formed, unmarked }
import ./queue { messages_of }
import ./store { Store }

// A message says which mailbox it belongs in, so a sender can't put it in the wrong one. It may
// also say what its key is, such as an order number:
//
//   fn mailbox(self) -> Mailbox      // Usually a variant, with a case for each of the message's.
//   fn match_key(self) -> MatchKey?  // Leave this out if no message has a key.
//
// Each of those types can be any that can be a Map's key.
pub trait Message = message.Message

pub type Reaction<Label: Owned, Mailbox: Owned> = reactions.Reaction<Label, Mailbox>
pub type KeyedReaction<Label: Owned, Mailbox: Owned> = reactions.KeyedReaction<Label, Mailbox>
pub type Marked<Mailbox: Owned> = reactions.Marked<Mailbox>
pub type BadReaction = reactions.BadReaction

// Has one message for each mailbox of the reaction that fired, in the order that it names them.
pub data Firing<Label: Owned, M: Owned> { label: Label, messages: List<M> }

// The messages that an amendment gave another mailbox or key, as amended and oldest first. They're
// no longer waiting, so the caller has the only copy.
pub data Misfiled<M: Owned> { messages: List<M> }

Misfiled<M> is Shown {
  fn text(self) -> Text {
    "an amendment changed a message's mailbox or key, so {@messages.size} had to be withdrawn"
  }
}

// It's unique because a copy would hold each waiting message too, so that one could be used twice.
pub unique type Joins<Label: Copy + Owned, M: Message> {
  reactions: ReactionTable<Label, M.Mailbox>,
  store: Store<M>,
  lines: Lines<M.MatchKey, M.Mailbox>,
  // For each reaction, the place among its mailboxes where the last search for an empty one
  // stopped. The next resumes there, so filling a wide reaction doesn't keep going over full ones.
  bookmarks: List<Size>,
}
  claim are_in_range(@bookmarks, @reactions.declared())
  claim are_in_step(@reactions, @store, @lines)

  // No reaction that could fire is left waiting, for any key.
  claim every at in 0..@reactions.declared().size { not can_fire(@reactions, @store, at) }

// Starts with every mailbox empty. Where reactions compete, the earliest in this list wins.
pub fn Joins.new(take declared: List<Reaction<Label, M.Mailbox>>) -> Joins<Label, M>
    fails BadReaction {
  claim succeeds == every reaction in old declared { is_well_formed(reaction.mailboxes) }
  claim if fails problem { is_first_problem(problem, old declared) }
  claim if succeeds { identical(result.declared(), old declared) }
  claim if succeeds {
    every at in 0..(old declared).size { result.matched_in(at).size == 0 }
  }

  claim if succeeds {
    every mailbox: M.Mailbox { result.messages_in(mailbox).size == 0 }
  }

  start_empty(ReactionTable.new(declared))
}

// The same, for reactions that mark each of their mailboxes as `:matched` or `:unmatched`.
pub fn Joins.with_keys(declared: [KeyedReaction<Label, M.Mailbox>]) -> Joins<Label, M>
    fails BadReaction {
  claim succeeds == every reaction in declared { is_well_formed(unmarked(reaction).mailboxes) }
  claim if fails problem {
    is_first_problem(problem, declared.map(reaction => unmarked(reaction)))
  }

  claim if succeeds {
    identical(result.declared(), declared.map(reaction => unmarked(reaction)))
  }

  claim if succeeds {
    every at, reaction in declared { are_marked(result.matched_in(at), reaction) }
  }

  claim if succeeds {
    every mailbox: M.Mailbox { result.messages_in(mailbox).size == 0 }
  }

  start_empty(ReactionTable.with_keys(declared))
}

fn start_empty<Label: Copy + Owned, M: Message>(
  take table: ReactionTable<Label, M.Mailbox>,
) -> Joins<Label, M> {
  claim identical(result.reactions, old table)
  claim every mailbox: M.Mailbox { result.messages_in(mailbox).size == 0 }

  bookmarks = List<Size>.filled(table.count(), 0)
  Joins { reactions: table, store: Store.new(), lines: Lines.new(), bookmarks }
}

// Puts a message in its mailbox. If that lets a reaction fire, this takes the oldest message from
// each of the reaction's mailboxes and returns them. The caller then has the only copy. From the
// matched mailboxes it takes the oldest with one key, which is the key that was complete first.
pub fn Joins.send(edit self, take message: M) -> Firing<Label, M>? {
  spec start = old self
  spec sent = old message
  spec winner = start.winner(sent)
  spec named = if winner is some(at) { start.declared()[at].mailboxes[..] } else { [] }

  claim @has_reactions_of(start)

  // It fires if any reaction can, and the earliest of those wins.
  claim (result is none) == (winner is none)
  claim if result is some(firing) and winner is some(at) {
    identical(firing.label, start.declared()[at].label)
  }

  // The firing has the oldest message of each unmatched mailbox, and the rest stay.
  claim if result is some(firing) and winner is some(at) {
    firing.messages.size == named.size and every i, mailbox in named {
      start.matched_in(at).has(mailbox)
        or identical(
          [firing.messages[i]] + @messages_in(mailbox),
          start.messages_with(sent, mailbox),
        )
    }
  }

  // From each matched one it has the oldest with the key whose turn it is, and the rest stay.
  claim if result is some(firing) and winner is some(at) {
    every i, mailbox in named {
      if start.matched_in(at).has(mailbox) {
        firing.messages[i].match_key() is some(key)
          and start.goes_first(sent, at, key)
          and takes_oldest(
            start.messages_with(sent, mailbox),
            key,
            firing.messages[i],
            @messages_in(mailbox),
          )
      }
    }
  }

  // So a parcel is never shipped with another order's payment.
  claim if result is some(firing) and winner is some(at) {
    every i, mailbox in named {
      every j, other in named {
        if start.matched_in(at).has(mailbox) and start.matched_in(at).has(other) {
          firing.messages[i].match_key() == firing.messages[j].match_key()
        }
      }
    }
  }

  // So the caller knows which case it will find at each position.
  claim if result is some(firing) {
    every i, mailbox in named { firing.messages[i].mailbox() == mailbox }
  }

  // No other mailbox loses anything.
  claim every mailbox: M.Mailbox {
    named.has(mailbox) or identical(@messages_in(mailbox), start.messages_with(sent, mailbox))
  }

  mailbox = message.mailbox()
  key = message.match_key()

  // No reaction could fire before this call, so one can now only if this mailbox had no message, or
  // none with this key. Firing then takes this one, which is why a send never fires two.
  is_alone = @store.add(message)
  spec added = @store
  proof start.arrival(sent, added)
  proof start.finds_winner(sent, added)
  if not is_alone { return none }
  line_up(@reactions, @store, edit @lines, mailbox, key)
  at = try first_ready(@reactions, @store, @lines, edit @bookmarks, mailbox)
  prove winner == at

  wanted = if @reactions.matched_at(at).is_empty() { none } else { copy @lines.first(at) }
  proof start.first_in_line(sent, added, @lines, at, wanted)
  messages = take_messages(@reactions, edit @store, edit @lines, at, wanted)
  proof start.settles(sent, added, at, wanted, messages, @store)
  Firing { label: @reactions.reaction_at(at).label, messages }
}

// Takes back all of a key's waiting messages, from every mailbox, in the order that they were sent.
// Nothing fires, and the key can be used again.
pub fn Joins.withdraw(edit self, key: M.MatchKey) -> List<M> {
  claim @has_reactions_of(old self)

  // Each mailbox gives up just that key's messages, and the others keep their order.
  claim every mailbox: M.Mailbox {
    identical(addressed_to(result, mailbox), with_key((old self).messages_in(mailbox), key))
  }

  claim every mailbox: M.Mailbox {
    identical(@messages_in(mailbox), without_key((old self).messages_in(mailbox), key))
  }

  // They're in the order sent, across the mailboxes too.
  claim any entries: List<Entry<Int, M>> {
    (old @store).lists_as_sent(key, entries) and identical(result, messages_of(entries))
  }

  withdrawn = @store.withdraw(key)
  spec all = messages_of(withdrawn)
  var messages = List<M>()
  for done, entry in take withdrawn {
    invariant identical(messages, all[..done])
    invariant has_left(old @lines, @lines, key, all[..done])

    spec before = @lines
    @lines.update(entry.value.mailbox(), key, none)
    proof leaves_one_more(old @lines, before, @lines, key, all[..done], entry.value)
    messages.push(entry.value)
  }

  proof { (old self).withdrawal(key, all, @store, @lines) }
  messages
}

// Makes a change once to each of a key's messages that are waiting in a mailbox, oldest first, and
// returns how many there were. Each keeps its place, and nothing fires.
//
// The change should leave a message's mailbox and key alone. If it doesn't, that message is
// withdrawn, and the call fails with it once the others have been amended.
pub fn Joins.amend(edit self, mailbox: M.Mailbox, key: M.MatchKey, change: fn(edit M)) -> Size
    fails Misfiled<M> {
  spec before = (old self).messages_in(mailbox)

  claim @has_reactions_of(old self)

  // Whatever the change does, no other message is changed, lost or reordered.
  claim identical(without_key(@messages_in(mailbox), key), without_key(before, key))
  claim every other: M.Mailbox {
    other == mailbox or identical(@messages_in(other), (old self).messages_in(other))
  }

  claim if succeeds { result == with_key(before, key).size }
  claim with_key(before, key).size > 0 or (succeeds and identical(self, old self))

  // Each message keeps its place in its mailbox and its serial, and each key keeps its turns.
  claim if succeeds {
    keeps_places(before, key, @messages_in(mailbox))
      and @store.has_serials_of(old @store)
      and identical(@lines, old @lines)
  }

  // It only fails with messages that no longer belong, and it hands back as many as have left.
  claim if fails problem {
    problem.messages.size > 0
      and problem.messages.size + @messages_in(mailbox).size == before.size
      and every message in problem.messages {
        message.mailbox() != mailbox or message.match_key() != key
      }
  }

  oldest = @store.oldest_serial(mailbox, key)
  messages = @store.amend(mailbox, key, change)
  proof { (old self).amendment(mailbox, key, messages, @store) }
  if messages.is_empty() { return @store.count_with_key(mailbox, key) }

  next = @store.oldest_serial(mailbox, key)
  if next != oldest {
    proof turn_is_free(@reactions, old @store, @lines, @store, mailbox, key)
    @lines.update(mailbox, key, next)
    proof stays_in_step(@reactions, old @store, old @lines, @store, @lines, mailbox, key)
  }

  fail Misfiled { messages }
}

pub fn Joins.waiting_count(self, mailbox: M.Mailbox) -> Size {
  claim result == @messages_in(mailbox).size

  @store.count(mailbox)
}

// Returns copies of the messages that are waiting in a mailbox, oldest first.
pub fn Joins.waiting<Label: Copy + Owned, M: Message + Copy>(self, mailbox: M.Mailbox) -> List<M> {
  claim identical(result, @messages_in(mailbox))

  @store.list(mailbox)
}

pub fn Joins.waiting_count_with_key(self, mailbox: M.Mailbox, key: M.MatchKey) -> Size {
  claim result == with_key(@messages_in(mailbox), key).size

  @store.count_with_key(mailbox, key)
}

// Returns copies of one key's messages in a mailbox, oldest first.
pub fn Joins.waiting_with_key<Label: Copy + Owned, M: Message + Copy>(
  self,
  mailbox: M.Mailbox,
  key: M.MatchKey,
) -> List<M> {
  claim identical(result, with_key(@messages_in(mailbox), key))

  @store.list_with_key(mailbox, key)
}

// Ends the mailboxes, and returns the messages that no firing consumed, even if they can't be
// copied. They're grouped by mailbox, and each mailbox's oldest comes first.
pub fn Joins.into_waiting(take self) -> List<M> {
  // Each mailbox's messages all come back, once each and in order, and there are no others.
  claim every mailbox: M.Mailbox {
    identical(addressed_to(result, mailbox), (old self).messages_in(mailbox))
  }

  claim are_grouped(result)

  (take @store).into_list()
}
