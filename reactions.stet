// The reactions that a user declared, checked once and indexed by mailbox.
//
// A function with a `proved require` is `internal`, and never `pub`, even in this private module.
// Otherwise every release that reached it would have to prove the package's claims again.

// Fires when a message is waiting in each of its mailboxes. Two reactions may share a label.
//
// Give it no new field, since a user's pattern that lists them all would stop compiling.
pub data Reaction<Label: Owned, Mailbox: Owned> { label: Label, mailboxes: List<Mailbox> }

// A reaction whose messages from its matched mailboxes must all have the same key.
pub data KeyedReaction<Label: Owned, Mailbox: Owned> {
  label: Label,
  mailboxes: List<Marked<Mailbox>>,
}

// A mailbox is marked as it's named, so a reaction can't mark one that it doesn't name.
pub type Marked<Mailbox: Owned> = matched(Mailbox) | unmatched(Mailbox)

pub fn Marked.mailbox<Mailbox: Copy + Owned>(self) -> Mailbox {
  match self {
    :matched(mailbox) | :unmatched(mailbox) => mailbox
  }
}

// Each case holds the position of the reaction in the list that was given, counting from 0.
//
// Give it no new case, since a user's `match` that lists them all would stop compiling.
pub type BadReaction =
  // It would always be able to fire, so no call could ever return.
  | names_no_mailbox(Int)
  // It could mean one message from that mailbox or two.
  | repeats_a_mailbox(Int)

BadReaction is Shown {
  fn text(self) -> Text {
    match self {
      :names_no_mailbox(at) => "the reaction at index {at} names no mailbox"
      :repeats_a_mailbox(at) => "the reaction at index {at} names the same mailbox twice"
    }
  }
}

// The lists are private so that a send can only read a reaction through `reaction_at` and
// `matched_at`, which claims in proved.stet limit. Another method that read them would get around
// those claims.
pub type ReactionTable<Label: Owned, Mailbox: Key + Copy + Owned> {
  reactions: List<Reaction<Label, Mailbox>>,
  positions: Map<Mailbox, List<Int>>,
  matched: List<Set<Mailbox>>,
}
  claim every reaction in @reactions { is_well_formed(reaction.mailboxes) }
  claim every mailbox: Mailbox {
    lists_those_naming(positions_of(@positions, mailbox), @reactions, mailbox)
  }

  claim @matched.size == @reactions.size and every at, reaction in @reactions {
    every mailbox in @matched[at] { reaction.mailboxes.has(mailbox) }
  }

// Fails on the first reaction that names no mailbox, or names one twice.
pub fn ReactionTable.new(
  take declared: List<Reaction<Label, Mailbox>>,
) -> ReactionTable<Label, Mailbox> fails BadReaction {
  claim succeeds == every reaction in old declared { is_well_formed(reaction.mailboxes) }
  claim if succeeds { identical(result.declared(), old declared) }
  claim if fails problem { is_first_problem(problem, old declared) }
  claim if succeeds {
    every at in 0..(old declared).size { result.matched_in(at).size == 0 }
  }

  var positions = Map<Mailbox, List<Int>>()
  for at, reaction in declared {
    invariant every mailbox: Mailbox {
      lists_those_naming(positions_of(positions, mailbox), declared[..at], mailbox)
    }

    if reaction.mailboxes.is_empty() { fail :names_no_mailbox(at) }
    if has_repeat(reaction.mailboxes) { fail :repeats_a_mailbox(at) }
    add_position(edit positions, reaction.mailboxes, at)
  }

  matched = List.filled(declared.size, Set<Mailbox>())
  ReactionTable { reactions: declared, positions, matched }
}

// Fails as `new` would, whichever way the mailboxes are marked.
pub fn ReactionTable.with_keys<Label: Copy + Owned, Mailbox: Key + Copy + Owned>(
  declared: [KeyedReaction<Label, Mailbox>],
) -> ReactionTable<Label, Mailbox> fails BadReaction {
  claim succeeds == every reaction in declared { is_well_formed(unmarked(reaction).mailboxes) }
  claim if fails problem {
    is_first_problem(problem, declared.map(reaction => unmarked(reaction)))
  }

  claim if succeeds {
    identical(result.declared(), declared.map(reaction => unmarked(reaction)))
  }

  claim if succeeds {
    every at, reaction in declared { are_marked(result.matched_in(at), reaction) }
  }

  var table = ReactionTable<Label, Mailbox>.new(declared.map(without_marks))
  table.matched = declared.map(matched_by)
  table
}

fn without_marks<Label: Copy + Owned, Mailbox: Copy + Owned>(
  reaction: KeyedReaction<Label, Mailbox>,
) -> Reaction<Label, Mailbox> {
  claim identical(result, unmarked(reaction))

  Reaction { label: reaction.label, mailboxes: reaction.mailboxes.map(marked => marked.mailbox()) }
}

fn matched_by<Label: Owned, Mailbox: Key + Copy + Owned>(
  reaction: KeyedReaction<Label, Mailbox>,
) -> Set<Mailbox> {
  claim are_marked(result, reaction)
  claim every mailbox in result { unmarked(reaction).mailboxes.has(mailbox) }

  var matched = Set<Mailbox>()
  for done, marked in reaction.mailboxes {
    invariant every mailbox: Mailbox {
      matched.has(mailbox) == reaction.mailboxes[..done].has(:matched(mailbox))
    }

    if marked is :matched(mailbox) { matched.add(mailbox) }
  }

  matched
}

pub fn ReactionTable.count(self) -> Size { @reactions.size }

// Returns the positions in `declared` of the reactions that name a mailbox, in order.
pub fn ReactionTable.naming(self, mailbox: Mailbox) -> [Int] {
  claim lists_those_naming(result, @declared(), mailbox)

  if @positions.get(mailbox) is some(positions) { positions } else { [] }
}

internal fn ReactionTable.reaction_at(self, at: Int) -> read Reaction<Label, Mailbox> {
  proved require 0 <= at < @declared().size
  claim identical(result, @declared()[at])

  @reactions.get(at) else panic("a position comes from `naming`")
}

// Returns the mailboxes that a reaction marks as matched, in the order that it names them.
internal fn ReactionTable.matched_at(self, at: Int) -> read Set<Mailbox> {
  proved require 0 <= at < @declared().size
  claim identical(result, @matched_in(at))

  @matched.get(at) else panic("a position comes from `naming`")
}

fn add_position<Mailbox: Key + Copy + Owned>(
  edit positions: Map<Mailbox, List<Int>>,
  mailboxes: [Mailbox],
  at: Int,
) {
  proved require are_distinct(mailboxes)
  claim every mailbox: Mailbox {
    positions_of(positions, mailbox)
      == positions_of(old positions, mailbox) + if mailboxes.has(mailbox) { [at] } else { [] }
  }

  for done, named in mailboxes {
    invariant every mailbox: Mailbox {
      positions_of(positions, mailbox)
        == positions_of(old positions, mailbox)
          + if mailboxes[..done].has(mailbox) { [at] } else { [] }
    }

    positions.get_or_insert(named, []).push(at)
  }
}

fn has_repeat<Mailbox: Key + Copy + Owned>(mailboxes: [Mailbox]) -> Bool {
  claim result == not are_distinct(mailboxes)

  var seen = Set<Mailbox>()
  for done, mailbox in mailboxes {
    invariant every other: Mailbox { seen.has(other) == mailboxes[..done].has(other) }

    if not seen.add(mailbox) { return true }
  }

  false
}

// The claims above are written in terms of these definitions, which are never compiled.

pub spec fn ReactionTable.declared(self) -> [Reaction<Label, Mailbox>] { @reactions }

pub spec fn ReactionTable.matched_in(self, at: Int) -> Set<Mailbox> {
  require 0 <= at < @declared().size

  @matched[at]
}

pub spec fn unmarked<Label: Owned, Mailbox: Copy + Owned>(
  reaction: KeyedReaction<Label, Mailbox>,
) -> Reaction<Label, Mailbox> {
  Reaction {
    label: reaction.label,
    mailboxes: reaction.mailboxes.map(marked => match marked {
      :matched(mailbox) => mailbox
      :unmatched(mailbox) => mailbox
    }),
  }
}

// Whether these are just the mailboxes that a reaction marks as matched.
pub spec fn are_marked<Label: Owned, Mailbox: Key + Owned>(
  matched: Set<Mailbox>,
  reaction: KeyedReaction<Label, Mailbox>,
) -> Bool {
  every mailbox: Mailbox {
    matched.has(mailbox) == reaction.mailboxes.has(:matched(mailbox))
  }
}

pub spec fn is_well_formed<Mailbox: Key>(mailboxes: [Mailbox]) -> Bool {
  mailboxes.size > 0 and are_distinct(mailboxes)
}

// Whether a problem points at the earliest bad reaction, and says what's really wrong with it.
pub spec fn is_first_problem<Label: Owned, Mailbox: Key + Owned>(
  problem: BadReaction,
  declared: [Reaction<Label, Mailbox>],
) -> Bool {
  first_bad = declared.find_where(reaction => not is_well_formed(reaction.mailboxes))
  match problem {
    :names_no_mailbox(at) => first_bad == at and declared[at].mailboxes.size == 0
    :repeats_a_mailbox(at) => first_bad == at and not are_distinct(declared[at].mailboxes)
  }
}

pub spec fn are_distinct<Mailbox: Key>(mailboxes: [Mailbox]) -> Bool {
  every i in 0..mailboxes.size {
    every j in 0..i { mailboxes[i] != mailboxes[j] }
  }
}

// Whether `positions` has every reaction that names the mailbox and no other, earliest first.
spec fn lists_those_naming<Label: Owned, Mailbox: Key + Owned>(
  positions: [Int],
  declared: [Reaction<Label, Mailbox>],
  mailbox: Mailbox,
) -> Bool {
  (every at in positions {
    0 <= at < declared.size and declared[at].mailboxes.has(mailbox)
  })
    and (every at, reaction in declared {
      if reaction.mailboxes.has(mailbox) { positions.has(at) }
    })
    and every i in 0..positions.size {
      every j in 0..i { positions[j] < positions[i] }
    }
}

spec fn positions_of<Mailbox: Key + Owned>(
  positions: Map<Mailbox, List<Int>>,
  mailbox: Mailbox,
) -> [Int] {
  if positions.get(mailbox) is some(found) { found } else { [] }
}
