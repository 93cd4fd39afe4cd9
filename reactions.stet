// The reactions that a user declared, checked once and indexed by mailbox.

// Fires when a message is waiting in each of its mailboxes. Two reactions may share a label.
pub data Reaction<Label: Owned, Mailbox: Owned> { label: Label, mailboxes: List<Mailbox> }

// Each case holds the position of the reaction in the list that was given, counting from 0.
pub type BadReaction =
  // It would always be able to fire, so no call could ever return.
  | names_no_mailbox(Int)
  // It could mean one message from that mailbox or two.
  | repeats_a_mailbox(Int)

BadReaction is Shown {
  fn text(self) -> Text {
    match self {
      :names_no_mailbox(at) => "the reaction at index {at} names no mailbox"
      :repeats_a_mailbox(at) => "the reaction at index {at} names the same mailbox twice"
    }
  }
}

// The list is private so that a send can only read a reaction through `reaction_at`, which a claim
// in proved.stet limits. Another method that read the list would get around that claim.
pub type ReactionTable<Label: Owned, Mailbox: Key + Copy + Owned> {
  reactions: List<Reaction<Label, Mailbox>>,
  positions: Map<Mailbox, List<Int>>,
}
  claim every reaction in @reactions { is_well_formed(reaction.mailboxes) }
  claim every mailbox: Mailbox {
    lists_those_naming(positions_of(@positions, mailbox), @reactions, mailbox)
  }

// Fails on the first reaction that names no mailbox, or names one twice.
pub fn ReactionTable.new(
  take declared: List<Reaction<Label, Mailbox>>,
) -> ReactionTable<Label, Mailbox> fails BadReaction {
  claim succeeds == every reaction in old declared { is_well_formed(reaction.mailboxes) }
  claim if succeeds { identical(result.declared(), old declared) }
  claim if fails problem { is_first_problem(problem, old declared) }

  var positions = Map<Mailbox, List<Int>>()
  for at, reaction in declared {
    invariant every mailbox: Mailbox {
      lists_those_naming(positions_of(positions, mailbox), declared[..at], mailbox)
    }

    if reaction.mailboxes.is_empty() { fail :names_no_mailbox(at) }
    if has_repeat(reaction.mailboxes) { fail :repeats_a_mailbox(at) }
    add_position(edit positions, reaction.mailboxes, at)
  }

  ReactionTable { reactions: declared, positions }
}

// Returns the positions in `declared` of the reactions that name a mailbox, in order.
pub fn ReactionTable.naming(self, mailbox: Mailbox) -> [Int] {
  claim lists_those_naming(result, @declared(), mailbox)

  if @positions.get(mailbox) is some(positions) { positions } else { [] }
}

pub fn ReactionTable.reaction_at(self, at: Int) -> read Reaction<Label, Mailbox> {
  proved require 0 <= at < @declared().size
  claim identical(result, @declared()[at])

  @reactions[at]
}

fn add_position<Mailbox: Key + Copy + Owned>(
  edit positions: Map<Mailbox, List<Int>>,
  mailboxes: [Mailbox],
  at: Int,
) {
  proved require are_distinct(mailboxes)
  claim every mailbox: Mailbox {
    positions_of(positions, mailbox)
      == positions_of(old positions, mailbox) + if mailboxes.has(mailbox) { [at] } else { [] }
  }

  for done, named in mailboxes {
    invariant every mailbox: Mailbox {
      positions_of(positions, mailbox)
        == positions_of(old positions, mailbox)
          + if mailboxes[..done].has(mailbox) { [at] } else { [] }
    }

    positions.get_or_insert(named, []).push(at)
  }
}

fn has_repeat<Mailbox: Key + Copy + Owned>(mailboxes: [Mailbox]) -> Bool {
  claim result == not are_distinct(mailboxes)

  var seen = Set<Mailbox>()
  for done, mailbox in mailboxes {
    invariant every other: Mailbox { seen.has(other) == mailboxes[..done].has(other) }

    if not seen.add(mailbox) { return true }
  }

  false
}

// The claims above are written in terms of these definitions, which are never compiled.

pub spec fn ReactionTable.declared(self) -> [Reaction<Label, Mailbox>] { @reactions }

pub spec fn is_well_formed<Mailbox: Key>(mailboxes: [Mailbox]) -> Bool {
  mailboxes.size > 0 and are_distinct(mailboxes)
}

// Whether a problem points at the earliest bad reaction, and says what's really wrong with it.
pub spec fn is_first_problem<Label: Owned, Mailbox: Key + Owned>(
  problem: BadReaction,
  declared: [Reaction<Label, Mailbox>],
) -> Bool {
  first_bad = declared.find_where(reaction => not is_well_formed(reaction.mailboxes))
  match problem {
    :names_no_mailbox(at) => first_bad == at and declared[at].mailboxes.size == 0
    :repeats_a_mailbox(at) => first_bad == at and not are_distinct(declared[at].mailboxes)
  }
}

pub spec fn are_distinct<Mailbox: Key>(mailboxes: [Mailbox]) -> Bool {
  every i in 0..mailboxes.size {
    every j in 0..i { mailboxes[i] != mailboxes[j] }
  }
}

// Whether `positions` has every reaction that names the mailbox and no other, earliest first.
spec fn lists_those_naming<Label: Owned, Mailbox: Key + Owned>(
  positions: [Int],
  declared: [Reaction<Label, Mailbox>],
  mailbox: Mailbox,
) -> Bool {
  (every at in positions {
    0 <= at < declared.size and declared[at].mailboxes.has(mailbox)
  })
    and (every at, reaction in declared {
      if reaction.mailboxes.has(mailbox) { positions.has(at) }
    })
    and every i in 0..positions.size {
      every j in 0..i { positions[j] < positions[i] }
    }
}

spec fn positions_of<Mailbox: Key + Owned>(
  positions: Map<Mailbox, List<Int>>,
  mailbox: Mailbox,
) -> [Int] {
  if positions.get(mailbox) is some(found) { found } else { [] }
}
