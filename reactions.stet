// The reactions that a user declared, checked once and indexed by mailbox.

// Fires when a message is waiting in each of its mailboxes. Two reactions may share a label.
pub data Reaction<Label: Owned, Mailbox: Owned> { label: Label, mailboxes: List<Mailbox> }

// Each case holds the position of the reaction in the list that was given, counting from 0.
pub type BadReaction =
  // It would always be able to fire, so no call could ever return.
  | names_no_mailbox(Int)
  // It could mean one message from that mailbox or two.
  | repeats_a_mailbox(Int)

BadReaction is Shown {
  fn text(self) -> Text {
    match self {
      :names_no_mailbox(at) => "the reaction at index {at} names no mailbox"
      :repeats_a_mailbox(at) => "the reaction at index {at} names the same mailbox twice"
    }
  }
}

pub type ReactionTable<Label: Owned, Mailbox: Key + Copy + Owned> {
  pub readonly declared: List<Reaction<Label, Mailbox>>,
  positions: Map<Mailbox, List<Int>>,
}

// Fails on the first reaction that names no mailbox, or names one twice.
pub fn ReactionTable.new(
  take declared: List<Reaction<Label, Mailbox>>,
) -> ReactionTable<Label, Mailbox> fails BadReaction {
  var positions = Map<Mailbox, List<Int>>()
  for at, reaction in declared {
    if reaction.mailboxes.is_empty() { fail :names_no_mailbox(at) }
    if has_repeat(reaction.mailboxes) { fail :repeats_a_mailbox(at) }
    for mailbox in reaction.mailboxes { positions.get_or_insert(mailbox, []).push(at) }
  }

  ReactionTable { declared, positions }
}

// Returns the positions in `declared` of the reactions that name a mailbox, in order.
pub fn ReactionTable.naming(self, mailbox: Mailbox) -> [Int] {
  if @positions.get(mailbox) is some(positions) { positions } else { [] }
}

fn has_repeat<Mailbox: Key + Copy + Owned>(mailboxes: [Mailbox]) -> Bool {
  var seen = Set<Mailbox>()
  for mailbox in mailboxes {
    if not seen.add(mailbox) { return true }
  }

  false
}
