// Join patterns: typed mailboxes, with reactions that fire once a message is waiting in every
// mailbox that they name.
//
// Nothing here runs your code, waits or starts a task. A send returns the firing that it caused, if
// any, and you act on that.

pub module

import ./reactions { ReactionTable }

// A message says which mailbox it belongs in, so a sender can't put it in the wrong one. `Mailbox`
// is usually a variant with a case for each of the message's cases.
pub trait Message: Owned {
  type Mailbox: Key + Copy + Owned
  mailbox(self) -> Self.Mailbox uses nothing
}

pub type Reaction<Label: Owned, Mailbox: Owned> = reactions.Reaction<Label, Mailbox>
pub type BadReaction = reactions.BadReaction

// Has one message for each mailbox of the reaction that fired, in the order that it names them.
pub data Firing<Label: Owned, M: Owned> { label: Label, messages: List<M> }

pub type Joins<Label: Copy + Owned, M: Message> {
  reactions: ReactionTable<Label, M.Mailbox>,
  queues: Map<M.Mailbox, Deque<M>>,
}

// Starts with every mailbox empty. Where reactions compete, the earliest in this list wins.
pub fn Joins.new(take declared: List<Reaction<Label, M.Mailbox>>) -> Joins<Label, M>
    fails BadReaction {
  Joins { reactions: ReactionTable.new(declared), queues: Map() }
}

// Puts a message in its mailbox. If that lets a reaction fire, this takes the oldest message from
// each of the reaction's mailboxes and returns them. The caller then has the only copy.
pub fn Joins.send(edit self, take message: M) -> Firing<Label, M>? {
  mailbox = message.mailbox()
  edit queue = @queues.get_or_insert(mailbox, Deque())
  queue.push_back(message)

  // No reaction could fire before this call, so one can now only if this mailbox was empty. Firing
  // empties it again, which is why a send never fires two.
  if queue.size > 1 { return none }
  for at in @reactions.naming(mailbox) {
    reaction = @reactions.declared[at]
    if reaction.mailboxes.all(named => @waiting_count(named) > 0) {
      messages =
        reaction.mailboxes.map(named => @queues[named].pop_front() else panic("it has a message"))
      return Firing { label: reaction.label, messages }
    }
  }

  none
}

pub fn Joins.waiting_count(self, mailbox: M.Mailbox) -> Size { @queues.get(mailbox)?.size else 0 }

// Returns copies of the messages that are waiting in a mailbox, oldest first.
pub fn Joins.waiting<Label: Copy + Owned, M: Message + Copy>(self, mailbox: M.Mailbox) -> List<M> {
  queue = @queues.get(mailbox) else return []
  queue.map(message => message)
}

// Ends the mailboxes, and returns the messages that no firing consumed, even if they can't be
// copied. They're grouped by mailbox, and each mailbox's oldest comes first.
pub fn Joins.into_waiting(take self) -> List<M> {
  var messages = List<M>()
  for _, queue in take @queues { messages.append(queue.into_list()) }
  messages
}
