// The messages that are waiting, by mailbox. Nothing here knows about reactions.

import ./joins { Message, addressed_to, are_grouped }

pub type Store<M: Message> { queues: Map<M.Mailbox, Deque<M>> }
  // Every message is in its own mailbox.
  claim every mailbox: M.Mailbox {
    every message in queued(@queues, mailbox) { message.mailbox() == mailbox }
  }

pub fn Store.new() -> Store<M> {
  claim every mailbox: M.Mailbox { result.messages_in(mailbox).size == 0 }

  Store { queues: Map() }
}

// Returns whether the message is the only one in its mailbox.
pub fn Store.add(edit self, take message: M) -> Bool {
  spec sent = old message

  claim result == ((old self).messages_in(sent.mailbox()).size == 0)
  claim every mailbox: M.Mailbox {
    identical(@messages_in(mailbox), (old self).messages_with(sent, mailbox))
  }

  edit queue = @queues.get_or_insert(message.mailbox(), Deque())
  queue.push_back(message)
  queue.size == 1
}

pub fn Store.take_oldest(edit self, mailbox: M.Mailbox) -> M {
  proved require @messages_in(mailbox).size > 0
  claim identical([result] + @messages_in(mailbox), (old self).messages_in(mailbox))
  claim every other: M.Mailbox {
    other == mailbox or identical(@messages_in(other), (old self).messages_in(other))
  }

  @queues[mailbox].pop_front() else panic("a ready reaction's mailbox has a message")
}

pub fn Store.count(self, mailbox: M.Mailbox) -> Size {
  claim result == @messages_in(mailbox).size

  @queues.get(mailbox)?.size else 0
}

pub fn Store.list<M: Message + Copy>(self, mailbox: M.Mailbox) -> List<M> {
  claim identical(result, @messages_in(mailbox))

  queue = @queues.get(mailbox) else return []
  queue.map(message => message)
}

pub fn Store.into_list(take self) -> List<M> {
  claim every mailbox: M.Mailbox {
    identical(addressed_to(result, mailbox), (old self).messages_in(mailbox))
  }

  claim are_grouped(result)

  spec queues = @queues
  spec var done = 0
  var messages = List<M>()
  for _, queue in take @queues {
    invariant every each: M.Mailbox {
      identical(
        addressed_to(messages, each),
        if queues.position(each) is some(at) and at < done { queued(queues, each) } else { [] },
      )
    }

    messages.append(queue.into_list())
    spec done += 1
  }

  messages
}

// The claims above are written in terms of these definitions, which are never compiled.

// The messages that are waiting in a mailbox, oldest first.
pub spec fn Store.messages_in(self, mailbox: M.Mailbox) -> [M] { queued(@queues, mailbox) }

// The same, once another message has been added.
pub spec fn Store.messages_with(self, sent: M, mailbox: M.Mailbox) -> [M] {
  if sent.mailbox() == mailbox { @messages_in(mailbox) + [sent] } else { @messages_in(mailbox) }
}

spec fn queued<M: Message>(queues: Map<M.Mailbox, Deque<M>>, mailbox: M.Mailbox) -> [M] {
  if queues.get(mailbox) is some(queue) { queue.items() } else { [] }
}
