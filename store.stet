// The messages that are waiting, by mailbox. Nothing here knows about reactions.

import sorted { Entry }
import ./joins { Message, addressed_to, are_grouped, takes_oldest, with_key, without_key }
import ./queue { Queue }
import ./shrinking_map { ShrinkingMap }

pub type Store<M: Message> {
  queues: ShrinkingMap<M.Mailbox, Queue<M>>,
  // The mailboxes that each key has messages in.
  holders: ShrinkingMap<M.MatchKey, Set<M.Mailbox>>,
  next_serial: Int,
}
  // Every message is in its own mailbox.
  claim every mailbox: M.Mailbox {
    every message in queued(@queues, mailbox) { message.mailbox() == mailbox }
  }

  claim every mailbox: M.Mailbox {
    every entry in numbered(@queues, mailbox) { entry.key < @next_serial }
  }

pub fn Store.new() -> Store<M> {
  claim every mailbox: M.Mailbox { result.messages_in(mailbox).size == 0 }

  Store { queues: ShrinkingMap.new(), holders: ShrinkingMap.new(), next_serial: 0 }
}

// Returns whether the message is the only one in its mailbox, or the only one there with its key.
pub fn Store.add(edit self, take message: M) -> Bool {
  spec sent = old message
  spec others = (old self).messages_in(sent.mailbox())

  claim result
    == if sent.match_key() is some(key) {
      with_key(others, key).size == 0
    } else {
      others.size == 0
    }

  claim every mailbox: M.Mailbox {
    identical(@messages_in(mailbox), (old self).messages_with(sent, mailbox))
  }

  mailbox = message.mailbox()
  edit queue = @queues.entries.get_or_insert_by(mailbox, () => Queue.new())
  is_first = if message.match_key() is some(key) {
    @holders.entries.get_or_insert(key, Set()).add(mailbox)
  } else {
    queue.count() == 0
  }

  queue.push(message, edit @next_serial)
  is_first
}

// Takes a mailbox's oldest message with the wanted key, or if that's none, its oldest of all.
pub fn Store.take_oldest(edit self, mailbox: M.Mailbox, wanted: M.MatchKey?) -> M {
  proved require if wanted is some(key) {
    with_key(@messages_in(mailbox), key).size > 0
  } else {
    @messages_in(mailbox).size > 0
  }

  claim takes_oldest((old self).messages_in(mailbox), wanted, result, @messages_in(mailbox))
  claim every other: M.Mailbox {
    other == mailbox or identical(@messages_in(other), (old self).messages_in(other))
  }

  edit queue = @queues.entries[mailbox]
  message = if wanted is some(key) { queue.take_with_key(key).value } else { queue.take_oldest() }
  if message.match_key() is some(key) and queue.count_with_key(key) == 0 {
    remove_holder(edit @holders, key, mailbox)
  }

  message
}

fn remove_holder<K: Key + Copy + Owned, Mailbox: Key + Owned>(
  edit holders: ShrinkingMap<K, Set<Mailbox>>,
  key: K,
  mailbox: Mailbox,
) {
  edit mailboxes = holders.entries.get(key) else panic("a mailbox held the key")
  mailboxes.swap_remove(mailbox)
  if mailboxes.is_empty() { _ = holders.remove(key) }
}

// Returns all of a key's messages with their serials, in the order that they were added.
pub fn Store.withdraw(edit self, key: M.MatchKey) -> List<Entry<Int, M>> {
  claim every mailbox: M.Mailbox {
    identical(@messages_in(mailbox), without_key((old self).messages_in(mailbox), key))
  }

  var withdrawn = List<Entry<Int, M>>()
  mailboxes = @holders.remove(key) else return []
  for mailbox in mailboxes {
    edit queue = @queues.entries.get(mailbox) else panic("the mailbox holds the key")
    withdrawn.append(queue.withdraw(key))

    // A mailbox may be picked by its messages' key, and then it has to go when the key does.
    if queue.count() == 0 { _ = @queues.remove(mailbox) }
  }

  withdrawn.sort_by(entry => entry.key)
  withdrawn
}

pub fn Store.count(self, mailbox: M.Mailbox) -> Size {
  claim result == @messages_in(mailbox).size

  @queues.entries.get(mailbox)?.count() else 0
}

pub fn Store.list<M: Message + Copy>(self, mailbox: M.Mailbox) -> List<M> {
  claim identical(result, @messages_in(mailbox))

  @queues.entries.get(mailbox)?.list() else []
}

pub fn Store.count_with_key(self, mailbox: M.Mailbox, key: M.MatchKey) -> Size {
  claim result == with_key(@messages_in(mailbox), key).size

  @queues.entries.get(mailbox)?.count_with_key(key) else 0
}

// Returns the serial of a key's oldest message in a mailbox, or none if it has none there.
pub fn Store.oldest_serial(self, mailbox: M.Mailbox, key: M.MatchKey) -> Int? {
  (try @queues.entries.get(mailbox)).oldest_serial(key)
}

pub fn Store.list_with_key<M: Message + Copy>(
  self,
  mailbox: M.Mailbox,
  key: M.MatchKey,
) -> List<M> {
  claim identical(result, with_key(@messages_in(mailbox), key))

  @queues.entries.get(mailbox)?.list_with_key(key) else []
}

pub fn Store.into_list(take self) -> List<M> {
  claim every mailbox: M.Mailbox {
    identical(addressed_to(result, mailbox), (old self).messages_in(mailbox))
  }

  claim are_grouped(result)

  spec queues = @queues
  spec var done = 0
  var messages = List<M>()
  for _, queue in take @queues.entries {
    invariant every each: M.Mailbox {
      identical(
        addressed_to(messages, each),
        if queues.entries.position(each) is some(at) and at < done {
          queued(queues, each)
        } else {
          []
        },
      )
    }

    messages.append(queue.into_list())
    spec done += 1
  }

  messages
}

// The claims above are written in terms of these definitions, which are never compiled.

// The messages that are waiting in a mailbox, oldest first.
pub spec fn Store.messages_in(self, mailbox: M.Mailbox) -> [M] { queued(@queues, mailbox) }

// The same, once another message has been added.
pub spec fn Store.messages_with(self, sent: M, mailbox: M.Mailbox) -> [M] {
  if sent.mailbox() == mailbox { @messages_in(mailbox) + [sent] } else { @messages_in(mailbox) }
}

spec fn queued<M: Message>(queues: ShrinkingMap<M.Mailbox, Queue<M>>, mailbox: M.Mailbox) -> [M] {
  if queues.entries.get(mailbox) is some(queue) { queue.items() } else { [] }
}

spec fn numbered<M: Message>(
  queues: ShrinkingMap<M.Mailbox, Queue<M>>,
  mailbox: M.Mailbox,
) -> [Entry<Int, M>] {
  if queues.entries.get(mailbox) is some(queue) { queue.entries() } else { [] }
}
