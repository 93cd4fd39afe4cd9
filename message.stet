// What a message is, and the terms in which every layer's claims speak of a list of them. It
// imports nothing, so the store and the queues needn't import joins.stet, which gives these to
// users.

// joins.stet describes this for users.
pub trait Message: Owned {
  type Mailbox: Key + Copy + Owned
  type MatchKey: Key + Copy + Owned = ()
  mailbox(self) -> Self.Mailbox uses nothing

  // Programs with keys need this member, so even one with none can't use its name for another
  // method.
  match_key(self) -> Self.MatchKey? uses nothing { none }
}

// The rest of this file is never compiled.

// Whether `taken` is the oldest of `before` with the wanted key, and `after` is all the others in
// order. If no key is wanted, it's the oldest of all.
pub spec fn takes_oldest<M: Message>(
  before: [M],
  wanted: M.MatchKey?,
  taken: M,
  after: [M],
) -> Bool {
  before.find_where(message => wanted is none or message.match_key() == wanted) is some(at)
    and identical(taken, before[at])
    and identical(after, before.without(at))
}

// Whether `after` is what an amendment of a key may leave of a mailbox that had `before`.
pub spec fn is_amended<M: Message>(
  before: [M],
  mailbox: M.Mailbox,
  key: M.MatchKey,
  misfiled: [M],
  after: [M],
) -> Bool {
  identical(without_key(after, key), without_key(before, key))
    and after.size + misfiled.size == before.size
    and (every message in misfiled { message.mailbox() != mailbox or message.match_key() != key })
    and (misfiled.size > 0 or keeps_places(before, key, after))
    and if every message in before { message.mailbox() == mailbox } {
      every message in after { message.mailbox() == mailbox }
    }
}

// Whether a key's messages stand just where they did, and every other message is as it was.
pub spec fn keeps_places<M: Message>(before: [M], key: M.MatchKey, after: [M]) -> Bool {
  after.size == before.size and every at in 0..before.size {
    if before[at].match_key() == key {
      after[at].match_key() == key
    } else {
      identical(after[at], before[at])
    }
  }
}

// The messages of a list that belong in a mailbox, in the same order.
pub spec fn addressed_to<M: Message>(messages: [M], mailbox: M.Mailbox) -> [M] {
  messages.filter(message => message.mailbox() == mailbox)
}

// The messages of a list that have a key, in the same order.
pub spec fn with_key<M: Message>(messages: [M], key: M.MatchKey) -> [M] {
  messages.filter(message => message.match_key() == key)
}

// The rest of them.
pub spec fn without_key<M: Message>(messages: [M], key: M.MatchKey) -> [M] {
  messages.filter(message => message.match_key() != key)
}

// Whether each mailbox's messages are all next to each other.
pub spec fn are_grouped<M: Message>(messages: [M]) -> Bool {
  every last in 0..messages.size {
    every first in 0..last {
      if messages[first].mailbox() == messages[last].mailbox() {
        every between in first..last { messages[between].mailbox() == messages[last].mailbox() }
      }
    }
  }
}
