// The definitions that the claims in joins.stet are written in. They're never compiled, and a
// user's own claims can use those that are `pub`.
part of joins

pub spec fn Joins.declared(self) -> [Reaction<Label, M.Mailbox>] { @reactions.declared() }

// The mailboxes that the reaction at a position marks as matched.
pub spec fn Joins.matched_in(self, at: Int) -> Set<M.Mailbox> {
  require 0 <= at < @declared().size

  @reactions.matched_in(at)
}

pub spec fn Joins.has_reactions_of(self, other: Joins<Label, M>) -> Bool {
  identical(@reactions, other.reactions)
}

// The messages that are waiting in a mailbox, oldest first.
pub spec fn Joins.messages_in(self, mailbox: M.Mailbox) -> [M] { @store.messages_in(mailbox) }

// The same, once a message has arrived and before anything fires.
pub spec fn Joins.messages_with(self, sent: M, mailbox: M.Mailbox) -> [M] {
  @store.messages_with(sent, mailbox)
}

// The position of the earliest reaction that can fire once a message has arrived.
pub spec fn Joins.winner(self, sent: M) -> Int? {
  range_list(0, @declared().size).find_where(at => @can_fire_with(sent, at))
}

pub spec fn Joins.can_fire_with(self, sent: M, at: Int) -> Bool {
  0 <= at < @declared().size
    and (every mailbox in @declared()[at].mailboxes { @messages_with(sent, mailbox).size > 0 })
    and (@matched_in(at).size == 0 or any key: M.MatchKey { @is_complete_with(sent, at, key) })
}

// Whether each of a reaction's matched mailboxes has a message with a key, once one has arrived.
pub spec fn Joins.is_complete_with(self, sent: M, at: Int, key: M.MatchKey) -> Bool {
  require 0 <= at < @declared().size

  every mailbox in @matched_in(at) { with_key(@messages_with(sent, mailbox), key).size > 0 }
}

// Whether a key is complete, and every other complete key needs a message that was sent after all
// of this one's. The store gives a later message a higher serial.
pub spec fn Joins.goes_first(self, sent: M, at: Int, key: M.MatchKey) -> Bool {
  require 0 <= at < @declared().size

  @is_complete_with(sent, at, key) and every other: M.MatchKey {
    if other != key and @is_complete_with(sent, at, other) { @goes_before(sent, at, key, other) }
  }
}

spec fn Joins.goes_before(self, sent: M, at: Int, key: M.MatchKey, other: M.MatchKey) -> Bool {
  require 0 <= at < @declared().size

  any late in @matched_in(at) {
    every mailbox in @matched_in(at) {
      @store.oldest_with(sent, mailbox, key) is some(ours)
        and @store.oldest_with(sent, late, other) is some(theirs)
        and ours < theirs
    }
  }
}

// message.stet defines the rest. Stet has no alias for a function, so these give them to users.

pub spec fn addressed_to<M: Message>(messages: [M], mailbox: M.Mailbox) -> [M] {
  message.addressed_to(messages, mailbox)
}

pub spec fn with_key<M: Message>(messages: [M], key: M.MatchKey) -> [M] {
  message.with_key(messages, key)
}

pub spec fn without_key<M: Message>(messages: [M], key: M.MatchKey) -> [M] {
  message.without_key(messages, key)
}

pub spec fn are_grouped<M: Message>(messages: [M]) -> Bool { message.are_grouped(messages) }

pub spec fn takes_oldest<M: Message>(
  before: [M],
  wanted: M.MatchKey?,
  taken: M,
  after: [M],
) -> Bool {
  message.takes_oldest(before, wanted, taken, after)
}

pub spec fn keeps_places<M: Message>(before: [M], key: M.MatchKey, after: [M]) -> Bool {
  message.keeps_places(before, key, after)
}

pub spec fn is_amended<M: Message>(
  before: [M],
  mailbox: M.Mailbox,
  key: M.MatchKey,
  misfiled: [M],
  after: [M],
) -> Bool {
  message.is_amended(before, mailbox, key, misfiled, after)
}
