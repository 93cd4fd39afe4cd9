// Laws about the harm that must never happen, which don't mention the tie rule. The first are about
// a whole run, and the last three about single calls.
//
// This file has no "pub module" line, so the package's users can't import it.
import ./joins {
  BadReaction, Joins, KeyedReaction, Message, Misfiled, Reaction, addressed_to, takes_oldest,
  with_key, without_key,
}
import ./reactions { ReactionTable, are_distinct, is_well_formed, unmarked }
import ./serials { too_many_messages }

// Makes a Joins, sends it any messages and ends it. Returns what the firings consumed, followed by
// what was left. The messages needn't be of a type that can be copied.
pub fn run_to_the_end<Label: Copy + Owned, M: Message>(
  take declared: List<Reaction<Label, M.Mailbox>>,
  take sent: List<M>,
) -> List<M> fails BadReaction {
  // The other claims are about calls that return, so a send that gave up would keep them all.
  claim never panics except [too_many_messages]
  claim terminates
  claim succeeds == every reaction in old declared { is_well_formed(reaction.mailboxes) }

  // Every message comes back exactly once, and none ahead of an older one from its mailbox.
  claim if succeeds {
    every mailbox: M.Mailbox {
      identical(addressed_to(result, mailbox), addressed_to(old sent, mailbox))
    }
  }

  var joins = Joins<Label, M>.new(declared)
  var returned = send_all(edit joins, sent)
  returned.append(joins.into_waiting())
  returned
}

pub data Keyless<M: Message> { message: M }

Keyless<M> is Message {
  fn mailbox(self) -> M.Mailbox { @message.mailbox() }
}

// Messages of a type that has no keys are never numbered, so there can't be too many.
pub fn run_without_keys<Label: Copy + Owned, M: Message>(
  take declared: List<Reaction<Label, M.Mailbox>>,
  take sent: List<Keyless<M>>,
) -> List<Keyless<M>> fails BadReaction {
  claim never panics

  run_to_the_end(declared, sent)
}

// Sends any messages, and returns all that the firings consumed.
pub fn send_all<Label: Copy + Owned, M: Message>(
  edit joins: Joins<Label, M>,
  take sent: List<M>,
) -> List<M> {
  proved require matches_nothing(joins)

  // No message is lost, made up, used twice or overtaken. For each mailbox, what was consumed and
  // then what's still waiting is exactly what was put in, in the same order.
  claim every mailbox: M.Mailbox {
    identical(
      addressed_to(result, mailbox) + joins.messages_in(mailbox),
      (old joins).messages_in(mailbox) + addressed_to(old sent, mailbox),
    )
  }

  var consumed = List<M>()
  for done, message in take sent {
    invariant joins.has_reactions_of(old joins)
    invariant every mailbox: M.Mailbox {
      identical(
        addressed_to(consumed, mailbox) + joins.messages_in(mailbox),
        (old joins).messages_in(mailbox) + addressed_to((old sent)[..done], mailbox),
      )
    }

    consumed.append(send_one(edit joins, message))
  }

  consumed
}

fn send_one<Label: Copy + Owned, M: Message>(
  edit joins: Joins<Label, M>,
  take message: M,
) -> List<M> {
  proved require matches_nothing(joins)
  claim joins.has_reactions_of(old joins)
  claim every mailbox: M.Mailbox {
    identical(
      addressed_to(result, mailbox) + joins.messages_in(mailbox),
      (old joins).messages_in(mailbox) + addressed_to([old message], mailbox),
    )
  }

  spec start = joins
  spec sent = message
  firing = joins.send(message) else return []
  spec named = start.declared()[start.winner(sent) else 0].mailboxes
  prove every mailbox: M.Mailbox {
    identical(
      addressed_to(firing.messages, mailbox) + joins.messages_in(mailbox),
      start.messages_with(sent, mailbox),
    )
  } by {
    one_from_each(firing.messages, named, mailbox)
  }

  firing.messages
}

spec fn matches_nothing<Label: Copy + Owned, M: Message>(joins: Joins<Label, M>) -> Bool {
  every at in 0..joins.declared().size { joins.matched_in(at).size == 0 }
}

proof fn one_from_each<M: Message>(messages: [M], named: [M.Mailbox], mailbox: M.Mailbox) {
  require are_distinct(named), messages.size == named.size
  require every i in 0..named.size { messages[i].mailbox() == named[i] }
  claim named.has(mailbox) or addressed_to(messages, mailbox).size == 0
  claim every i in 0..named.size {
    if named[i] == mailbox { identical(addressed_to(messages, mailbox), [messages[i]]) }
  }

  if named.size > 0 {
    one_from_each(messages[..named.size - 1], named[..named.size - 1], mailbox)
  }
}

pub type Step<M: Message> = send(M) | withdraw(M.MatchKey)

// The same with keys: any marks, and any sends and withdrawals. Returns what came back from those,
// followed by what was left.
pub fn run_with_keys<Label: Copy + Owned, M: Message>(
  declared: [KeyedReaction<Label, M.Mailbox>],
  take steps: List<Step<M>>,
) -> List<M> fails BadReaction {
  claim never panics except [too_many_messages]
  claim terminates
  claim succeeds == every reaction in declared { is_well_formed(unmarked(reaction).mailboxes) }

  // Every message comes back exactly once, and none ahead of an older one with its mailbox and key.
  claim if succeeds {
    every mailbox: M.Mailbox {
      every key: M.MatchKey? {
        identical(of_kind(result, mailbox, key), of_kind(sent_by(old steps), mailbox, key))
      }
    }
  }

  var joins = Joins<Label, M>.with_keys(declared), returned = List<M>()
  for done, step in take steps {
    invariant every mailbox: M.Mailbox {
      every key: M.MatchKey? {
        identical(
          of_kind(returned, mailbox, key) + keyed(joins.messages_in(mailbox), key),
          of_kind(sent_by((old steps)[..done]), mailbox, key),
        )
      }
    }

    returned.append(match take step {
      :send(message) => send_keyed(edit joins, message)
      :withdraw(key) => withdraw_key(edit joins, key)
    })
  }

  returned.append(joins.into_waiting())
  returned
}

fn send_keyed<Label: Copy + Owned, M: Message>(
  edit joins: Joins<Label, M>,
  take message: M,
) -> List<M> {
  claim every mailbox: M.Mailbox {
    every key: M.MatchKey? {
      identical(
        of_kind(result, mailbox, key) + keyed(joins.messages_in(mailbox), key),
        keyed((old joins).messages_in(mailbox), key) + of_kind([old message], mailbox, key),
      )
    }
  }

  spec start = joins
  spec sent = message
  firing = joins.send(message) else return []
  spec at = start.winner(sent) else 0
  spec named = start.declared()[at].mailboxes
  prove every mailbox: M.Mailbox {
    every key: M.MatchKey? {
      identical(
        of_kind(firing.messages, mailbox, key) + keyed(joins.messages_in(mailbox), key),
        keyed(start.messages_with(sent, mailbox), key),
      )
    }
  } by {
    one_from_each(firing.messages, named, mailbox)
    if named.find(mailbox) is some(i) and start.matched_in(at).has(mailbox) {
      overtakes_no_peer(
        start.messages_with(sent, mailbox),
        firing.messages[i],
        joins.messages_in(mailbox),
        key,
      )
    }
  }

  firing.messages
}

proof fn overtakes_no_peer<M: Message>(before: [M], taken: M, after: [M], key: M.MatchKey?) {
  require takes_oldest(before, taken.match_key(), taken, after)
  claim identical(keyed([taken], key) + keyed(after, key), keyed(before, key))
}

fn withdraw_key<Label: Copy + Owned, M: Message>(
  edit joins: Joins<Label, M>,
  gone: M.MatchKey,
) -> List<M> {
  claim every mailbox: M.Mailbox {
    every key: M.MatchKey? {
      identical(
        of_kind(result, mailbox, key) + keyed(joins.messages_in(mailbox), key),
        keyed((old joins).messages_in(mailbox), key),
      )
    }
  } by {
    splits_by_key((old joins).messages_in(mailbox), gone, key)
  }

  joins.withdraw(gone)
}

proof fn splits_by_key<M: Message>(messages: [M], gone: M.MatchKey, key: M.MatchKey?) {
  claim identical(
    keyed(with_key(messages, gone), key),
    if key == gone { keyed(messages, key) } else { [] },
  )
  claim identical(
    keyed(without_key(messages, gone), key),
    if key == gone { [] } else { keyed(messages, key) },
  )

  if messages.size > 0 { splits_by_key(messages[..messages.size - 1], gone, key) }
}

spec fn sent_by<M: Message>(steps: [Step<M>]) -> [M] {
  steps.flat_map(step => if step is :send(message) { [message] } else { [] })
}

// The messages with this key, or those that have none.
spec fn keyed<M: Message>(messages: [M], key: M.MatchKey?) -> [M] {
  messages.filter(message => message.match_key() == key)
}

spec fn of_kind<M: Message>(messages: [M], mailbox: M.Mailbox, key: M.MatchKey?) -> [M] {
  keyed(addressed_to(messages, mailbox), key)
}

// The remaining laws are about single calls: looking, amending, and what a send examines.

// Looks into a mailbox in each of the ways that a user can.
pub fn look_into<Label: Copy + Owned, M: Message + Copy>(
  joins: Joins<Label, M>,
  mailbox: M.Mailbox,
  key: M.MatchKey,
) -> (Size, List<M>, Size, List<M>) {
  // What the calls claim for themselves would still hold if they gave up on a long queue.
  claim never panics
  claim terminates

  (
    joins.waiting_count(mailbox),
    joins.waiting(mailbox),
    joins.waiting_count_with_key(mailbox, key),
    joins.waiting_with_key(mailbox, key),
  )
}

// Stands for any change that returns, even one that gives a message another mailbox or key.
pub trait Changeable { change(edit self) uses nothing }

pub fn amend_anyhow<Label: Copy + Owned, M: Message + Changeable>(
  edit joins: Joins<Label, M>,
  mailbox: M.Mailbox,
  key: M.MatchKey,
) -> Size fails Misfiled<M> {
  claim never panics
  claim terminates

  joins.amend(mailbox, key, (edit message) => message.change())
}

// A claim about calls can't see into an unknown `mailbox` method, so the next one needs a real
// type.
pub data Letter { to: Int, key: Int? }

Letter is Message {
  fn mailbox(self) -> Int { @to }
  fn match_key(self) -> Int? { @key }
}

pub fn send_letter(edit joins: Joins<Int, Letter>, letter: Letter) {
  // A send never reads a reaction that doesn't name its mailbox, even to skip it.
  claim before ReactionTable<Int, Int>.reaction_at(_, at) {
    (old joins).declared()[at].mailboxes.has(letter.to)
  }

  claim before ReactionTable<Int, Int>.matched_at(_, at) {
    (old joins).declared()[at].mailboxes.has(letter.to)
  }

  _ = joins.send(letter)
}
