// Measures what it costs when many reactions match the same mailboxes, for README.md's figures.
// Build it, and give it a number of depots. It queues 100,000 complete orders, and then ships them.
import joins { Joins, KeyedReaction, Message }

const orders = 100_000
const payments = -1
const parcels = -2

// A depot's number is the mailbox for its couriers.
data Letter { to: Int, order: Int? }

Letter is Message {
  fn mailbox(self) -> Int { @to }
  fn match_key(self) -> Int? { @order }
}

fn main() {
  [argument] = Env.args() else panic("give the number of depots")
  depots = argument.to_int() else panic("the number of depots isn't a whole number")
  var post = Joins<Int, Letter>.with_keys(List.filled_by(Size(depots), depot => KeyedReaction {
    label: depot,
    mailboxes: [:matched(payments), :matched(parcels), :unmatched(depot)],
  }))

  start = Clock.monotonic()
  for order in 0..orders {
    for to in [payments, parcels] {
      if post.send(Letter { to, order }) is not none { panic("{order} shipped with no courier") }
    }
  }

  queued = Clock.monotonic()
  for order in 0..orders {
    firing = post.send(Letter { to: order % depots, order: none }) else panic("nothing shipped")
    if firing.messages[0].order != order { panic("{order} lost its turn") }
  }

  Console.print("queued in {(queued - start).ms()} ms")
  Console.print("shipped in {(Clock.monotonic() - queued).ms()} ms")
}
