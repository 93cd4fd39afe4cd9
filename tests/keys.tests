import joins { Joins, Message, Reaction }
import ./orders { Inbox, Orders, Rule, describe, fire, queue, restock, ship }

const pair = Rule { label: "pair", mailboxes: [:matched(:payments), :matched(:parcels)] }
const refund = Rule { label: "refund", mailboxes: [:matched(:payments), :matched(:cancellations)] }
const audit = Rule { label: "audit", mailboxes: [:unmatched(:payments), :unmatched(:auditors)] }

test "one key's messages in a mailbox can be counted and listed" {
  var orders = Orders.new([])
  queue(edit orders, "payment 1, payment A1, payment B, payment 2, parcel A, payment A2")
  expect describe(orders.waiting_with_key(:payments, 'A')) == "payment A1, payment A2"
  expect orders.waiting_count_with_key(:payments, 'A') == 2
  for (inbox, key) in [(Inbox.parcels, 'B'), (Inbox.couriers, 'A')] {
    expect orders.waiting_with_key(inbox, key).is_empty()
    expect orders.waiting_count_with_key(inbox, key) == 0
  }
}

test "looking and ending include messages with keys, oldest first" {
  var orders = Orders.new([])
  queue(edit orders, "payment 1, payment B, parcel A, payment 2, payment A")
  expect describe(orders.waiting(:payments)) == "payment 1, payment B, payment 2, payment A"
  expect orders.waiting_count(:payments) == 4
  expect describe(orders.into_waiting()) == "payment 1, payment B, payment 2, payment A, parcel A"
}

test "a reaction with no matched mailbox takes the oldest messages, whatever their keys" {
  var orders = Orders.new([Reaction { label: "ship", mailboxes: [:payments, :parcels] }])
  queue(edit orders, "payment 1, payment A1, payment 2, payment A2")
  expect fire(edit orders, "parcel A") == "ship: payment 1, parcel A"
  expect fire(edit orders, "parcel B") == "ship: payment A1, parcel B"
  expect describe(orders.waiting_with_key(:payments, 'A')) == "payment A2"
  expect fire(edit orders, "parcel A") == "ship: payment 2, parcel A"
}

test "a withdrawal returns a key's messages in the order sent, and leaves the others in theirs" {
  var orders = Orders.new([])
  queue(edit orders, "parcel A1, payment B, payment A1, payment 1, parcel A2, payment C")
  expect describe(orders.withdraw('A')) == "parcel A1, payment A1, parcel A2"
  expect orders.withdraw('A').is_empty() and orders.withdraw('Z').is_empty()

  queue(edit orders, "payment A2")
  expect describe(orders.into_waiting()) == "payment B, payment 1, payment C, payment A2"
}

test "a message that was withdrawn can't fire, and one that fired can't be withdrawn" {
  var orders = Orders.new([Reaction { label: "ship", mailboxes: [:payments, :parcels] }])
  queue(edit orders, "payment A1, payment A2")
  expect fire(edit orders, "parcel A1") == "ship: payment A1, parcel A1"
  expect describe(orders.withdraw('A')) == "payment A2"
  queue(edit orders, "parcel A2")
}

test "a parcel meets its own key's oldest payment" {
  var orders = Orders.with_keys([pair])
  queue(edit orders, "payment A1, payment B1, payment A2, payment B2, parcel C")
  expect fire(edit orders, "parcel B") == "pair: payment B1, parcel B"
  expect describe(orders.waiting(:payments)) == "payment A1, payment A2, payment B2"
  expect orders.waiting_count_with_key(:payments, 'A') == 2
  expect describe(orders.waiting_with_key(:payments, 'A')) == "payment A1, payment A2"
  expect orders.waiting_count_with_key(:payments, 'C') == 0
}

test "the order that was complete first gets the next courier, and the oldest courier goes first" {
  var orders = Orders.with_keys([ship])
  queue(edit orders, "payment A, payment B, parcel B, parcel A")
  expect fire(edit orders, "courier 1") == "ship: payment B, parcel B, courier 1"
  expect fire(edit orders, "courier 2") == "ship: payment A, parcel A, courier 2"
  queue(edit orders, "courier 3, courier 4, parcel C")
  expect fire(edit orders, "payment C") == "ship: payment C, parcel C, courier 3"
}

test "an order whose payment is refunded takes the turn of its next payment" {
  var orders = Orders.with_keys([ship, refund])
  queue(edit orders, "payment A1, parcel A, payment B, parcel B, payment A2, payment C, parcel C")
  expect fire(edit orders, "cancellation A") == "refund: payment A1, cancellation A"
  expect fire(edit orders, "courier 1") == "ship: payment B, parcel B, courier 1"
  expect fire(edit orders, "courier 2") == "ship: payment A2, parcel A, courier 2"
  expect fire(edit orders, "courier 3") == "ship: payment C, parcel C, courier 3"
}

test "a message with no key is only taken from an unmatched mailbox, and holds nothing up" {
  var orders = Orders.with_keys([pair, audit])
  queue(edit orders, "payment, parcel, payment A, payment B, payment C")
  expect fire(edit orders, "parcel B") == "pair: payment B, parcel B"
  expect fire(edit orders, "auditor 1") == "audit: payment, auditor 1"
  expect fire(edit orders, "auditor 2") == "audit: payment A, auditor 2"
  queue(edit orders, "parcel A")
  expect describe(orders.waiting(:parcels)) == "parcel, parcel A"
  expect describe(orders.waiting(:payments)) == "payment C"
}

// Its type leaves `match_key` out.
data Keyless { inbox: Inbox }

Keyless is Message {
  fn mailbox(self) -> Inbox { @inbox }
}

test "a reaction with matched mailboxes is accepted if no message has a key, and never fires" {
  var orders = Joins<Text, Keyless>.with_keys([ship])
  for inbox in Inbox.all { expect orders.send(Keyless { inbox }) is none }
  expect orders.into_waiting().size == Inbox.all.size
}

test "the reaction that was declared first wins, whether or not it matches" {
  var orders = Orders.with_keys([ship, restock])
  queue(edit orders, "parcel A, payment B, parcel B, parcel C, payment C")
  expect fire(edit orders, "courier 1") == "ship: payment B, parcel B, courier 1"
  expect fire(edit orders, "courier 2") == "ship: payment C, parcel C, courier 2"
  expect fire(edit orders, "courier 3") == "restock: parcel A, courier 3"
  queue(edit orders, "payment A, courier 4")
  expect fire(edit orders, "parcel D") == "restock: parcel D, courier 4"
}

test "a key that's withdrawn and used again goes to the back of the line" {
  var orders = Orders.with_keys([ship])
  queue(edit orders, "parcel A1, payment B, payment A1, parcel A2, parcel B")
  expect describe(orders.withdraw('A')) == "parcel A1, payment A1, parcel A2"
  expect orders.withdraw('A').is_empty()
  queue(edit orders, "payment A2, parcel A3")
  expect fire(edit orders, "courier 1") == "ship: payment B, parcel B, courier 1"
  expect fire(edit orders, "courier 2") == "ship: payment A2, parcel A3, courier 2"
  expect orders.into_waiting().is_empty()
}

test "an order whose payment is audited leaves the line, and ships once it has another" {
  var orders = Orders.with_keys([ship, audit])
  queue(edit orders, "payment A1, parcel A, payment B, parcel B")
  expect fire(edit orders, "auditor") == "audit: payment A1, auditor"
  expect fire(edit orders, "courier 1") == "ship: payment B, parcel B, courier 1"
  queue(edit orders, "courier 2")
  expect fire(edit orders, "payment A2") == "ship: payment A2, parcel A, courier 2"
}

test "with three matched mailboxes, only the messages that would be taken set a key's turn" {
  var orders = Orders.with_keys([
    Rule {
      label: "bill",
      mailboxes: [
        :matched(:payments),
        :matched(:parcels),
        :matched(:invoices),
        :unmatched(:couriers),
      ],
    },
  ])

  queue(edit orders, "payment A, parcel A, invoice B, parcel B, payment B1, invoice A, payment B2")
  expect fire(edit orders, "courier 1") == "bill: payment B1, parcel B, invoice B, courier 1"
  expect fire(edit orders, "courier 2") == "bill: payment A, parcel A, invoice A, courier 2"
  expect describe(orders.into_waiting()) == "payment B2"
}

test "a withdrawal reaches an unmatched mailbox, and one that no reaction names" {
  var orders = Orders.with_keys([ship])
  queue(edit orders, "note A, courier A, courier 1, payment A")
  expect describe(orders.withdraw('A')) == "note A, courier A, payment A"
  queue(edit orders, "payment B")
  expect fire(edit orders, "parcel B") == "ship: payment B, parcel B, courier 1"
  expect orders.into_waiting().is_empty()
}

test "a reaction on one matched mailbox fires for each message with a key, and for no other" {
  var orders = Orders.with_keys([Rule { label: "bank", mailboxes: [:matched(:payments)] }])
  queue(edit orders, "payment")
  expect fire(edit orders, "payment A1") == "bank: payment A1"
  expect fire(edit orders, "payment A2") == "bank: payment A2"
  expect describe(orders.into_waiting()) == "payment"
}
