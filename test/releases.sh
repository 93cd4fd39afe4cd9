#!/bin/sh
# Checks that ordinary programs with keys can be released, each in a new project of its own, and that
# what's released gives the right answers.
set -eu

. test/user_project.sh
status=0

# Takes a description, the program, and what it should print.
expect_release() {
  enter_new_project
  printf '%s\n\n' 'import local/joins { Joins, KeyedReaction, Message }' "$2" > src/main.stet

  if ! report=$(stet release 2>&1); then
    printf '%s\n' "$1 can't be released:" "$report" >&2
    status=1
  elif ! printed=$(out/main) || [ "$printed" != "$3" ]; then
    echo "$1 printed '$printed', and should end well with '$3'" >&2
    status=1
  fi
}

ship='[:matched(:payments), :matched(:parcels), :unmatched(:couriers)]'

text_orders='
data Payment { order: Text, cents: Int }
type Event = payment(Payment) | parcel(Parcel) | courier(Text)
type Inbox = payments | parcels | couriers

Event is Message {
  fn mailbox(self) -> Inbox {
    match self {
      :payment(_) => :payments
      :parcel(_) => :parcels
      :courier(_) => :couriers
    }
  }

  fn match_key(self) -> Text? {
    match self {
      :payment(payment) => payment.order
      :parcel(parcel) => parcel.order
      :courier(_) => none
    }
  }
}
'

expect_release "an order system with text for its orders" "$text_orders"'
data Parcel { order: Text, address: Text }

fn main() {
  var orders = Joins<Text, Event>.with_keys([KeyedReaction { label: "ship", mailboxes: '"$ship"' }])
  _ = orders.send(:payment(Payment { order: "A", cents: 80 }))
  _ = orders.send(:parcel(Parcel { order: "A", address: "Leeds" }))
  if orders.send(:courier("Al")) is some(firing) { Console.print(firing.label) }
}' ship

expect_release "an order system with five kinds of message" '
data Payment { order: Int, cents: Int }
data Parcel { order: Int, address: Text }
data Cancellation { order: Int, reason: Text }
type Inbox = payments | parcels | couriers | cancellations | auditors
type Event =
  payment(Payment) | parcel(Parcel) | courier(Text) | cancellation(Cancellation) | auditor(Text)

Event is Message {
  fn mailbox(self) -> Inbox {
    match self {
      :payment(_) => :payments
      :parcel(_) => :parcels
      :courier(_) => :couriers
      :cancellation(_) => :cancellations
      :auditor(_) => :auditors
    }
  }

  fn match_key(self) -> Int? {
    match self {
      :payment(payment) => payment.order
      :parcel(parcel) => parcel.order
      :cancellation(cancellation) => cancellation.order
      :courier(_) | :auditor(_) => none
    }
  }
}

fn main() {
  var orders = Joins<Text, Event>.with_keys([KeyedReaction { label: "ship", mailboxes: '"$ship"' }])
  _ = orders.send(:payment(Payment { order: 1, cents: 80 }))
  _ = orders.send(:parcel(Parcel { order: 1, address: "Leeds" }))
  if orders.send(:courier("Al")) is some(firing) { Console.print(firing.label) }
}' ship

expect_release "an order system that amends, looks, withdraws and ends" "$text_orders"'
data Parcel { order: Text, address: Text, weight: F64 }
type Action = ship | restock

fn main() {
  var orders = Joins<Action, Event>.with_keys([KeyedReaction { label: :ship, mailboxes: '"$ship"' }])
  to_leeds = Parcel { order: "A", address: "Leeds", weight: 1.5 }
  _ = orders.send(:payment(Payment { order: "A", cents: 80 }))
  _ = orders.send(:parcel(to_leeds))
  if orders.send(:courier("Al")) is some(firing) { Console.print("{firing.label}") }

  _ = orders.send(:parcel(to_leeds))
  _ = orders.send(:courier("Bo"))
  amended = orders.amend(:parcels, "A", (edit event) => {
    if edit event is :parcel(parcel) { parcel.address = "York" }
  })

  Console.print("{amended} amended, {orders.waiting_count_with_key(:parcels, "A")} waiting")
  Console.print("{orders.waiting_with_key(:parcels, "A")}")
  Console.print("{orders.withdraw("A")}")
  Console.print("{orders.into_waiting()}")
}' 'ship
1 amended, 1 waiting
[parcel(Parcel { order: "A", address: "York", weight: 1.5 })]
[parcel(Parcel { order: "A", address: "York", weight: 1.5 })]
[courier("Bo")]'

# Takes the key's type, and the key to send.
expect_build_tool() {
  expect_release "a build tool whose key is $1" "
type Platform = $1
data Letter { to: Int, key: Platform }

Letter is Message {
  fn mailbox(self) -> Int { @to }
  fn match_key(self) -> Platform? { some(@key) }
}

fn main() {
  var joins = Joins<Int, Letter>.with_keys([
    KeyedReaction { label: 0, mailboxes: [:matched(0), :matched(1)] },
  ])

  for to in [0, 1] {
    Console.print(if joins.send(Letter { to, key: $2 }) is none { \"queued\" } else { \"fired\" })
  }
}" 'queued
fired'
}

expect_build_tool 'linux | mac | windows' :mac
expect_build_tool 'a | b | c | d | e | f | g | h | i | j' :g
expect_build_tool Bool true
expect_build_tool 'Int?' 7

exit $status
