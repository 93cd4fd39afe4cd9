import joins { Joins, KeyedReaction, Message, Reaction }

// The compiler refuses any code that would copy one, so the package has to move them.
unique type Ticket { number: Int }

type Arrival = ticket(Ticket) | seat(Int)
type Line = tickets | seats

Arrival is Message {
  fn mailbox(self) -> Line {
    match self {
      :ticket(_) => :tickets
      :seat(_) => :seats
    }
  }
}

fn box_office() -> Joins<Text, Arrival> {
  Joins<Text, Arrival>.new([Reaction { label: "admit", mailboxes: [:tickets, :seats] }])
}

fn describe(arrival: Arrival) -> Text {
  match arrival {
    :ticket(ticket) => "ticket {ticket.number}"
    :seat(number) => "seat {number}"
  }
}

test "a message that can't be copied comes out in a firing, or with the leftovers" {
  var office = box_office()
  for number in 1..=3 { expect office.send(:ticket(Ticket { number })) is none }

  firing = office.send(:seat(40)) else panic("a ticket was waiting")
  expect firing.label == "admit" and firing.messages.map(describe) == ["ticket 1", "seat 40"]
  expect office.into_waiting().map(describe) == ["ticket 2", "ticket 3"]
}

test "nothing is left over if nothing was sent" { expect box_office().into_waiting().is_empty() }

type Inbox = payments | parcels | couriers

unique type Item { inbox: Inbox, order: Text?, name: Text }

Item is Message {
  fn mailbox(self) -> Inbox { @inbox }
  fn match_key(self) -> Text? { @order }
}

fn payment(name: Str) -> Item {
  Item { inbox: :payments, order: name[..1], name: "payment {name}" }
}

fn parcel(name: Str) -> Item {
  Item { inbox: :parcels, order: name[..1], name: "parcel {name}" }
}

fn courier(name: Str) -> Item {
  Item { inbox: :couriers, order: none, name: "courier {name}" }
}

fn names(items: [Item]) -> Text { items.map(item => item.name).join(", ") }

test "a message that can't be copied can be withdrawn, and its key used again" {
  var orders = Joins<Text, Item>.with_keys([
    KeyedReaction {
      label: "ship",
      mailboxes: [:matched(:payments), :matched(:parcels), :unmatched(:couriers)],
    },
  ])

  items: List<Item> = [parcel("A1"), payment("B"), payment("A1"), parcel("A2"), parcel("B")]
  for item in take items { expect orders.send(item) is none }
  expect orders.waiting_count_with_key(:parcels, "A") == 2
  expect names(orders.withdraw("A")) == "parcel A1, payment A1, parcel A2"
  expect orders.withdraw("A").is_empty()

  expect orders.send(payment("A2")) is none and orders.send(parcel("A3")) is none
  first = orders.send(courier("1")) else panic("B was complete")
  expect first.label == "ship" and names(first.messages) == "payment B, parcel B, courier 1"
  second = orders.send(courier("2")) else panic("A was complete")
  expect second.label == "ship" and names(second.messages) == "payment A2, parcel A3, courier 2"
  expect orders.into_waiting().is_empty()
}
