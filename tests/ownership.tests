import joins { Joins, Message, Reaction }
import ./orders { SealedOrders, describe, fire, queue, ship }

// The compiler refuses any code that would copy one, so the package has to move them.
unique type Ticket { number: Int }

type Arrival = ticket(Ticket) | seat(Int)
type Line = tickets | seats

Arrival is Message {
  fn mailbox(self) -> Line {
    match self {
      :ticket(_) => :tickets
      :seat(_) => :seats
    }
  }
}

fn box_office() -> Joins<Text, Arrival> {
  Joins<Text, Arrival>.new([Reaction { label: "admit", mailboxes: [:tickets, :seats] }])
}

fn name_of(arrival: Arrival) -> Text {
  match arrival {
    :ticket(ticket) => "ticket {ticket.number}"
    :seat(number) => "seat {number}"
  }
}

test "a message that can't be copied comes out in a firing, or with the leftovers" {
  var office = box_office()
  for number in 1..=3 { expect office.send(:ticket(Ticket { number })) is none }

  firing = office.send(:seat(40)) else panic("a ticket was waiting")
  expect firing.label == "admit" and firing.messages.map(name_of) == ["ticket 1", "seat 40"]
  expect office.into_waiting().map(name_of) == ["ticket 2", "ticket 3"]
}

test "nothing is left over if nothing was sent" { expect box_office().into_waiting().is_empty() }

test "a message that can't be copied can be withdrawn, and its key used again" {
  var orders = SealedOrders.with_keys([ship])
  queue(edit orders, "parcel A1, payment B, payment A1, parcel A2, parcel B")
  expect orders.waiting_count_with_key(:parcels, "A") == 2
  expect describe(orders.withdraw("A")) == "parcel A1, payment A1, parcel A2"
  expect orders.withdraw("A").is_empty()

  queue(edit orders, "payment A2, parcel A3")
  expect fire(edit orders, "courier 1") == "ship: payment B, parcel B, courier 1"
  expect fire(edit orders, "courier 2") == "ship: payment A2, parcel A3, courier 2"
  expect orders.into_waiting().is_empty()
}
