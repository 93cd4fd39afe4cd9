import joins { Joins, Message, Reaction }

// The compiler refuses any code that would copy one, so the package has to move them.
unique type Ticket { number: Int }

type Arrival = ticket(Ticket) | seat(Int)
type Line = tickets | seats

Arrival is Message {
  fn mailbox(self) -> Line {
    match self {
      :ticket(_) => :tickets
      :seat(_) => :seats
    }
  }
}

fn box_office() -> Joins<Text, Arrival> {
  Joins<Text, Arrival>.new([Reaction { label: "admit", mailboxes: [:tickets, :seats] }])
}

fn describe(arrival: Arrival) -> Text {
  match arrival {
    :ticket(ticket) => "ticket {ticket.number}"
    :seat(number) => "seat {number}"
  }
}

test "a message that can't be copied comes out in a firing, or with the leftovers" {
  var office = box_office()
  for number in 1..=3 { expect office.send(:ticket(Ticket { number })) is none }

  firing = office.send(:seat(40)) else panic("a ticket was waiting")
  expect firing.label == "admit" and firing.messages.map(describe) == ["ticket 1", "seat 40"]
  expect office.into_waiting().map(describe) == ["ticket 2", "ticket 3"]
}

test "nothing is left over if nothing was sent" { expect box_office().into_waiting().is_empty() }
