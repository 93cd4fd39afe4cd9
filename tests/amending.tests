import joins { Joins, KeyedReaction, Message, Misfiled }

// A name is written as in "A1". The capital letter, if there is one, is its key.
data Payment { name: Text, amount: Int = 80 }
data Parcel { name: Text, address: Text = "Leeds" }

type Event = payment(Payment) | parcel(Parcel) | courier(Int)
type Inbox = payments | parcels | couriers

Event is Message {
  fn mailbox(self) -> Inbox {
    match self {
      :payment(_) => :payments
      :parcel(_) => :parcels
      :courier(_) => :couriers
    }
  }

  fn match_key(self) -> Char? {
    match self {
      :payment(Payment { name, .. }) | :parcel(Parcel { name, .. }) => name.chars.first()
      :courier(_) => none
    }
  }
}

type Orders = Joins<Text, Event>
type Rule = KeyedReaction<Text, Inbox>

const ship = Rule {
  label: "ship",
  mailboxes: [:matched(:payments), :matched(:parcels), :unmatched(:couriers)],
}

const restock = Rule { label: "restock", mailboxes: [:unmatched(:parcels), :unmatched(:couriers)] }

fn payment(name: Str) -> Event { :payment(Payment { name }) }
fn parcel(name: Str) -> Event { :parcel(Parcel { name }) }

fn describe(events: [Event]) -> Text {
  events
    .map(event => match event {
      :payment(Payment { name, amount }) => "payment {name} for {amount}"
      :parcel(Parcel { name: "", address }) => "parcel to {address}"
      :parcel(Parcel { name, address }) => "parcel {name} to {address}"
      :courier(number) => "courier {number}"
    })
    .join(", ")
}

// Sends some events, of which none may fire a reaction.
fn queue(edit orders: Orders, events: [Event]) {
  for event in events { expect orders.send(event) is none }
}

// Sends an event, and describes what it fires.
fn fire(edit orders: Orders, event: Event) -> Text {
  firing = orders.send(event) else return "nothing"
  "{firing.label}: {describe(firing.messages)}"
}

fn redirect(edit orders: Orders, key: Char) -> Size {
  orders.amend(:parcels, key, (edit event) => {
    if edit event is :parcel(found) { found.address = "York" }
  })
}

fn top_up(edit orders: Orders, key: Char) -> Size {
  orders.amend(:payments, key, (edit event) => {
    if edit event is :payment(found) { found.amount += 5 }
  })
}

test "an order that's redirected keeps its turn for a courier" {
  var orders = Orders.with_keys([ship])
  queue(edit orders, [payment("A"), parcel("A"), payment("B"), parcel("B")])
  expect redirect(edit orders, 'A') == 1
  expect fire(edit orders, :courier(1)) == "ship: payment A for 80, parcel A to York, courier 1"
  expect fire(edit orders, :courier(2)) == "ship: payment B for 80, parcel B to Leeds, courier 2"
}

test "each of a key's messages is amended where it stands, and no other is" {
  var orders = Orders.with_keys([ship])
  queue(edit orders, [parcel("A1"), parcel("B"), parcel(""), parcel("A2")])
  expect redirect(edit orders, 'A') == 2
  expect describe(orders.waiting(:parcels))
    == "parcel A1 to York, parcel B to Leeds, parcel to Leeds, parcel A2 to York"
  expect orders.waiting_count_with_key(:parcels, 'A') == 2
}

test "nothing is amended if the key has no message in that mailbox" {
  var orders = Orders.with_keys([ship])
  expect redirect(edit orders, 'A') == 0
  queue(edit orders, [payment("A"), parcel("B")])
  expect redirect(edit orders, 'A') == 0
  expect top_up(edit orders, 'C') == 0
  expect describe(orders.into_waiting()) == "payment A for 80, parcel B to Leeds"
}

test "an unmatched mailbox gives up an amended message first, and later ones aren't amended" {
  var orders = Orders.with_keys([restock])
  queue(edit orders, [parcel("A1"), parcel("B")])
  expect redirect(edit orders, 'A') == 1
  expect fire(edit orders, :courier(1)) == "restock: parcel A1 to York, courier 1"
  expect redirect(edit orders, 'A') == 0
  queue(edit orders, [parcel("A2")])
  expect describe(orders.waiting(:parcels)) == "parcel B to Leeds, parcel A2 to Leeds"
}

test "the change sees each of the key's messages once, oldest first" {
  var orders = Orders.with_keys([ship]), seen = List<Event>()
  queue(edit orders, [parcel("A1"), payment("A"), parcel("B"), parcel("A2"), parcel("")])
  expect orders.amend(:parcels, 'A', (edit event) => seen.push(event)) == 2
  expect seen == [parcel("A1"), parcel("A2")]
}

// Redirects A's parcels, but puts another event in place of the one with this name. Describes what
// that withdraws.
fn misfile(edit orders: Orders, name: Str, other: Event) -> Text {
  _ = orders.amend(:parcels, 'A', (edit event) => {
    if edit event is :parcel(found) { found.address = "York" }
    if event is :parcel(found) and found.name == name { event = other }
  }) catch Misfiled { messages } {
    return describe(messages)
  }

  "nothing"
}

test "a message that's given another key or mailbox is handed back, and the others are amended" {
  other = each(parcel("B2"), parcel(""), payment("A2"))
  var orders = Orders.with_keys([ship])
  queue(edit orders, [payment("A"), parcel("A1"), parcel("A2"), parcel("A3")])
  queue(edit orders, [parcel("B"), payment("B")])
  expect misfile(edit orders, "A2", other) == describe([other])
  expect fire(edit orders, :courier(1)) == "ship: payment A for 80, parcel A1 to York, courier 1"
  expect describe(orders.into_waiting()) == "payment B for 80, parcel A3 to York, parcel B to Leeds"
}

test "an order whose parcel is handed back takes the turn of its next one, or leaves the line" {
  var orders = Orders.with_keys([ship])
  queue(edit orders, [payment("A"), parcel("A1"), payment("B"), parcel("B"), parcel("A2")])
  expect misfile(edit orders, "A1", parcel("C")) == "parcel C to Leeds"
  expect fire(edit orders, :courier(1)) == "ship: payment B for 80, parcel B to Leeds, courier 1"
  expect misfile(edit orders, "A2", parcel("C")) == "parcel C to Leeds"
  queue(edit orders, [:courier(2)])
  expect fire(edit orders, parcel("A3")) == "ship: payment A for 80, parcel A3 to Leeds, courier 2"
}

test "the failure says what happened" {
  expect "{Misfiled { messages: [parcel("B")] }}"
    == "an amendment changed a message's mailbox or key, so 1 had to be withdrawn"
}

// The compiler refuses any code that would copy one.
unique type Sealed { event: Event }

Sealed is Message {
  fn mailbox(self) -> Inbox { @event.mailbox() }
  fn match_key(self) -> Char? { @event.match_key() }
}

test "messages that can't be copied are amended, and withdrawn in the order first sent" {
  var orders = Joins<Text, Sealed>.with_keys([ship])
  for event in [parcel("A1"), payment("A"), parcel("A2")] {
    expect orders.send(Sealed { event }) is none
  }

  for _ in 0..2 {
    topped_up = orders.amend(:payments, 'A', (edit sealed) => {
      if edit sealed.event is :payment(found) { found.amount += 5 }
    })

    expect topped_up == 1
  }

  redirected = orders.amend(:parcels, 'A', (edit sealed) => {
    if edit sealed.event is :parcel(found) { found.address = "York" }
  })

  expect redirected == 2
  expect describe(orders.withdraw('A').map(sealed => sealed.event))
    == "parcel A1 to York, payment A for 90, parcel A2 to York"
}

test "messages that can't be copied are handed back too, oldest first" {
  var orders = Joins<Text, Sealed>.with_keys([ship])
  for event in [parcel("A1"), parcel("A2")] { expect orders.send(Sealed { event }) is none }

  _ = orders.amend(:parcels, 'A', (edit sealed) => {
    if edit sealed.event is :parcel(found) { found.name = "B{found.name[1..]}" }
  }) catch misfiled {
    for message in take misfiled.messages { expect orders.send(message) is none }
  }

  expect orders.withdraw('A').is_empty()
  expect describe(orders.withdraw('B').map(sealed => sealed.event))
    == "parcel B1 to Leeds, parcel B2 to Leeds"
}
