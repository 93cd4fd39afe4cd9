import joins { Joins, Message, Reaction }

type Inbox = payments | parcels | couriers | cancellations | auditors

// An event is written as in "payment A1". The capital letter, if there is one, is its key.
data Event { words: Text }

Event is Message {
  fn mailbox(self) -> Inbox {
    Inbox.from_name("{@words.cut(' ').0}s") else panic("'{@words}' begins with no mailbox")
  }

  fn match_key(self) -> Char? { @words.chars.first_where(letter => letter is 'A'..='Z') }
}

type Orders = Joins<Text, Event>

fn words_of(events: [Event]) -> Text { events.map(event => event.words).join(", ") }

// Sends some events, of which none may fire a reaction.
fn queue(edit orders: Orders, events: Str) {
  for words in events.split_text(", ") { expect orders.send(Event { words }) is none }
}

// Sends an event, and describes what it fires.
fn fire(edit orders: Orders, words: Str) -> Text {
  firing = orders.send(Event { words }) else return "nothing"
  "{firing.label}: {words_of(firing.messages)}"
}

test "one key's messages in a mailbox can be counted and listed" {
  var orders = Orders.new([])
  queue(edit orders, "payment 1, payment A1, payment B, payment 2, parcel A, payment A2")
  expect words_of(orders.waiting_with_key(:payments, 'A')) == "payment A1, payment A2"
  expect orders.waiting_count_with_key(:payments, 'A') == 2
  for (inbox, key) in [(Inbox.parcels, 'B'), (Inbox.couriers, 'A')] {
    expect orders.waiting_with_key(inbox, key).is_empty()
    expect orders.waiting_count_with_key(inbox, key) == 0
  }
}

test "looking and ending include messages with keys, oldest first" {
  var orders = Orders.new([])
  queue(edit orders, "payment 1, payment B, parcel A, payment 2, payment A")
  expect words_of(orders.waiting(:payments)) == "payment 1, payment B, payment 2, payment A"
  expect orders.waiting_count(:payments) == 4
  expect words_of(orders.into_waiting()) == "payment 1, payment B, payment 2, payment A, parcel A"
}

test "a reaction with no matched mailbox takes the oldest messages, whatever their keys" {
  var orders = Orders.new([Reaction { label: "ship", mailboxes: [:payments, :parcels] }])
  queue(edit orders, "payment 1, payment A1, payment 2, payment A2")
  expect fire(edit orders, "parcel A") == "ship: payment 1, parcel A"
  expect fire(edit orders, "parcel B") == "ship: payment A1, parcel B"
  expect words_of(orders.waiting_with_key(:payments, 'A')) == "payment A2"
  expect fire(edit orders, "parcel A") == "ship: payment 2, parcel A"
}

test "a withdrawal returns a key's messages in the order sent, and leaves the others in theirs" {
  var orders = Orders.new([])
  queue(edit orders, "parcel A1, payment B, payment A1, payment 1, parcel A2, payment C")
  expect words_of(orders.withdraw('A')) == "parcel A1, payment A1, parcel A2"
  expect orders.withdraw('A').is_empty() and orders.withdraw('Z').is_empty()

  queue(edit orders, "payment A2")
  expect words_of(orders.into_waiting()) == "payment B, payment 1, payment C, payment A2"
}

test "a message that was withdrawn can't fire, and one that fired can't be withdrawn" {
  var orders = Orders.new([Reaction { label: "ship", mailboxes: [:payments, :parcels] }])
  queue(edit orders, "payment A1, payment A2")
  expect fire(edit orders, "parcel A1") == "ship: payment A1, parcel A1"
  expect words_of(orders.withdraw('A')) == "payment A2"
  queue(edit orders, "parcel A2")
}
