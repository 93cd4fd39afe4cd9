import joins { Misfiled }
import ./orders { Event, Orders, SealedOrders, describe, fire, queue, restock, ship }

fn redirect(edit orders: Orders, key: Char) -> Size {
  orders.amend(:parcels, key, (edit parcel) => { parcel.address = "York" })
}

fn top_up(edit orders: Orders, key: Char) -> Size {
  orders.amend(:payments, key, (edit payment) => { payment.amount += 5 })
}

test "an order that's redirected keeps its turn for a courier" {
  var orders = Orders.with_keys([ship])
  queue(edit orders, "payment A, parcel A, payment B, parcel B")
  expect redirect(edit orders, 'A') == 1
  expect fire(edit orders, "courier 1") == "ship: payment A, parcel A to York, courier 1"
  expect fire(edit orders, "courier 2") == "ship: payment B, parcel B, courier 2"
}

test "each of a key's messages is amended where it stands, and no other is" {
  var orders = Orders.with_keys([ship])
  queue(edit orders, "parcel A1, parcel B, parcel, parcel A2")
  expect redirect(edit orders, 'A') == 2
  expect describe(orders.waiting(:parcels))
    == "parcel A1 to York, parcel B, parcel, parcel A2 to York"
  expect orders.waiting_count_with_key(:parcels, 'A') == 2
}

test "nothing is amended if the key has no message in that mailbox" {
  var orders = Orders.with_keys([ship])
  expect redirect(edit orders, 'A') == 0
  queue(edit orders, "payment A, parcel B")
  expect redirect(edit orders, 'A') == 0
  expect top_up(edit orders, 'C') == 0
  expect describe(orders.into_waiting()) == "payment A, parcel B"
}

test "an unmatched mailbox gives up an amended message first, and later ones aren't amended" {
  var orders = Orders.with_keys([restock])
  queue(edit orders, "parcel A1, parcel B")
  expect redirect(edit orders, 'A') == 1
  expect fire(edit orders, "courier 1") == "restock: parcel A1 to York, courier 1"
  expect redirect(edit orders, 'A') == 0
  queue(edit orders, "parcel A2")
  expect describe(orders.waiting(:parcels)) == "parcel B, parcel A2"
}

test "the change sees each of the key's messages once, oldest first" {
  var orders = Orders.with_keys([ship]), seen = List<Event>()
  queue(edit orders, "parcel A1, payment A, parcel B, parcel A2, parcel")
  expect orders.amend(:parcels, 'A', (edit event) => seen.push(event)) == 2
  expect describe(seen) == "parcel A1, parcel A2"
}

// Redirects A's parcels, but puts another event in place of the one with these words. Describes
// what that withdraws.
fn misfile(edit orders: Orders, words: Str, other: Str) -> Text {
  _ = orders.amend(:parcels, 'A', (edit parcel) => {
    parcel.address = "York"
    if parcel.words == words { parcel = Event { words: other } }
  }) catch Misfiled { messages } {
    return describe(messages)
  }

  "nothing"
}

test "a message that's given another key or mailbox is handed back, and the others are amended" {
  other = each("parcel B2", "parcel", "payment A2")
  var orders = Orders.with_keys([ship])
  queue(edit orders, "payment A, parcel A1, parcel A2, parcel A3, parcel B, payment B")
  expect misfile(edit orders, "parcel A2", other) == other
  expect fire(edit orders, "courier 1") == "ship: payment A, parcel A1 to York, courier 1"
  expect describe(orders.into_waiting()) == "payment B, parcel A3 to York, parcel B"
}

test "an order whose parcel is handed back takes the turn of its next one, or leaves the line" {
  var orders = Orders.with_keys([ship])
  queue(edit orders, "payment A, parcel A1, payment B, parcel B, parcel A2")
  expect misfile(edit orders, "parcel A1", "parcel C") == "parcel C"
  expect fire(edit orders, "courier 1") == "ship: payment B, parcel B, courier 1"
  expect misfile(edit orders, "parcel A2", "parcel C") == "parcel C"
  queue(edit orders, "courier 2")
  expect fire(edit orders, "parcel A3") == "ship: payment A, parcel A3, courier 2"
}

test "a parcel that's given a waiting order's key fires nothing until it's sent again" {
  var orders = Orders.with_keys([ship])
  queue(edit orders, "payment B, courier 1, parcel A")
  expect misfile(edit orders, "parcel A", "parcel B") == "parcel B"
  expect orders.waiting(:parcels).is_empty()
  expect describe(orders.waiting(:payments) + orders.waiting(:couriers)) == "payment B, courier 1"
  expect fire(edit orders, "parcel B") == "ship: payment B, parcel B, courier 1"
}

test "the failure says what happened" {
  expect "{Misfiled { messages: [Event { words: "parcel B" }] }}"
    == "an amendment changed a message's mailbox or key, so 1 had to be withdrawn"
}

test "messages that can't be copied are amended, and withdrawn in the order first sent" {
  var orders = SealedOrders.with_keys([ship])
  queue(edit orders, "parcel A1, payment A, parcel A2")
  for _ in 0..2 {
    expect orders.amend(:payments, "A", (edit sealed) => { sealed.event.amount += 5 }) == 1
  }

  expect orders.amend(:parcels, "A", (edit sealed) => { sealed.event.address = "York" }) == 2
  expect describe(orders.withdraw("A")) == "parcel A1 to York, payment A for 90, parcel A2 to York"
}

test "messages that can't be copied are handed back too, oldest first" {
  var orders = SealedOrders.with_keys([ship])
  queue(edit orders, "parcel A1, parcel A2")
  _ = orders.amend(:parcels, "A", (edit sealed) => {
    sealed.event.words = sealed.event.words.replace("A", "B")
  }) catch misfiled {
    for message in take misfiled.messages { expect orders.send(message) is none }
  }

  expect orders.withdraw("A").is_empty()
  expect describe(orders.withdraw("B")) == "parcel B1, parcel B2"
}
