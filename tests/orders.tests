// The order system that keys.tests, amending.tests and ownership.tests share. It has no tests
// itself.
import joins { Joins, KeyedReaction, Message }

pub type Inbox = payments | parcels | couriers | cancellations | auditors | invoices | notes

// An event is written as in "payment A1". The capital letter, if there is one, is its key.
pub data Event { words: Text, amount: Int = usual_amount, address: Text = usual_address }

const usual_amount = 80
const usual_address = "Leeds"

pub Event is Message {
  fn mailbox(self) -> Inbox {
    Inbox.from_name("{@words.cut(' ').0}s") else panic("'{@words}' begins with no mailbox")
  }

  fn match_key(self) -> Char? { @words.chars.first_where(letter => letter is 'A'..='Z') }
}

// The compiler refuses any code that would copy one. Its key is a Text, so that owns memory too.
pub unique type Sealed { pub event: Event }

pub Sealed is Message {
  fn mailbox(self) -> Inbox { @event.mailbox() }
  fn match_key(self) -> Text? { @event.match_key().map(letter => "{letter}") }
}

pub type Orders = Joins<Text, Event>
pub type SealedOrders = Joins<Text, Sealed>
pub type Rule = KeyedReaction<Text, Inbox>

pub const ship = Rule {
  label: "ship",
  mailboxes: [:matched(:payments), :matched(:parcels), :unmatched(:couriers)],
}

pub const restock = Rule {
  label: "restock",
  mailboxes: [:unmatched(:parcels), :unmatched(:couriers)],
}

// Lets the helpers below take either kind of message.
pub trait Written: Message {
  from_words(words: Str) -> Self
  description(self) -> Text
}

pub Event is Written {
  fn from_words(words: Str) -> Event { Event { words } }

  // It has the amount or the address only if that has changed, as in "parcel A1 to York".
  fn description(self) -> Text {
    var text = copy @words
    if @amount != usual_amount { text.add(" for {@amount}") }
    if @address != usual_address { text.add(" to {@address}") }
    text
  }
}

pub Sealed is Written {
  fn from_words(words: Str) -> Sealed { Sealed { event: Event { words } } }
  fn description(self) -> Text { @event.description() }
}

pub fn describe<M: Written>(events: [M]) -> Text {
  events.map(event => event.description()).join(", ")
}

// Sends some events, as in "payment A, parcel A", of which none may fire a reaction.
pub fn queue<M: Written>(edit orders: Joins<Text, M>, events: Str) {
  for words in events.split_text(", ") { expect orders.send(M.from_words(words)) is none }
}

// Sends an event, and describes what it fires.
pub fn fire<M: Written>(edit orders: Joins<Text, M>, words: Str) -> Text {
  firing = orders.send(M.from_words(words)) else return "nothing"
  "{firing.label}: {describe(firing.messages)}"
}
