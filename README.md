# joins

This is a Stet package for work that can start only when several things have all arrived. An order
system can use it to match payments with packed parcels, and a build tool to pair jobs with free
workers.

You declare *mailboxes* for your messages, and *reactions* that each wait on some of them. Sending a
message either queues it, or *fires* a reaction. A firing takes the oldest message from each of the
reaction's mailboxes, and returns them with its label, for you to act on. Messages can also be
matched by a key, so that a parcel only meets its own order's payment.

## Getting started
Make a program in an empty folder, and add the package to it:

```sh
stet new . tool empty
stet add PATH/TO/THIS/FOLDER local/joins
```

Put this in src/main.stet, and run it with `stet run`. It prints `ship: boots, paid $80`. The later
examples run in the same way, and their comments show what they print.

```stet
import local/joins { Joins, Message, Reaction }

type Event = payment(Int) | parcel(Text)  // Your messages.
type Inbox = payments | parcels           // Your mailboxes, one for each case.
type Action = ship                        // Your labels.

// A message picks its own mailbox, so it can't be sent to the wrong one.
Event is Message {
  fn mailbox(self) -> Inbox {
    match self {
      :payment(_) => :payments
      :parcel(_) => :parcels
    }
  }
}

fn main() {
  var order =
    Joins<Action, Event>.new([Reaction { label: :ship, mailboxes: [:payments, :parcels] }])

  for event in [Event.parcel("boots"), Event.payment(80)] {
    firing = order.send(event) else continue  // It was queued.
    [:payment(dollars), :parcel(contents)] = firing.messages else panic("not the reaction's order")
    Console.print("{firing.label}: {contents}, paid ${dollars}")  // ship: boots, paid $80
  }
}
```

For two reactions that compete for workers, see the build tool in demo/main.stet. You can run it from
this folder with `stet run demo/main.stet`.

## Matching by key
Give your messages a `match_key`, of any type that can be a Map's key, and mark each of a reaction's
mailboxes as `:matched` or `:unmatched`. Here orders share couriers:

```stet
import local/joins { Joins, KeyedReaction, Message }

type Event = payment(Int) | parcel(Int) | courier(Text)  // Each Int is an order's number.
type Inbox = payments | parcels | couriers
type Action = ship

Event is Message {
  fn mailbox(self) -> Inbox {
    match self {
      :payment(_) => :payments
      :parcel(_) => :parcels
      :courier(_) => :couriers
    }
  }

  fn match_key(self) -> Int? {
    match self {
      :payment(order) | :parcel(order) => order
      :courier(_) => none
    }
  }
}

fn send(edit orders: Joins<Action, Event>, take event: Event) -> Text {
  firing = orders.send(event) else return "queued"
  "{firing.label} {firing.messages}"
}

fn main() {
  var orders = Joins<Action, Event>.with_keys([
    KeyedReaction {
      label: :ship,
      mailboxes: [:matched(:payments), :matched(:parcels), :unmatched(:couriers)],
    },
  ])

  for order in [1, 2, 3] { _ = send(edit orders, :payment(order)) }
  for order in [3, 2, 1] { _ = send(edit orders, :parcel(order)) }

  // Order 2 is canceled. Of the others, order 3 was complete first.
  Console.print("{orders.withdraw(2)}")  // [payment(2), parcel(2)]
  Console.print(send(edit orders, :courier("Al")))  // ship [payment(3), parcel(3), courier("Al")]
  Console.print(send(edit orders, :courier("Bo")))  // ship [payment(1), parcel(1), courier("Bo")]
  Console.print(send(edit orders, :courier("Cy")))  // queued
}
```

- **A key is complete** for a reaction when each matched mailbox has a message with that key. The
  reaction can fire when some key is complete, and each unmatched mailbox has a message.
- **It takes that key's oldest message** from each matched mailbox. From each unmatched one it takes
  the oldest, with any key or none. Another reaction may mark the same mailbox differently.
- **A message with no key** is never taken from a matched mailbox, and holds nothing up there.
- **If you forget to give keys, a reaction with a matched mailbox never fires.** Nothing warns you:
  `with_keys` accepts it even if your messages have no `match_key`, and they just wait.
- **If several keys are complete,** look at the newest of the matched messages that would be taken
  for each. The key for which that one was sent earliest wins.
- **The name `match_key` is taken,** even in a program with no keys. If your message has a method of
  that name for something else, the compiler refuses it, and says to rename it.

## Amending a message that's waiting
Name a mailbox and a key, and give a change to make to each of that key's messages there:

```stet
import local/joins { Joins, Message, Reaction }

data Parcel { order: Int, address: Text = "Leeds" }
type Event = parcel(Parcel) | courier(Text)
type Inbox = parcels | couriers
type Action = ship

Event is Message {
  fn mailbox(self) -> Inbox {
    if self is :parcel(_) { :parcels } else { :couriers }
  }

  fn match_key(self) -> Int? {
    if self is :parcel(parcel) { parcel.order } else { none }
  }
}

fn main() {
  var orders =
    Joins<Action, Event>.new([Reaction { label: :ship, mailboxes: [:parcels, :couriers] }])

  for order in [1, 2] { _ = orders.send(:parcel(Parcel { order })) }
  amended = orders.amend(:parcels, 1, (edit event) => {
    if edit event is :parcel(parcel) { parcel.address = "York" }
  })

  Console.print("{amended} amended")  // 1 amended

  firing = orders.send(:courier("Al")) else panic("a parcel was waiting")
  [:parcel(first), _] = firing.messages else panic("not the reaction's order")
  Console.print("order {first.order} goes to {first.address}")  // order 1 goes to York
}
```

- **An amended message counts as sent when it first was,** so its order keeps its place. Messages
  that are sent later aren't changed.
- **The change should leave a message's mailbox and key alone.** If it doesn't, that message is
  withdrawn. The key's others are still amended, and then the call fails with a `Misfiled`, whose
  `messages` are the withdrawn ones, as amended. Catch it to keep them, or to send them again.

## Calls
| Call | What it does |
|-|-|
| `Joins<Label, M>.new(reactions)` | It starts with every mailbox empty. It fails with a `BadReaction` if a reaction names no mailbox, or names one twice. |
| `Joins<Label, M>.with_keys(reactions)` | It does the same for a list of `KeyedReaction`. With `new`, every mailbox is unmatched. |
| `send(message)` | It returns none if the message was queued, or else a `Firing` with a `label` and `messages`, which are in the order that the reaction names their mailboxes. |
| `withdraw(key)` | It returns all of a key's waiting messages, from every mailbox, in the order that they were sent. Nothing fires, and the key can be used again. |
| `amend(mailbox, key, change)` | It makes the change once to each of the key's messages that are waiting there, oldest first, and returns how many that was. They keep their places, and nothing fires. It fails with a `Misfiled` if the change gives one another mailbox or key. |
| `waiting_count(mailbox)` | It says how many messages are waiting there. |
| `waiting(mailbox)` | It returns copies of them, oldest first. |
| `waiting_count_with_key(mailbox, key)`, `waiting_with_key(mailbox, key)` | They do the same for one key's messages. |
| `into_waiting()` | It ends the `Joins`, and returns every message that's still waiting. |

## What every user should know
- **Of the reactions that could fire, the first in the list wins.** It can starve the others. A
  reaction never fires if an earlier one matches nothing, and waits on just some or all of its
  mailboxes. So put `[:jobs, :workers, :licenses]` before `[:jobs, :workers]`.
- **Messages are moved, and never copied,** except by `waiting` and `waiting_with_key`, so they can
  be of a `unique` type, though not of one that `must finish`.
- **A `Joins` can't be copied,** or used after `into_waiting`, since a message could then be used
  twice. To end one that's in a field, put another in its place, as in
  `replace(edit @joins, fresh).into_waiting()`.
- **Tasks can share one** through a port, as tests/sharing.tests does.
- **Many reactions that match the same mailboxes are costly,** in both time and memory. "Time and
  memory", below, has the figures, and a way around it.

## What's proved
These rules hold whichever types you use, unless a line says otherwise. The proofs assume that your
`mailbox` and `match_key` methods and your change to a message return, and that Stet's own collections
are right.

- No message is lost or used twice by sends and withdrawals. After any series of them, those calls and
  `into_waiting` together give back each message once, even if it can't be copied. None overtakes an
  older one with the same mailbox and key. If the `Joins` came from `new` and nothing is withdrawn,
  none overtakes any older one in its mailbox (proved.stet).
- No send is refused, and no call listed under Calls panics or hangs, unless memory runs out. With
  keys, a send may also panic after 2^63 sends, or with 2^48 messages in one mailbox (proved.stet).
- A send fires exactly when some reaction can, and fires the first such reaction. It takes the oldest
  message from each of that reaction's unmatched mailboxes, and nothing from one that it doesn't name.
- The messages that it takes from matched mailboxes all have the same key, and each is that key's
  oldest there. Of the complete keys, it's the one whose newest such message was sent earliest.
- When a call returns, no reaction could fire, for any key.
- `withdraw` returns just the key's messages, in the order that they were sent, and leaves the others
  in their order.
- `amend` changes only that key's messages in that mailbox. All the others stay as they were, and in
  their order. If the key has none there, it returns 0 and changes nothing.
- When `amend` succeeds, it returns how many of the key's messages were waiting there. The key keeps
  its places in the mailbox and in the order of sending, and every complete key keeps its turn.
- When `amend` fails, it hands back as many messages as have left the mailbox, and each has another
  mailbox or key.
- Every message waits in, and is taken from, the mailbox that its `mailbox` method gives. It's up to
  you that this method gives each case its own mailbox.
- A send checks only the reactions that name its mailbox to see if they can fire. That it doesn't even
  look up any other is proved just for `Int` mailboxes, keys and labels (proved.stet). A firing may
  still move a key back in line for another reaction.
- `new` and `with_keys` refuse a list exactly when one of its reactions names no mailbox, or names one
  twice. They report the first such reaction, and which of the two is wrong with it. `with_keys`
  matches just the mailboxes that are marked `:matched`.
- `waiting`, `waiting_count` and their forms for one key report just what's waiting.
- `into_waiting` returns just what's waiting, once each, grouped by mailbox and oldest first.

## What's only tested
- No message is lost or used twice in a series of calls that has amendments too. The tests compare
  such series with a slow model (tests/model.tests).
- After `amend` succeeds, each of the key's places holds the same message as before, changed just
  once. When it fails, the messages that it hands back are the changed ones, and the key's others keep
  their places (tests/amending.tests and the model).
- Tasks can share a `Joins` through a port (tests/sharing.tests).
- The failures say in words what went wrong (reactions.tests and tests/amending.tests).
- Time and memory grow as "Time and memory" says (test/scale.stet and test/keyed_scale.stet).
- The compiler refuses a program that copies a `Joins`, or uses one that has ended (test/misuse.sh).
- A program from before there were keys still builds (test/no_keys.sh), and programs with many mixes
  of types can be released (test/releases.sh and test/mixes.sh).
- The examples above run as shown, in a project of their own (test/readme.sh).

## Releasing your program
**A program that asks for no proof can be released, whatever its types** of message, key, mailbox and
label. Stet then proves none of this package's claims. `must only panic explicitly` and a `tested
claim` don't change that. There are two ways that the package can still stop a release:

- **If your program asks for any proof,** by a `claim` of its own or by using Stet's server library,
  Stet proves the package's claims again for your types. That takes a few minutes the first time, so
  commit your proofs/found/. It passed for every mix that was tried (slow/mixes_with_a_claim.sh), but
  the search can give up, and no type is sure to be safe, not even `Int` or `Text`. The release is then
  refused over a claim in deps/local.joins. To find out early, run `stet prove --thorough` when your
  types change. If it happens, you can do any of these:
  - Make your own claims `tested claim`s, if nothing else asks for a proof.
  - Try another type for the key or the message, such as an `Int` in place of a variant.
  - Take a copy by `stet add --copy local/joins`, and give that proof a step
    (`stet doc PROVE-MORE.fixing`).
- **`must not panic` is refused if your messages have keys,** since a send may then panic after 2^63
  sends. Write `must only panic explicitly` instead. With no keys it can be proved, by the same kind of
  search.

## Time and memory
- **Without keys, a send's cost doesn't depend on how many messages are waiting,** apart from a
  queue's occasional growth. Filling a reaction takes time in proportion to its mailboxes, in any
  order. At worst, as when other reactions keep emptying them, a send goes through all the mailboxes
  of each reaction that names its own. A send took about 23 ns with one reaction, and 90 ns among
  200,000 unrelated ones (test/scale.stet).
- **With keys, no call on one key searches through the others.** Its cost grows with the logarithm of
  what's waiting, apart from a table's occasional growth or shrinking. A call took under a microsecond
  among a million other keys (test/keyed_scale.stet). When a firing takes a message that other
  reactions were counting on, the key also moves back in line for each of those.
- **Reactions that match the same mailboxes multiply both time and memory.** A complete key stands in
  a line for each reaction that it's complete for, and each place costs time and room for each of
  that reaction's matched mailboxes. So the cost grows as complete keys times such reactions. 100,000
  complete orders took 80 MB, and 0.2 s to queue and ship, with one shipping reaction. With one for
  each of 10 depots they took 220 MB and 0.6 s, and for 100 depots 1.5 GB and 5 to 7 s
  (slow/depots.stet). If any depot will do, use one reaction, and have the courier name its depot.
- **Memory follows what's waiting.** Nothing is kept for a key that has gone, a key gives back its
  room for mailboxes and lines that it has left, and the tables shrink after a rush. But a key keeps
  room for the most messages that it has had in a mailbox, at about 8 bytes each, until it has none
  there. A mailbox keeps the room that messages with no key once needed.
