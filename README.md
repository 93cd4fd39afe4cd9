# joins

A Stet package for work that can start only when several things have all arrived. You declare typed
mailboxes, and reactions that each wait on some of them. Sending a message either queues it, or fires
a reaction and returns its label with the oldest message from each of its mailboxes.

Add it with `stet add PATH/TO/THIS/FOLDER local/joins`.

```stet
import local/joins { Joins, Message, Reaction }

type Event = payment(Int) | parcel(Text)  // Your messages.
type Inbox = payments | parcels           // Your mailboxes, one for each case.
type Action = ship                        // Your labels.

// A message picks its own mailbox, so it can't be sent to the wrong one.
Event is Message {
  fn mailbox(self) -> Inbox {
    match self {
      :payment(_) => :payments
      :parcel(_) => :parcels
    }
  }
}

fn main() {
  var order =
    Joins<Action, Event>.new([Reaction { label: :ship, mailboxes: [:payments, :parcels] }])

  for event in [Event.parcel("boots"), Event.payment(80)] {
    firing = order.send(event) else continue  // It was queued.
    [:payment(dollars), :parcel(contents)] = firing.messages else panic("not the reaction's order")
    Console.print("{firing.label}: {contents}, paid ${dollars}")  // ship: boots, paid $80
  }
}
```

demo/main.stet is a build tool with two reactions that compete for workers.

| Call | What it does |
|-|-|
| `Joins<Label, M>.new(reactions)` | Starts with every mailbox empty. It fails with a `BadReaction` if a reaction names no mailbox, or names one twice. |
| `send(message)` | Returns none if the message was queued, or else a `Firing` with a `label` and `messages`, which are in the order that the reaction names their mailboxes. |
| `waiting_count(mailbox)` | Says how many messages are waiting there. |
| `waiting(mailbox)` | Returns copies of them, oldest first. |
| `into_waiting()` | Ends the `Joins`, and returns every message that's still waiting. |

## Good to know
- **Messages are matched by age, and not by what they hold.** To keep one order's payment from
  meeting another's parcel, give each order a `Joins` of its own.
- **Of the reactions that could fire, the first in the list wins.** It can starve the others. A
  reaction never fires if an earlier one waits on just some or all of its mailboxes, so put
  `[:jobs, :workers, :licenses]` before `[:jobs, :workers]`.
- **Messages are moved, and never copied,** except by `waiting`, so they can be of a `unique` type,
  though not of one that `must finish`.
- **A `Joins` can't be copied,** or used after `into_waiting`, since a message could then be used
  twice. To end one that's in a field, put another in its place, as in
  `replace(edit @joins, fresh).into_waiting()`.
- **Tasks can share one** through a port, as tests/sharing.tests does.
- **A send's cost doesn't depend on how many messages are waiting,** apart from a queue's occasional
  growth. Filling a reaction takes time in proportion to its mailboxes, in any order. At worst, as
  when other reactions keep emptying them, a send goes through all the mailboxes of each reaction
  that names its own. A send took about 20 ns with one reaction, and 90 ns among 200,000 unrelated
  ones (test/scale.stet).

## What's proved
Unless a line says otherwise, the proofs are checked for stand-in types of which only the traits are
known. They assume that your `mailbox` method returns, and that Stet's own collections are right.
- No message is lost, used twice or overtaken. After any series of sends, what was consumed from a
  mailbox, followed by what's still waiting there, is exactly what was put in it. So the firings and
  `into_waiting` together give back each message once, even if it can't be copied (proved.stet).
- No send is refused, and no call in the table panics or hangs, unless memory runs out
  (proved.stet).
- A send fires exactly when some reaction can, and fires the first such reaction. It takes the oldest
  message from each of that reaction's mailboxes, and nothing from any other.
- When a call returns, no reaction that could fire is left waiting.
- Every message waits in, and is taken from, the mailbox that its `mailbox` method gives. It's up to
  you that this method gives each case its own mailbox.
- The index that a send goes through lists just the reactions that name its mailbox, and no other
  reaction is tested for being ready.
- A send never asks the table of reactions for one that doesn't name its mailbox, even to skip it.
  That's proved with numbers as the mailboxes and labels (proved.stet). That the table itself does no
  extra work is only tested, among 200,000 reactions (test/scale.stet).
- `new` refuses a list exactly when one of its reactions names no mailbox, or names one twice.
  It reports the first such reaction, and which of the two is wrong with it.
- `waiting` and `waiting_count` report just what's waiting.
- `into_waiting` returns just what's waiting, once each, grouped by mailbox and oldest first.

Sharing among tasks, the wording of a `BadReaction` and the time that calls take are only tested.
The tests also compare the package with a slow model (tests/model.tests), run the example above in a
project of its own (test/readme.sh), and check that copying a `Joins` is refused (test/misuse.sh).
