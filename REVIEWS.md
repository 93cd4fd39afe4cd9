# Reviews

## 2027-01-06, at 1b62584
One bug. No call gave a wrong answer or panicked.

### Bug: a program whose key is a plain variant can't be released
Make a project with `stet new . tool empty`, add this package as README.md says, and put this in
src/main.stet. A build tool would match jobs to workers this way.

```stet
import local/joins { Joins, KeyedReaction, Message }

type K = linux | mac | windows
data Letter { to: Int, key: K }

Letter is Message {
  fn mailbox(self) -> Int { @to }
  fn match_key(self) -> K? { some(@key) }
}

fn main() {
  var joins = Joins<Int, Letter>.with_keys([
    KeyedReaction { label: 0, mailboxes: [:matched(0), :matched(1)] },
  ])

  for to in [0, 1] { Console.print("{joins.send(Letter { to, key: :mac }) is none}") }
}
```

- **Right answer:** it proves and releases, since README.md allows a key "of any type that can be a
  Map's key", and SPEC.md asks for a package that other programs import.
- **What happened:** `stet run` rightly prints true and false. But `stet prove --thorough` says NOT
  READY, and `stet release` builds nothing: "3 claims aren't proved", at joins.stet:290,
  proofs/joins.stet:341 and proofs/queue.stet:17. All are the package's, and for each "the search
  reached its limit".
- **Other keys that fail to prove:** `linux | mac` and `Bool` (the last two of those claims), `Int?`
  (the last), and a variant of ten plain cases (proofs/joins.stet:224 and 341, and store.stet:25).
- **Keys that prove:** `Int`, `u64`, `Text` and `[u8; 16]` in this program, and a Decimal, a tuple, a
  record and `x | y(Int)` in similar ones. So do the demo, README.md's first two examples, and
  programs with no keys whose mailbox is a `Bool`, a `Text` or a variant.

### For the owner to decide
1. **An amendment can cost an order its message.** With mailboxes picked by address, redirecting a
   parcel from Leeds to York fails with `Misfiled`. A caller that just logged the failure had lost the
   parcel, and the log didn't say which. README.md and NOTES.md's open question describe this, but the
   ticket says that a new address never costs an order its place.
2. **Reactions that match the same mailbox multiply the cost.** 100,000 complete orders took 89 MB and
   0.2 s with one shipping reaction, and 1.5 GB and 5 s with one for each of 100 depots. With a
   reaction `[:matched(jobs), :unmatched(worker n)]` for each of 10,000 workers, firing 10,000 jobs of
   one key took 9 s, and twice as many of both took 33 s. README.md names the work, but not the memory.
3. **A key can keep more room than README.md says.** With one reaction on 500 matched mailboxes, send
   each of 20,000 keys to the first mailbox, and then to all 500. The 20,000 messages that are left
   took 328 MB, against at most 13 MB when sent alone. Few programs have a reaction that wide.

### What else was tried
- 1.8 million random sends, withdrawals, looks and amendments, some of them misfiling, against a model
  written apart from the tests' own. They had up to 6 reactions, 9 mailboxes and 400 keys, and all
  agreed, including 136,000 firings.
- Empty and accented text, extreme Ints and `none` as keys, and messages that are unique, hold a NaN,
  are 60 KB inline or own 20 MB. A change that can fail is refused by the compiler.
- A million orders sent, amended and shipped in shuffled order (8 s), and the same with keys that
  differ only in their high bits (9 s). A million orders with one key, one key in 500,000 mailboxes,
  and a million messages with no key behind one that has a key each took under 2 s. Five million
  orders passed through in constant memory.
- What README.md calls proved. The claims of `amend` would still hold if it swapped two of the key's
  own messages, and those about a whole run leave out amendments. The model found no fault in either.

## 2027-01-06, a second review, at 6e17f22
Two bugs. No call gave a wrong answer or panicked. Each program below is src/main.stet in a project
made as above.

### Bug 1: an ordinary order system can't be released, even with `Text` or `Int` keys
This ends as the bug above does, but with keys that the first review and README.md list as passing.
So the message's type matters too, and a fix should be tried on both reviews' programs.

```stet
import local/joins { Joins, KeyedReaction, Message }

data Payment { order: Text, cents: Int }
data Parcel { order: Text, address: Text }
type Event = payment(Payment) | parcel(Parcel) | courier(Text)
type Inbox = payments | parcels | couriers

Event is Message {
  fn mailbox(self) -> Inbox {
    match self {
      :payment(_) => :payments
      :parcel(_) => :parcels
      :courier(_) => :couriers
    }
  }

  fn match_key(self) -> Text? {
    match self {
      :payment(payment) => payment.order
      :parcel(parcel) => parcel.order
      :courier(_) => none
    }
  }
}

fn main() {
  var orders = Joins<Text, Event>.with_keys([
    KeyedReaction {
      label: "ship",
      mailboxes: [:matched(:payments), :matched(:parcels), :unmatched(:couriers)],
    },
  ])

  _ = orders.send(:payment(Payment { order: "A", cents: 80 }))
  _ = orders.send(:parcel(Parcel { order: "A", address: "Leeds" }))
  if orders.send(:courier("Al")) is some(firing) { Console.print(firing.label) }
}
```

- **Right answer:** it proves and releases. It's the order system that SPEC.md and TICKET.md describe.
- **What happened:** `stet run` rightly prints ship. But `stet prove --thorough` says NOT READY, and
  `stet release` builds nothing: "the claim at deps/local.joins/store.stet:25 isn't proved". The search
  reached its limit, for `Store.take_oldest<Event>`. A second try ended the same way.
- **With `Int` keys** it releases, until it grows. Add the cases `cancellation(Cancellation)`, keyed by
  the order in `data Cancellation { order: Int, reason: Text }`, and `auditor(Text)`, with no key, each
  in a mailbox of its own. The release then fails at the same claim.
- **With `Text` keys and more calls** it fails at proofs/queue.stet:38 too. That program had an `F64`
  in `Parcel` and a variant for its labels, and it also withdrew, looked and ended.
- All three fail at 4506c29 too, from before there were amendments.

### Bug 2, minor: a program with no keys stops compiling if it has its own `match_key`
```stet
import local/joins { Joins, Message, Reaction }

data Letter { to: Int, order: Int }

fn Letter.match_key(self) -> Text { "order {@order}" }

Letter is Message {
  fn mailbox(self) -> Int { @to }
}

fn main() {
  var joins = Joins<Int, Letter>.new([Reaction { label: 0, mailboxes: [0] }])
  firing = joins.send(Letter { to: 0, order: 7 }) else return
  Console.print(firing.messages[0].match_key())
}
```

- **Right answer:** it prints "order 7", as it does at 4d31450, from before there were keys. NOTES.md's
  rule 9 says that a program that uses no keys compiles unchanged.
- **What happened:** "error: two-meanings: `Letter.match_key` has the name of the member `match_key`".
  Few programs have a method of that name, and the error says to rename it. A field of that name is fine.

### For the owner to decide
1. **Forgetting `match_key` stops every order, with no warning.** Take it out of a program whose
   reaction is `[:matched(0), :matched(1)]`. `stet check` passes, `with_keys` succeeds, and a message
   to each mailbox just queues. That follows README.md's rules, but such a reaction can never fire.
2. **README.md's warning about releases names only types of key,** and says that `Int` and `Text` have
   passed. A reader would take those as safe, and bug 1 shows that they aren't.

### What else was tried
- Programs with no keys. Five cases holding records, floats and lists released, with a variant or a
  `Text` as the mailbox. A plain variant that's its own mailbox proved under `must not panic`.
- README.md's second example proved with `Text` keys, and so did a program with three cases and `Int`
  keys that also amended, withdrew, looked and ended. The package's own `stet release` passed.
- Two million sends, amendments and withdrawals from several cores, through a locked port. The amounts
  added up, and no firing mixed keys.
- 100,000 unique messages with a cleanup, through firings, withdrawals, misfiling and `into_waiting`.
  Each came back once, and was cleaned up once, afterward. Messages with no fields work too.
- A change that sleeps past its task's deadline still amends each message once. The compiler refuses a
  change that calls the same `Joins`, a `tasks.isolated` that could leave one half amended by a panic,
  and a key with an `==` of its own.
- Forty rushes of 200,000 messages, each in a new mailbox, that were fired or withdrawn down to a
  scattered few or none. They peaked at 113 MB at most, against 65 MB for one rush. Eight million looks,
  amendments and withdrawals of absent keys kept no memory.
- Programs that don't amend, with keys and without, give the same totals as at 4506c29, and run as
  fast, within this machine's noise.
