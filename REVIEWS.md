# Reviews

## 2027-01-06, at 1b62584
One bug. No call gave a wrong answer or panicked.

### Bug: a program whose key is a plain variant can't be released
Make a project with `stet new . tool empty`, add this package as README.md says, and put this in
src/main.stet. A build tool would match jobs to workers this way.

```stet
import local/joins { Joins, KeyedReaction, Message }

type K = linux | mac | windows
data Letter { to: Int, key: K }

Letter is Message {
  fn mailbox(self) -> Int { @to }
  fn match_key(self) -> K? { some(@key) }
}

fn main() {
  var joins = Joins<Int, Letter>.with_keys([
    KeyedReaction { label: 0, mailboxes: [:matched(0), :matched(1)] },
  ])

  for to in [0, 1] { Console.print("{joins.send(Letter { to, key: :mac }) is none}") }
}
```

- **Right answer:** it proves and releases, since README.md allows a key "of any type that can be a
  Map's key", and SPEC.md asks for a package that other programs import.
- **What happened:** `stet run` rightly prints true and false. But `stet prove --thorough` says NOT
  READY, and `stet release` builds nothing: "3 claims aren't proved", at joins.stet:290,
  proofs/joins.stet:341 and proofs/queue.stet:17. All are the package's, and for each "the search
  reached its limit".
- **Other keys that fail to prove:** `linux | mac` and `Bool` (the last two of those claims), `Int?`
  (the last), and a variant of ten plain cases (proofs/joins.stet:224 and 341, and store.stet:25).
- **Keys that prove:** `Int`, `u64`, `Text` and `[u8; 16]` in this program, and a Decimal, a tuple, a
  record and `x | y(Int)` in similar ones. So do the demo, README.md's first two examples, and
  programs with no keys whose mailbox is a `Bool`, a `Text` or a variant.

### For the owner to decide
1. **An amendment can cost an order its message.** With mailboxes picked by address, redirecting a
   parcel from Leeds to York fails with `Misfiled`. A caller that just logged the failure had lost the
   parcel, and the log didn't say which. README.md and NOTES.md's open question describe this, but the
   ticket says that a new address never costs an order its place.
2. **Reactions that match the same mailbox multiply the cost.** 100,000 complete orders took 89 MB and
   0.2 s with one shipping reaction, and 1.5 GB and 5 s with one for each of 100 depots. With a
   reaction `[:matched(jobs), :unmatched(worker n)]` for each of 10,000 workers, firing 10,000 jobs of
   one key took 9 s, and twice as many of both took 33 s. README.md names the work, but not the memory.
3. **A key can keep more room than README.md says.** With one reaction on 500 matched mailboxes, send
   each of 20,000 keys to the first mailbox, and then to all 500. The 20,000 messages that are left
   took 328 MB, against at most 13 MB when sent alone. Few programs have a reaction that wide.

### What else was tried
- 1.8 million random sends, withdrawals, looks and amendments, some of them misfiling, against a model
  written apart from the tests' own. They had up to 6 reactions, 9 mailboxes and 400 keys, and all
  agreed, including 136,000 firings.
- Empty and accented text, extreme Ints and `none` as keys, and messages that are unique, hold a NaN,
  are 60 KB inline or own 20 MB. A change that can fail is refused by the compiler.
- A million orders sent, amended and shipped in shuffled order (8 s), and the same with keys that
  differ only in their high bits (9 s). A million orders with one key, one key in 500,000 mailboxes,
  and a million messages with no key behind one that has a key each took under 2 s. Five million
  orders passed through in constant memory.
- What README.md calls proved. The claims of `amend` would still hold if it swapped two of the key's
  own messages, and those about a whole run leave out amendments. The model found no fault in either.
