# Notes

## Open questions about the spec
- **Should a payment be matched with the parcel of its own order?** The spec says that a firing takes
  the oldest message of each mailbox, so messages are never matched by what they hold. A caller that
  needs that keeps one `Joins` for each order.
- **What does a reaction that names a mailbox twice mean?** It could want one message or two, and the
  spec only speaks of "the oldest message from every mailbox it names". It's refused, so either
  meaning can be added later without changing a program that works today.
- **Can reactions be added or removed later?** The spec has them declared, so they're fixed when the
  `Joins` is made.
- **Should a reaction that can never fire be refused?** After `[:jobs, :workers]`, a later
  `[:jobs, :workers, :licenses]` never fires, and licenses pile up with no warning. The spec lets one
  reaction starve another, so it's accepted.
- **Should the package check that each mailbox holds just one case?** It trusts the message's
  `mailbox` method, so if that gives two cases one mailbox, a firing can hold the wrong case. A check
  would also refuse mailboxes that are picked by a number, as one for each build target is.
- **Will thousands of reactions share one mailbox?** A send to it may try them all, as the spec
  allows. With 20,000 that's about 0.1 ms a send. Avoiding it would take a more complex index.
- **Do messages of a `must finish` type have to be accepted?** They don't compile today, since a
  `Joins` can be dropped with messages still in it.

## Rules that must always hold
1. No message is lost or used twice. Each one that was sent is still waiting, or was consumed by
   exactly one firing. So a `Joins` can't be copied, or used once `into_waiting` has ended it.
2. A firing takes the oldest message of every mailbox that its reaction names, and nothing else.
3. When a call returns, no reaction that could fire is left waiting.
4. A message only ever waits in, or is taken from, its own mailbox.
5. When several reactions could fire, the one that was declared first does, so runs repeat exactly.
6. A send examines only the reactions that name its mailbox.

## Other rules that a user would notice
- Every value of the mailbox type is a mailbox, so a send is never refused. A message whose mailbox
  no reaction names waits until `into_waiting` returns it.
- A mailbox has no limit on its size.
- Two reactions may have the same label, or the same mailboxes.
- If several reactions are bad, `new` reports the first, by its index from 0.
- `into_waiting` groups the messages by mailbox, with each mailbox's oldest first.
