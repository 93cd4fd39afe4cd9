# Notes

## Open questions about the spec
- **Does moving a key in another reaction's line count as examining that reaction?** In the ticket's
  case 3, a cancellation takes a payment that `ship` was counting on, though `ship` doesn't name
  cancellations. Either that send corrects the key's turn for `ship`, or a later courier has to
  search past every key that went stale, which the ticket rules out. So the send corrects it, in just
  the lines that the key is standing in. It doesn't read those reactions or try to fire them.

## Rules that must always hold
1. No message is lost or used twice. Each one that was sent is still waiting, or came back exactly
   once, by a firing or a withdrawal. So a `Joins` can't be copied, or used once `into_waiting` has
   ended it.
2. A firing takes one message from every mailbox that its reaction names, and nothing else. Those
   from matched mailboxes all have the same key, and each is that key's oldest there. From an
   unmatched mailbox it takes the oldest, with any key or none.
3. When a call returns, no reaction could fire, for any key.
4. A message only ever waits in, or is taken from, its own mailbox.
5. When several reactions could fire, the one that was declared first does. When several keys are
   complete for it, the one whose newest matched message was sent earliest wins, counting only the
   messages that would be taken. So runs repeat exactly.
6. A send examines only the reactions that name its mailbox.
7. A withdrawal returns all of a key's waiting messages in the order that they were sent. The others
   keep their order, and nothing fires.
8. No send, withdrawal or look at one key searches through other keys' messages, and memory follows
   what's waiting, and not how many keys have come and gone.
9. A program that uses no keys compiles unchanged. So `Reaction` gains no field and `BadReaction` no
   case, since a pattern that lists them all would stop compiling.

## Other rules that a user would notice
- Every value of the mailbox type is a mailbox, so a send is never refused. A message whose mailbox
  no reaction names waits until it's withdrawn, or `into_waiting` returns it.
- A mailbox has no limit on its size.
- Two reactions may have the same label, or the same mailboxes.
- A reaction can't name a mailbox twice, even once as matched and once as unmatched.
- If several reactions are bad, the first is reported, by its index from 0.
- `into_waiting` groups the messages by mailbox, with each mailbox's oldest first.
