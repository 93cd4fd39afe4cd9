# Notes

## Open questions about the spec
None.

## Rules that must always hold
1. No message is lost or used twice. Each one that was sent is still waiting, or was handed back
   exactly once. So a `Joins` can't be copied, or used once `into_waiting` has ended it.
2. A firing takes one message from every mailbox that its reaction names, and nothing else. Those
   from matched mailboxes all have the same key, and each is that key's oldest there. From an
   unmatched mailbox it takes the oldest, with any key or none.
3. When a call returns, no reaction could fire, for any key.
4. A message only ever waits in, or is taken from, its own mailbox.
5. When several reactions could fire, the one that was declared first does. When several keys are
   complete for it, the one whose newest matched message was sent earliest wins, counting only the
   messages that would be taken. So runs repeat exactly.
6. A send examines only the reactions that name its mailbox. Correcting a key's place in another
   reaction's line doesn't count as examining that reaction.
7. A withdrawal returns all of a key's waiting messages in the order that they were sent. The others
   keep their order, and nothing fires.
8. An amendment makes its change once to each of the key's messages that are waiting in the mailbox,
   and to no other. Each still counts as sent when it first was, in lists, firings, the turns of
   complete keys and withdrawals, so a new address or amount never costs an order its place. The
   exception is a message that's given another key or mailbox. It's withdrawn and handed back, and
   the key's others are still amended.
9. No send, withdrawal, amendment or look at one key searches through other keys' messages, and
   memory follows what's waiting, and not how many keys have come and gone, or the mailboxes and
   lines that a key has left.
10. A program that uses no keys compiles without a word about them, even if it lists every field of
    `Reaction` and every case of `BadReaction`. It just can't have a method of its own called
    `match_key` on its messages.
11. A program that asks for no proof can be released, whatever its types.

## Other rules that a user would notice
- Every value of the mailbox type is a mailbox. A message whose mailbox no reaction names waits until
  it's withdrawn, or `into_waiting` returns it.
- A mailbox has no limit on its size.
- Two reactions may have the same label, or the same mailboxes.
- Naming a mailbox once as matched and once as unmatched counts as naming it twice.
- A `BadReaction` gives the reaction's index, counting from 0.
- An amendment's change can't fail, so check a new address or amount before amending.
