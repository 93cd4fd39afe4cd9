# Notes

## Open questions about the spec
None.

## Rules that must always hold
1. No message is lost or used twice. Each one that was sent is still waiting, or came back exactly
   once: by a firing, by a withdrawal, or from an amendment that gave it another key or mailbox. So a
   `Joins` can't be copied, or used once `into_waiting` has ended it.
2. A firing takes one message from every mailbox that its reaction names, and nothing else. Those
   from matched mailboxes all have the same key, and each is that key's oldest there. From an
   unmatched mailbox it takes the oldest, with any key or none.
3. When a call returns, no reaction could fire, for any key.
4. A message only ever waits in, or is taken from, its own mailbox.
5. When several reactions could fire, the one that was declared first does. When several keys are
   complete for it, the one whose newest matched message was sent earliest wins, counting only the
   messages that would be taken. So runs repeat exactly.
6. A send examines only the reactions that name its mailbox. Correcting a key's place in another
   reaction's line doesn't count as examining that reaction.
7. A withdrawal returns all of a key's waiting messages in the order that they were sent. The others
   keep their order, and nothing fires.
8. No send, withdrawal, amendment or look at one key searches through other keys' messages, and
   memory follows what's waiting, and not how many keys have come and gone, or the mailboxes and
   lines that a key has left.
9. A program that uses no keys compiles unchanged. So `Reaction` gains no field and `BadReaction` no
   case, since a pattern that lists them all would stop compiling. The exception is that the name
   `match_key` is taken: a message with its own method of that name has to rename it. Programs with
   keys come first, and they need `Message` to have that member.
10. A new address or amount never costs an order its place. An amended message counts as sent when it
    first was, in lists, firings, the turns of complete keys and withdrawals. The exception is an
    amendment that gives a message another key or mailbox. That message is withdrawn and handed back,
    and the key's others are amended.
11. An amendment's change is made once to each of the key's messages that are waiting in the mailbox,
    and to no other message.
12. An ordinary program can be released with no proof of its own, whatever its types. So a function
    with a `proved require` is `internal`, and never `pub`, even in a private module. Otherwise every
    release that reached it would have to prove the package's claims again. A program that asks for
    any proof still does, so keep each proof small enough to pass at other types than ours.

## Other rules that a user would notice
- Every value of the mailbox type is a mailbox, so a send is never refused. A message whose mailbox
  no reaction names waits until it's withdrawn, or `into_waiting` returns it.
- A mailbox has no limit on its size.
- Two reactions may have the same label, or the same mailboxes.
- A reaction can't name a mailbox twice, even once as matched and once as unmatched.
- If several reactions are bad, the first is reported, by its index from 0.
- `into_waiting` groups the messages by mailbox, with each mailbox's oldest first.
- An amendment's change can't fail, so check a new address or amount before amending.
