// The keys that are complete for each reaction, standing in line for its other mailboxes.
//
// A key's turn is the serial of the newest matched message that the reaction would take for it, and
// the lowest turn goes first.

import sorted { SortedMap }
import ./shrinking_map { ShrinkingMap }

pub type Lines<K: Key + Copy + Owned, Mailbox: Key + Copy + Owned> {
  lines: Map<Int, Line<K>>,  // By the reaction's position.
  // The reactions that are counting on a key's oldest message in a mailbox. Taking that message
  // then costs nothing for any other. One whose line the key has left is dropped when it's next
  // met.
  watchers: ShrinkingMap<(Mailbox, K), Set<Int>>,
}

pub fn Lines.new() -> Lines<K, Mailbox> { Lines { lines: Map(), watchers: ShrinkingMap.new() } }

// Returns the key whose turn it is, or none if no key is complete for the reaction.
pub fn Lines.first(self, at: Int) -> read K? { (try @lines.get(at)).first() }

// Puts a key that has just become complete in a reaction's line.
pub fn Lines.join(edit self, at: Int, key: K, turn: Int, matched: Set<Mailbox>) {
  @lines.get_or_insert_by(at, () => Line.new()).put(key, turn)
  for mailbox in matched {
    @watchers.entries.get_or_insert((mailbox, key), Set()).add(at)
  }
}

// Call this when a key's oldest message has left a mailbox, with the serial of its oldest there
// now. The key moves back in each line that was counting on that message, or leaves if there's no
// other.
pub fn Lines.update(edit self, mailbox: Mailbox, key: K, oldest: Int?) {
  watchers = @watchers.remove((mailbox, key)) else return
  for at in watchers {
    edit line = @lines.get(at) else panic("a watcher has a line")
    turn = line.remove(key) else continue
    serial = oldest else continue
    line.put(key, max(turn, serial))
    @watchers.entries.get_or_insert((mailbox, key), Set()).add(at)
  }
}

type Line<K: Key + Copy + Owned> { turns: ShrinkingMap<K, Int>, order: SortedMap<Int, K> }
  claim @order.is_valid()

fn Line.new() -> Line<K> { Line { turns: ShrinkingMap.new(), order: SortedMap.new() } }

fn Line.first(self) -> read K? { (try @order.first()).value }

fn Line.put(edit self, key: K, turn: Int) {
  @turns.entries[key] = turn
  _ = @order.put(turn, key)
}

// Returns the turn that the key had.
fn Line.remove(edit self, key: K) -> Int? {
  turn = try @turns.remove(key)
  _ = @order.remove(turn)
  turn
}
