// The keys that are complete for each reaction, standing in line for its other mailboxes.
//
// A key's turn is the serial of the newest matched message that the reaction would take for it, and
// the lowest turn goes first.
//
// A function with a `proved require` is `internal`, and never `pub`, even in this private module.
// Otherwise every release that reached it would have to prove the package's claims again.

import sorted { SortedMap }
import ./serials { file_under }
import ./set_map { SetMap }
import ./shrinking_map { ShrinkingMap }

pub type Lines<K: Key + Copy + Owned, Mailbox: Key + Copy + Owned> {
  lines: Map<Int, Line<K, Mailbox>>,  // By the reaction's position.
  // The reactions that are counting on a key's oldest message in a mailbox. Taking that message
  // then costs nothing for any other. Nothing is kept for a line that the key has left.
  watchers: Map<Mailbox, SetMap<K, Int>>,
}
  claim every at: Int {
    every key: K {
      every mailbox: Mailbox {
        if is_watcher(@watchers, at, mailbox, key) { @lines.has(at) }
      }
    }
  }

pub fn Lines.new() -> Lines<K, Mailbox> {
  claim every at: Int {
    every key: K { result.turn(at, key) is none }
  }

  claim every at: Int {
    every key: K {
      every mailbox: Mailbox { not result.watches(at, mailbox, key) }
    }
  }

  Lines { lines: Map(), watchers: Map() }
}

// Returns the key whose turn it is, or none if no key is complete for the reaction.
pub fn Lines.first(self, at: Int) -> read K? {
  claim @is_at_head(at, result)

  (try @lines.get(at)).first()
}

// Puts a key that has just become complete in a reaction's line.
internal fn Lines.join(edit self, at: Int, key: K, turn: Int, matched: Set<Mailbox>) {
  proved require @turn(at, key) is none and every other: K { @turn(at, other) != turn }
  claim every each: Int {
    every other: K {
      @turn(each, other)
        == if each == at and other == key { turn } else { (old self).turn(each, other) }
    }
  }

  claim every each: Int {
    every other: K {
      every mailbox: Mailbox {
        @watches(each, mailbox, other)
          == ((old self).watches(each, mailbox, other)
            or (each == at and other == key and matched.has(mailbox)))
      }
    }
  }

  @lines.get_or_insert_by(at, () => Line.new(matched)).put(key, turn)
  for mailbox in matched {
    invariant every each: Int {
      every other: K {
        every watched: Mailbox {
          is_watcher(@watchers, each, watched, other)
            == ((old self).watches(each, watched, other)
              or (each == at and other == key and matched.has(watched) and not _rest.has(watched)))
        }
      }
    }

    _ = @watchers.get_or_insert_by(mailbox, () => SetMap.new()).add(key, at)
  }
}

// Call this when a key's oldest message has left a mailbox, with the serial of its oldest there
// now. The key moves back in each line that was counting on that message, or leaves if there's no
// other.
internal fn Lines.update(edit self, mailbox: Mailbox, key: K, oldest: Int?) {
  proved require every at: Int {
    if oldest is not none and @watches(at, mailbox, key) {
      every other: K { other == key or @turn(at, other) != oldest }
    }
  }

  claim @has_moved_key(old self, mailbox, key, oldest)

  if oldest is some(serial) { @move_back(mailbox, key, serial) } else { @leave(mailbox, key) }
}

fn Lines.move_back(edit self, mailbox: Mailbox, key: K, oldest: Int) {
  proved require every at: Int {
    if @watches(at, mailbox, key) {
      every other: K { other == key or @turn(at, other) != oldest }
    }
  }

  claim @has_moved_key(old self, mailbox, key, oldest)

  by_key = @watchers.get(mailbox) else return
  reactions = by_key.get(key) else return
  for at in reactions {
    invariant every each: Int { @lines.has(each) == (old @lines).has(each) }
    invariant every each: Int {
      every other: K {
        turn_in(@lines, each, other)
          == if other == key and reactions.has(each) and not _rest.has(each) {
            moved((old self).turn(each, key), oldest)
          } else {
            (old self).turn(each, other)
          }
      }
    }

    edit line = @lines.get(at) else panic("a watcher has a line")
    line.move_back(key, oldest)
  }
}

// Takes a key out of each line that's watching a mailbox.
fn Lines.leave(edit self, mailbox: Mailbox, key: K) {
  claim @has_moved_key(old self, mailbox, key, none)

  edit by_key = @watchers.get(mailbox) else return
  reactions = by_key.remove_all(key)
  for at in reactions {
    invariant every each: Int { @lines.has(each) == (old @lines).has(each) }
    invariant every each: Int {
      every other: K {
        turn_in(@lines, each, other)
          == if other == key and reactions.has(each) and not _rest.has(each) {
            none
          } else {
            (old self).turn(each, other)
          }
      }
    }

    invariant every each: Int {
      every other: K {
        every watched: Mailbox {
          if other != key or not reactions.has(each) {
            is_watcher(@watchers, each, watched, other) == (old self).watches(each, watched, other)
          } else if is_watcher(@watchers, each, watched, other) {
            (old self).watches(each, watched, other) and watched != mailbox
          }
        }
      }
    }

    edit line = @lines.get(at) else panic("a watcher has a line")
    _ = line.remove(key)
    stop_watching(edit @watchers, at, key, line.matched, mailbox)
  }
}

// Stops a reaction from watching a key in its other mailboxes. It costs no more than joining did.
fn stop_watching<K: Key + Copy + Owned, Mailbox: Key + Copy + Owned>(
  edit watchers: Map<Mailbox, SetMap<K, Int>>,
  at: Int,
  key: K,
  matched: Set<Mailbox>,
  emptied: Mailbox,
) {
  claim loses_only(old watchers, watchers, at, key)

  for mailbox in matched {
    if mailbox != emptied and edit watchers.get(mailbox) is some(by_key) { by_key.remove(key, at) }
  }
}

type Line<K: Key + Copy + Owned, Mailbox: Key + Copy + Owned> {
  turns: ShrinkingMap<K, Int>,
  order: SortedMap<Int, K>,
  matched: Set<Mailbox>,  // A copy, since a send may not read a reaction that it doesn't examine.
}
  claim @order.is_valid() and @order.size == @turns.entries.size
  claim every key, turn in @turns.entries { @order.value_of(turn) == key }
  claim every entry in @order.entries() { @turns.entries.get(entry.value) == entry.key }

fn Line.new(take matched: Set<Mailbox>) -> Line<K, Mailbox> {
  claim every key: K { result.turn(key) is none }

  Line { turns: ShrinkingMap.new(), order: SortedMap.new(), matched }
}

fn Line.first(self) -> read K? {
  claim if result is none {
    every key: K { @turn(key) is none }
  }

  claim if result is some(first) {
    @turn(first) is some(lowest) and every key: K {
      if key != first and @turn(key) is some(turn) { lowest < turn }
    }
  }

  (try @order.first()).value
}

fn Line.put(edit self, key: K, turn: Int) {
  proved require @turn(key) is none and every other: K { @turn(other) != turn }
  claim every other: K {
    @turn(other) == if other == key { turn } else { (old self).turn(other) }
  }

  @turns.entries[key] = turn
  file_under(edit @order, turn, key)
}

// Returns the turn that the key had.
fn Line.remove(edit self, key: K) -> Int? {
  claim result == (old self).turn(key)
  claim every other: K {
    @turn(other) == if other == key { none } else { (old self).turn(other) }
  }

  turn = try @turns.remove(key)
  _ = @order.remove(turn)
  turn
}

fn Line.move_back(edit self, key: K, oldest: Int) {
  proved require every other: K { other == key or @turn(other) != oldest }
  claim every other: K {
    @turn(other)
      == if other == key { moved((old self).turn(key), oldest) } else { (old self).turn(other) }
  }

  turn = @remove(key) else return
  @put(key, max(turn, oldest))
}

// The claims above are written in terms of these definitions, which are never compiled.

// A key's turn in a reaction's line, or none if it isn't standing there.
pub spec fn Lines.turn(self, at: Int, key: K) -> Int? { turn_in(@lines, at, key) }

pub spec fn Lines.watches(self, at: Int, mailbox: Mailbox, key: K) -> Bool {
  is_watcher(@watchers, at, mailbox, key)
}

// Whether a key has the lowest turn in a reaction's line, or if it's none, that the line is empty.
pub spec fn Lines.is_at_head(self, at: Int, first: K?) -> Bool {
  if first is some(key) {
    @turn(at, key) is some(lowest) and every other: K {
      if other != key and @turn(at, other) is some(turn) { lowest < turn }
    }
  } else {
    every key: K { @turn(at, key) is none }
  }
}

// Whether just this key has moved, in just the lines that were watching the mailbox.
pub spec fn Lines.has_moved_key(
  self,
  before: Lines<K, Mailbox>,
  mailbox: Mailbox,
  key: K,
  oldest: Int?,
) -> Bool {
  (every at: Int {
    every other: K {
      @turn(at, other)
        == if other == key and before.watches(at, mailbox, key) {
          moved(before.turn(at, key), oldest)
        } else {
          before.turn(at, other)
        }
    }
  })
    and every at: Int {
      every other: K {
        every watched: Mailbox {
          if other != key or @turn(at, key) is not none {
            @watches(at, watched, other) == before.watches(at, watched, other)
          } else if @watches(at, watched, other) {
            before.watches(at, watched, other) and (watched != mailbox or oldest is not none)
          }
        }
      }
    }
}

// A key's turn, once one of its matched mailboxes has a different oldest message.
pub spec fn moved(turn: Int?, oldest: Int?) -> Int? {
  if turn is some(before) and oldest is some(serial) { max(before, serial) } else { none }
}

spec fn Line.turn(self, key: K) -> Int? { @turns.entries.get(key) }

spec fn turn_in<K: Key + Copy + Owned, Mailbox: Key + Copy + Owned>(
  lines: Map<Int, Line<K, Mailbox>>,
  at: Int,
  key: K,
) -> Int? {
  if lines.get(at) is some(line) { line.turn(key) } else { none }
}

// Whether nothing new is watched, and only one reaction may have stopped watching, for one key.
spec fn loses_only<K: Key + Copy + Owned, Mailbox: Key + Copy + Owned>(
  before: Map<Mailbox, SetMap<K, Int>>,
  after: Map<Mailbox, SetMap<K, Int>>,
  at: Int,
  key: K,
) -> Bool {
  every each: Int {
    every other: K {
      every mailbox: Mailbox {
        is_watcher(after, each, mailbox, other) == is_watcher(before, each, mailbox, other)
          or (each == at and other == key and not is_watcher(after, each, mailbox, other))
      }
    }
  }
}

spec fn is_watcher<K: Key + Copy + Owned, Mailbox: Key + Copy + Owned>(
  watchers: Map<Mailbox, SetMap<K, Int>>,
  at: Int,
  mailbox: Mailbox,
  key: K,
) -> Bool {
  watchers.get(mailbox) is some(by_key) and by_key.has(key, at)
}
