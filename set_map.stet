// A set for each key. Nothing is kept for an empty one, and each gives back room as its members go.

import ./room { should_shrink }
import ./shrinking_map { ShrinkingMap }

// It's far lower than a ShrinkingMap's, since there may be a set for every message that's waiting.
const least_to_shrink = 8

pub type SetMap<K: Key + Copy + Owned, V: Key + Copy + Owned> { sets: ShrinkingMap<K, Members<V>> }
  claim every _, members in @sets.entries { members.set.size > 0 }

type Members<V: Key + Copy + Owned> {
  set: Set<V>,
  peak: Size,  // For `should_shrink`.
}

pub fn SetMap.new() -> SetMap<K, V> {
  claim every key: K {
    every value: V { not result.has(key, value) }
  }

  SetMap { sets: ShrinkingMap.new() }
}

pub fn SetMap.get(self, key: K) -> read Set<V>? {
  claim every value: V { @has(key, value) == (result is some(set) and set.has(value)) }

  (try @sets.entries.get(key)).set
}

// Returns whether the value is new to the key's set.
pub fn SetMap.add(edit self, key: K, value: V) -> Bool {
  claim result == not (old self).has(key, value)
  claim every each: K {
    every other: V {
      @has(each, other) == ((old self).has(each, other) or (each == key and other == value))
    }
  }

  @sets.entries.get_or_insert_by(key, () => Members { set: Set(), peak: 0 }).set.add(value)
}

pub fn SetMap.remove(edit self, key: K, value: V) {
  claim every each: K {
    every other: V {
      @has(each, other) == ((old self).has(each, other) and (each != key or other != value))
    }
  }

  edit members = @sets.entries.get(key) else return
  before = members.set.size

  // A set goes with its last member. Most have just one, so it saves time not to empty it first.
  if before == 1 {
    if members.set.key_at(0) == value { _ = @sets.remove(key) }
    return
  }

  members.set.swap_remove(value)
  if should_shrink(edit members.peak, before, members.set.size, least_to_shrink) {
    members.set.shrink_to_fit()
  }
}

// Empties a key's set, and returns what it had.
pub fn SetMap.remove_all(edit self, key: K) -> Set<V> {
  claim every value: V { result.has(value) == (old self).has(key, value) }
  claim every each: K {
    every value: V {
      @has(each, value) == ((old self).has(each, value) and each != key)
    }
  }

  members = @sets.remove(key) else return Set()
  members.set
}

pub spec fn SetMap.has(self, key: K, value: V) -> Bool {
  @sets.entries.get(key) is some(members) and members.set.has(value)
}
