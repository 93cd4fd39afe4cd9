// A Map keeps the room that it once needed. This one gives it back as its entries go, so that a
// rush of keys doesn't hold memory forever.

import ./room { should_shrink }

const least_to_shrink = 64

pub type ShrinkingMap<K: Key + Copy + Owned, V: Owned> {
  pub entries: Map<K, V>,  // Remove them with `remove`.
  peak: Size,              // For `should_shrink`.
}

pub fn ShrinkingMap.new() -> ShrinkingMap<K, V> { ShrinkingMap { entries: Map(), peak: 0 } }

pub fn ShrinkingMap.remove(edit self, key: K) -> V? {
  before = @entries.size
  removed = @entries.swap_remove(key)
  if should_shrink(edit @peak, before, @entries.size, least_to_shrink) { @entries.shrink_to_fit() }
  removed
}
