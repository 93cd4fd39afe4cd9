// A Map keeps the room that it once needed. This one gives it back as its entries go, so that a
// rush of keys doesn't hold memory forever.

// A smaller map isn't worth shrinking, since it would soon grow again.
const least_to_shrink = 64

pub type ShrinkingMap<K: Key + Copy + Owned, V: Owned> {
  pub entries: Map<K, V>,  // Remove them with `remove`.
  peak: Size,              // The most that it has been seen to hold since it last shrank.
}

pub fn ShrinkingMap.new() -> ShrinkingMap<K, V> { ShrinkingMap { entries: Map(), peak: 0 } }

// It shrinks once three quarters of the entries have gone, so the cost per removal is constant.
pub fn ShrinkingMap.remove(edit self, key: K) -> V? {
  @peak = max(@peak, @entries.size)
  removed = @entries.swap_remove(key)
  if @peak >= least_to_shrink and @entries.size <= @peak / 4 {
    @entries.shrink_to_fit()
    @peak = @entries.size
  }

  removed
}
