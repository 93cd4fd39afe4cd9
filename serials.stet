// A serial says when a message was sent, and a later message gets a higher one.

import sorted { SortedMap }

// It would take 2^63 sends, or 2^48 messages waiting at once. A sum or a SortedMap would panic then
// anyway, but a claim can name this function, and so rule out every other panic. It's inline so
// that a program with no keys can prove that it's never reached.
pub inline fn too_many_messages() -> never { panic("there are too many messages to number") }

pub inline fn file_under<V: Owned>(edit filed: SortedMap<Int, V>, serial: Int, take value: V) {
  if filed.size >= Size.max_items() { too_many_messages() }
  put_with_room(edit filed, serial, value)
}

// The prover only finds that `put` can't panic when it's given the limit as a `require`.
fn put_with_room<V: Owned>(edit filed: SortedMap<Int, V>, serial: Int, take value: V) {
  require filed.size < Size.max_items()
  claim never panics

  _ = filed.put(serial, value)
}
