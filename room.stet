// When a Map or a Set gives back the room that it once needed.

// Call this after a removal, with the sizes before and after it. It returns whether to shrink the
// collection now, which is once three quarters of it have gone, so the cost per removal is
// constant.
//
// `peak` is the most that it has been seen to hold since it last shrank. If that's under `least`,
// it isn't worth shrinking, since it would soon grow again.
pub inline fn should_shrink(edit peak: Size, before: Size, after: Size, least: Size) -> Bool {
  peak = max(peak, before)
  if peak < least or after > peak / 4 { return false }
  peak = after
  true
}
