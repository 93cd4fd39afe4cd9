test "shrinking keeps the entries that are left" {
  var squares = ShrinkingMap<Int, Int>.new()
  for n in 0..300 { squares.entries[n] = n * n }
  for n in 0..298 { expect squares.remove(n) == n * n }
  expect squares.remove(0) is none and squares.peak < least_to_shrink
  expect squares.entries == Map.of_pairs([(298, 298 * 298), (299, 299 * 299)])
}
