test "a collection shrinks each time that it falls to a quarter, until its peak is too small" {
  var peak: Size = 0, shrunk_at = List<Size>()
  for left in reverse 0..128 {
    if should_shrink(edit peak, Size(left + 1), Size(left), 8) { shrunk_at.push(Size(left)) }
  }

  expect shrunk_at == [32, 8, 2] and peak == 2
}
