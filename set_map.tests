test "shrinking keeps the members that are left, and other keys' sets" {
  var sets = SetMap<Char, Int>.new()
  for n in 0..20 { expect sets.add('A', n) }
  expect sets.add('B', 0) and not sets.add('B', 0)

  for n in 0..18 { sets.remove('A', n) }
  expect sets.sets.entries['A'].peak == 5
  expect sets.remove_all('A') == Set.of([18, 19]) and sets.remove_all('B') == Set.of([0])
}

test "a key goes with its last member, and removing what isn't there does nothing" {
  var sets = SetMap<Char, Int>.new()
  expect sets.add('A', 1)
  sets.remove('A', 2)
  sets.remove('B', 1)
  expect sets.get('A') == Set.of([1]) and sets.get('B') is none

  sets.remove('A', 1)
  expect sets.sets.entries.is_empty() and sets.remove_all('A').is_empty()
}
