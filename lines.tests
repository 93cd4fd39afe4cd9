// Keys A and B are complete for reaction 0, which matches mailboxes p and q. A's turn is first.
fn two_in_line() -> Lines<Char, Char> {
  var lines = Lines<Char, Char>.new()
  lines.join(0, 'A', 10, Set.of("pq".char_list()))
  lines.join(0, 'B', 20, Set.of("pq".char_list()))
  lines
}

test "each reaction has its own line, and the lowest turn is first" {
  lines = two_in_line()
  expect lines.first(0) == 'A' and lines.first(1) is none
}

test "a key moves back only if its next message is newer than the rest" {
  var lines = two_in_line()
  lines.update('p', 'A', 15)
  expect lines.first(0) == 'A'
  lines.update('p', 'A', 25)
  expect lines.first(0) == 'B'
  lines.update('q', 'A', 16)
  expect lines.first(0) == 'B'
}

test "a key keeps its turn when it loses a message from a mailbox that isn't matched" {
  var lines = two_in_line()
  lines.update('r', 'A', none)
  expect lines.first(0) == 'A'
}

test "a key leaves when a matched mailbox runs out, and nothing is kept once they all have" {
  var lines = two_in_line()
  lines.update('q', 'A', none)
  lines.update('p', 'A', 15)
  expect lines.first(0) == 'B'

  for mailbox in "pq".chars { lines.update(mailbox, 'B', none) }
  expect lines.first(0) is none
  for key in "AB".chars {
    expect lines.watchers.all((_, by_key) => by_key.get(key) is none)
  }
}

test "a line that a key leaves stops watching its other mailboxes, and other lines carry on" {
  var lines = two_in_line()
  lines.join(1, 'A', 30, Set.of("pr".char_list()))
  lines.update('q', 'A', none)
  expect lines.watchers['p'].get('A') == Set.of([1]) and lines.first(1) == 'A'
  expect lines.watchers['p'].get('B') == Set.of([0])
}
