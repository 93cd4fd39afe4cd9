// A user's own claims can use the definitions that the package's are written in.
import joins {
  Message, addressed_to, are_grouped, is_amended, keeps_places, takes_oldest, with_key, without_key,
}

data Note { to: Int, key: Char, text: Int = 0 }

Note is Message {
  fn mailbox(self) -> Int { @to }
  fn match_key(self) -> Char? { @key }
}

test "the definitions about lists of messages can be imported from joins" {
  a = Note { to: 0, key: 'A' }
  b = Note { to: 0, key: 'B' }
  elsewhere = Note { to: 1, key: 'A' }
  amended = Note { ..a, text: 1 }

  claim addressed_to([a, elsewhere, b], 0) == [a, b]
  claim with_key([a, b, elsewhere], 'A') == [a, elsewhere]
  claim without_key([a, b, elsewhere], 'A') == [b]
  claim are_grouped([a, b, elsewhere]) and not are_grouped([a, elsewhere, b])
  claim takes_oldest([a, b], some('B'), b, [a]) and not takes_oldest([a, b], none, b, [a])
  claim keeps_places([a, b], 'A', [amended, b]) and not keeps_places([a, b], 'A', [b, amended])
  claim is_amended([a, b], 0, 'A', [elsewhere], [b]) and not is_amended([a, b], 0, 'A', [], [b])
}
