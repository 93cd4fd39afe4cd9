// Each reaction waits on the characters of one string, which is also its label.
fn table_of(words: [Str]) -> ReactionTable<Text, Char> {
  ReactionTable.new(words.map(word => Reaction<Text, Char> {
    label: word,
    mailboxes: word.char_list(),
  }))
}

test "a mailbox leads to just the reactions that name it, in the order they were declared" {
  reactions = table_of(["ab", "c", "ca", "ab"])
  expect reactions.naming('a') == [0, 2, 3]
  expect reactions.naming('b') == [0, 3]
  expect reactions.naming('c') == [1, 2]
  expect reactions.naming('d').is_empty()
}

test "there may be no reactions at all" { expect table_of([]).naming('a').is_empty() }

test "a reaction has to name a mailbox" { expect table_of(["ab", ""]) fails :names_no_mailbox(1) }

test "a reaction can't name a mailbox twice" {
  expect table_of(["ab", "b", each("aa", "aba", "cabb")]) fails :repeats_a_mailbox(2)
}

test "the first bad reaction is the one that's reported" {
  expect table_of(["aa", ""]) fails :repeats_a_mailbox(0)
  expect table_of(["", "aa"]) fails :names_no_mailbox(0)
}

// The same, where a capital letter is a matched mailbox.
fn keyed_table_of(words: [Str]) -> ReactionTable<Text, Char> {
  ReactionTable.with_keys(words.map(word => KeyedReaction<Text, Char> {
    label: word,
    mailboxes: word.chars.map(letter => if letter is 'A'..='Z' {
      Marked.matched(letter.lower_ascii())
    } else {
      Marked.unmatched(letter)
    }),
  }))
}

test "each reaction marks its own mailboxes: none, one, some or all" {
  reactions = keyed_table_of(["ab", "aB", "CbA", "AB"])
  expect List.filled_by(4, at => reactions.matched_at(at).keys())
    == [[], ['b'], ['c', 'a'], ['a', 'b']]

  expect reactions.reaction_at(2).mailboxes == ['c', 'b', 'a']
  expect reactions.naming('a') == [0, 1, 2, 3]
}

test "a keyed reaction is refused as any other is, however its mailboxes are marked" {
  expect keyed_table_of(["AB", ""]) fails :names_no_mailbox(1)
  expect keyed_table_of(["AB", each("AA", "Aba", "aA", "Baa")]) fails :repeats_a_mailbox(1)
}

expect "{BadReaction.names_no_mailbox(1)}" == "the reaction at index 1 names no mailbox"

expect "{BadReaction.repeats_a_mailbox(0)}"
  == "the reaction at index 0 names the same mailbox twice"
