#!/bin/sh
# Checks that a program from before there were keys still compiles, proves and runs in a project of
# its own. It lists every field and case that it could then, and asks for a proof that nothing panics.
set -eu

. test/user_project.sh
enter_new_project

cat > src/main.stet <<'END'
must not panic

import local/joins { BadReaction, Joins, Message, Reaction }

data Letter { to: Int, serial: Int }

fn Letter.key(self) -> Int { @serial }

Letter is Message {
  fn mailbox(self) -> Int { @to }
}

fn index_of(problem: BadReaction) -> Int {
  match problem {
    :names_no_mailbox(at) | :repeats_a_mailbox(at) => at
  }
}

fn pair_up(take reaction: Reaction<Int, Int>) -> Int {
  Reaction { label, mailboxes } = take reaction
  var joins = Joins<Int, Letter>.new([Reaction { label, mailboxes }]) catch e { return index_of(e) }
  for to in [0, 0, 1] { _ = joins.send(Letter { to, serial: 7 }) }
  if joins.waiting(0).size != joins.waiting_count(0) { return 1 }
  joins.into_waiting().first()?.key() else 2
}

// The package uses these collections too, and its proofs mustn't mind that the program does.
fn are_empty() -> Bool {
  Deque<Int>().size == 0 and Set<Int>().size == 0 and Map<Int, Int>().size == 0
}

fn main() -> u8 {
  if are_empty() and pair_up(Reaction { label: 0, mailboxes: [0, 1] }) == 7 { 0 } else { 1 }
}
END

stet prove --thorough
stet run

# The one exception is a method called `match_key`. The compiler says to rename it, and that's enough.
cat > src/main.stet <<'END'
import local/joins { Joins, Message, Reaction }

data Letter { to: Int, order: Int }

fn Letter.match_key(self) -> Text { "order {@order}" }

Letter is Message {
  fn mailbox(self) -> Int { @to }
}

fn main() {
  var joins = Joins<Int, Letter>.new([Reaction { label: 0, mailboxes: [0] }])
  firing = joins.send(Letter { to: 0, order: 7 }) else return
  Console.print(firing.messages[0].match_key())
}
END

if report=$(stet check 2>&1) || ! echo "$report" | grep -q 'two-meanings: .*match_key.*rename it'; then
  printf '%s\n' "a method called match_key isn't refused with word to rename it:" "$report" >&2
  exit 1
fi

renamed=$(sed 's/match_key/reference/' src/main.stet)
echo "$renamed" > src/main.stet
[ "$(stet run)" = "order 7" ]
