// Compares the package with a slow model that's written from the spec's words.
import joins { Firing, Joins, Message, Reaction }
import random

type Slot = a | b | c | d  // With so few, random reactions often compete.

// The serial counts the earlier sends, so no two letters are equal.
data Letter { to: Slot, serial: Int }

Letter is Message {
  fn mailbox(self) -> Slot { @to }
}

// It keeps all the waiting letters in one list, and tries every reaction after every send.
type Model { reactions: List<List<Slot>>, letters: List<Letter> = [] }

// Fires until nothing can, so it doesn't take for granted that a send fires at most once.
fn Model.send(edit self, letter: Letter) -> List<Firing<Int, Letter>> {
  @letters.push(letter)
  var firings = List<Firing<Int, Letter>>()
  while @reactions.find_where(slots => slots.all(slot => @has(slot))) is some(label) {
    var messages = List<Letter>()
    for slot in @reactions[label] {
      oldest = @letters.find_where(each => each.to == slot) else panic("the slot has a letter")
      messages.push(@letters.remove(oldest))
    }

    firings.push(Firing { label, messages })
  }

  firings
}

fn Model.has(self, slot: Slot) -> Bool { @letters.any(letter => letter.to == slot) }

// Each reaction's label is its position.
fn labeled(reactions: [List<Slot>]) -> List<Reaction<Int, Slot>> {
  List.filled_by(reactions.size, label => Reaction { label, mailboxes: reactions[label] })
}

fn expect_agreement(reactions: [List<Slot>], sends: [Slot]) {
  var joins = Joins<Int, Letter>.new(labeled(reactions)), model = Model { reactions }
  for serial, to in sends {
    letter = Letter { to, serial }
    firings: List<Firing<Int, Letter>> = if joins.send(letter) is some(firing) {
      [firing]
    } else {
      []
    }

    expect firings == model.send(letter)
    for slot in Slot.all {
      waiting = model.letters.filter(each => each.to == slot)
      expect joins.waiting(slot) == waiting and joins.waiting_count(slot) == waiting.size
    }
  }

  leftovers = joins.into_waiting()
  expect leftovers.chunks_by(letter => letter.to).size == Slot.all.count(slot => model.has(slot))
  expect leftovers.sorted_by(letter => Int(letter.to))
    == model.letters.sorted_by(letter => Int(letter.to))
}

// A reaction's first mailbox, and some others that may repeat it or each other.
data Draft { first: Slot, second: Slot, more: List<Slot> }

test "any reactions and sends agree with the model" (drafts: List<Draft>, sends: List<Slot>) {
  reactions = drafts.map(draft => Set.of([draft.first, draft.second].list() + draft.more).keys())
  expect_agreement(reactions, sends)
}

test "every pair of reactions on three mailboxes agrees, for every five sends" {
  shapes: List<List<Slot>> = [[:a], [:b], [:c], [:a, :b], [:c, :a], [:b, :c], [:c, :b, :a]]
  reactions = [shapes[each(0..7)], shapes[each(0..7)]]
  for number in 0..3.pow(5) {
    expect_agreement(reactions, List.filled_by(5, place => Slot.all[number / 3.pow(place) % 3]))
  }
}

test "a long run agrees, as its queues grow and drain" {
  var rng = random.new(1), sends = List<Slot>()
  for phase in 0..8 {
    favorite = Slot.all[phase % 4]
    for _ in 0..200 {
      sends.push(if rng.below(2) == 0 { favorite } else { Slot.all[rng.below(4)] })
    }
  }

  expect_agreement([[:a, :b, :c], [:d, :a], [:b, :d]], sends)
}

test "reactions are refused exactly when one is empty or has a repeat" (
  reactions: List<List<Slot>>,
) {
  bad = reactions.find_where(slots => slots.is_empty() or Set.of(slots).size < slots.size)
  match bad {
    none => _ = Joins<Int, Letter>.new(labeled(reactions))
    some(at) if reactions[at].is_empty() => expect Joins<Int, Letter>.new(
      labeled(reactions)
    ) fails :names_no_mailbox(found) and found == at
    some(at) => expect Joins<Int, Letter>.new(labeled(reactions)) fails :repeats_a_mailbox(found)
      and found == at
  }
}
