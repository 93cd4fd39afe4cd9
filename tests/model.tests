// Compares the package with a slow model that's written from the rules in SPEC.md and NOTES.md.
import joins { Firing, Joins, KeyedReaction, Marked, Message, Misfiled, Reaction }
import random

type Slot = a | b | c | d  // With so few, random reactions often compete.
type Tag = x | y | z

// The serial counts the earlier sends, so no two letters are equal.
data Letter { to: Slot, tag: Tag?, serial: Int, amendments: Int = 0 }

Letter is Message {
  fn mailbox(self) -> Slot { @to }
  fn match_key(self) -> Tag? { @tag }
}

data Need { slot: Slot, is_matched: Bool }

// An amendment is counted on each letter. It may also readdress those with an even serial.
data Amendment { slot: Slot, tag: Tag, readdress: (Slot, Tag?)? = none }
type Step = send(Slot, Tag?) | withdraw(Tag) | amend(Amendment)

fn Amendment.covers(self, letter: Letter) -> Bool { letter.to == @slot and letter.tag == @tag }

fn Amendment.change(self, edit letter: Letter) {
  letter.amendments += 1
  if @readdress is some((to, tag)) and letter.serial % 2 == 0 {
    letter = Letter { ..letter, to, tag }
  }
}

// It keeps all the waiting letters in one list, and tries every reaction and key after every step.
type Model { reactions: List<List<Need>>, letters: List<Letter> = [] }

// Fires until nothing can, so it doesn't take for granted that a step fires at most once.
fn Model.settle(edit self) -> List<Firing<Int, Letter>> {
  var firings = List<Firing<Int, Letter>>()
  while @reactions.find_where(needs => @choice(needs) is not none) is some(label) {
    messages = @choice(@reactions[label]) else panic("the reaction can fire")
    @letters.retain(letter => not messages.has(letter))
    firings.push(Firing { label, messages })
  }

  firings
}

// Returns what a reaction would take, or none if it can't fire.
fn Model.choice(self, needs: [Need]) -> List<Letter>? {
  choices = Tag.all.filter_map(tag => @choice_for(needs, tag))
  choices.min_by(letters => {
    matched = letters.filter(letter => needs.has(Need { slot: letter.to, is_matched: true }))
    matched.map(letter => letter.serial).max() else 0
  })
}

fn Model.choice_for(self, needs: [Need], tag: Tag) -> List<Letter>? {
  var letters = List<Letter>()
  for need in needs {
    letters.push(
      try @letters.first_where(
        each => each.to == need.slot and (each.tag == tag or not need.is_matched)
      )
    )
  }

  letters
}

// Returns how many letters it changed, and those that it withdrew since they no longer belong.
fn Model.amend(edit self, amendment: Amendment) -> (Int, List<Letter>) {
  var count = 0, misfiled = List<Letter>()
  for edit letter in @letters {
    if not amendment.covers(letter) { continue }
    amendment.change(edit letter)
    count += 1
    if not amendment.covers(letter) { misfiled.push(letter) }
  }

  @letters.retain(letter => not misfiled.has(letter))
  (count, misfiled)
}

fn Model.has(self, slot: Slot) -> Bool { @letters.any(letter => letter.to == slot) }

// Each reaction's label is its position.
fn labeled(reactions: [List<Slot>]) -> List<Reaction<Int, Slot>> {
  List.filled_by(reactions.size, label => Reaction { label, mailboxes: reactions[label] })
}

fn expect_agreement(reactions: [List<Slot>], sends: [Slot]) {
  needs = reactions.map(slots => slots.map(slot => Need { slot, is_matched: false }))
  steps = sends.map(to => Step.send(to, none))
  compare(Joins<Int, Letter>.new(labeled(reactions)), Model { reactions: needs }, steps)
}

fn expect_keyed_agreement(reactions: [List<Need>], steps: [Step]) {
  declared = List.filled_by(reactions.size, label => KeyedReaction<Int, Slot> {
    label,
    mailboxes: reactions[label].map(need => if need.is_matched {
      Marked.matched(need.slot)
    } else {
      Marked.unmatched(need.slot)
    }),
  })

  compare(Joins<Int, Letter>.with_keys(declared), Model { reactions }, steps)
}

fn compare(take joins: Joins<Int, Letter>, take model: Model, steps: [Step]) {
  for serial, step in steps {
    var firings = List<Firing<Int, Letter>>()
    match step {
      :send(to, tag) => {
        letter = Letter { to, tag, serial }
        if joins.send(letter) is some(firing) { firings.push(firing) }
        model.letters.push(letter)
      }
      :withdraw(tag) => {
        expect joins.withdraw(tag) == model.letters.filter(each => each.tag == tag)
        model.letters.retain(each => each.tag != tag)
      }
      :amend(amendment) => expect_same_amendment(edit joins, edit model, amendment)
    }

    expect firings == model.settle()
    for slot in Slot.all {
      waiting = model.letters.filter(each => each.to == slot)
      expect joins.waiting(slot) == waiting and joins.waiting_count(slot) == waiting.size
      for tag in Tag.all {
        tagged = waiting.filter(each => each.tag == tag)
        expect joins.waiting_with_key(slot, tag) == tagged
        expect joins.waiting_count_with_key(slot, tag) == tagged.size
      }
    }
  }

  leftovers = joins.into_waiting()
  expect leftovers.chunks_by(letter => letter.to).size == Slot.all.count(slot => model.has(slot))
  expect leftovers.sorted_by(letter => Int(letter.to))
    == model.letters.sorted_by(letter => Int(letter.to))
}

fn expect_same_amendment(edit joins: Joins<Int, Letter>, edit model: Model, amendment: Amendment) {
  (count, misfiled) = model.amend(amendment)
  amended = joins.amend(
    amendment.slot,
    amendment.tag,
    (edit letter) => amendment.change(edit letter),
  ) catch Misfiled { messages } {
    expect messages == misfiled and not misfiled.is_empty()
    return
  }

  expect amended == count and misfiled.is_empty()
}

// A reaction's first mailbox, and some others that may repeat it or each other.
data Draft { first: Slot, second: Slot, more: List<Slot> }

test "any reactions and sends agree with the model" (drafts: List<Draft>, sends: List<Slot>) {
  reactions = drafts.map(draft => Set.of([draft.first, draft.second].list() + draft.more).keys())
  expect_agreement(reactions, sends)
}

test "every pair of reactions on three mailboxes agrees, for every five sends" {
  shapes: List<List<Slot>> = [[:a], [:b], [:c], [:a, :b], [:c, :a], [:b, :c], [:c, :b, :a]]
  reactions = [shapes[each(0..7)], shapes[each(0..7)]]
  for number in 0..3.pow(5) {
    expect_agreement(reactions, List.filled_by(5, place => Slot.all[number / 3.pow(place) % 3]))
  }
}

test "a long run agrees, as its queues grow and drain" {
  var rng = random.new(1), sends = List<Slot>()
  for phase in 0..8 {
    favorite = Slot.all[phase % 4]
    for _ in 0..200 {
      sends.push(if rng.below(2) == 0 { favorite } else { Slot.all[rng.below(4)] })
    }
  }

  expect_agreement([[:a, :b, :c], [:d, :a], [:b, :d]], sends)
}

data KeyedDraft { first: Need, more: List<Need> }

test "any marks, keys, withdrawals and amendments agree with the model" (
  drafts: List<KeyedDraft>,
  steps: List<Step>,
) {
  reactions = drafts.map(
    draft => Map.of([draft.first].list() + draft.more, need => (need.slot, need)).values()
  )
  expect_keyed_agreement(reactions, steps)
}

fn random_amendment(edit rng: random.Rng) -> Amendment {
  amendment = Amendment { slot: Slot.all[rng.below(3)], tag: Tag.all[rng.below(3)] }
  if rng.below(3) > 0 { return amendment }
  Amendment { ..amendment, readdress: (Slot.all[rng.below(4)], Tag.all.get(rng.below(4))) }
}

// Generated runs are short, and seldom have several keys in line while a rival takes their letters.
test "busy runs agree, as keys line up for a scarce mailbox and other reactions raid them" {
  var rng = random.new(each(0..150))
  reactions = List.filled_by(2 + rng.below(3), _ => {
    var slots = Slot.all.list()
    rng.shuffle(edit slots)
    slots[..2 + rng.below(3)].map(slot => Need {
      slot,
      is_matched: slot != :d and rng.below(4) > 0,
    })
  })

  // Each phase favors one mailbox, so that it builds up and then is drained.
  var steps = List<Step>()
  for _ in 0..6 {
    favorite = Slot.all[rng.below(4)]
    for _ in 0..20 {
      to = if rng.below(2) == 0 { favorite } else { Slot.all[rng.below(3)] }
      tag = Tag.all[rng.below(3)]
      steps.push(match rng.below(20) {
        0 => :withdraw(tag)
        1 | 2 => :send(to, none)
        else => :send(to, tag)
      })

      if rng.below(4) == 0 { steps.push(:amend(random_amendment(edit rng))) }
    }
  }

  expect_keyed_agreement(reactions, steps)
}

test "reactions are refused exactly when one is empty or has a repeat" (
  reactions: List<List<Slot>>,
) {
  bad = reactions.find_where(slots => slots.is_empty() or Set.of(slots).size < slots.size)
  match bad {
    none => _ = Joins<Int, Letter>.new(labeled(reactions))
    some(at) if reactions[at].is_empty() => expect Joins<Int, Letter>.new(
      labeled(reactions)
    ) fails :names_no_mailbox(found) and found == at
    some(at) => expect Joins<Int, Letter>.new(labeled(reactions)) fails :repeats_a_mailbox(found)
      and found == at
  }
}
