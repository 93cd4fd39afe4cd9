// Runs keys at sizes that the other tests don't reach, and prints how long each case takes.
import joins { Joins, KeyedReaction, Marked, Message, Misfiled }
import random
import tasks

// Each case takes seconds. A call that searched through the other keys would take hours.
const time_limit = 120s
const megabyte = 1 << 20

data Letter { to: Int, key: Int? }

Letter is Message {
  fn mailbox(self) -> Int { @to }
  fn match_key(self) -> Int? { @key }
}

type Post = Joins<Int, Letter>
type Rule = KeyedReaction<Int, Int>

fn payment(key: Int) -> Letter { Letter { to: 0, key } }
fn parcel(key: Int) -> Letter { Letter { to: 1, key } }
fn cancellation(key: Int) -> Letter { Letter { to: 2, key } }

const courier = Letter { to: 3, key: none }
const ship = Rule { label: 0, mailboxes: [:matched(0), :matched(1), :unmatched(3)] }
const refund = Rule { label: 1, mailboxes: [:matched(0), :matched(2)] }

fn must_queue(edit post: Post, letters: [Letter]) {
  for letter in letters {
    if post.send(letter) is not none { panic("a letter to {letter.to} fired a reaction too soon") }
  }
}

fn must_fire(edit post: Post, letter: Letter, expected: [Letter]) {
  firing = post.send(letter) else panic("a letter to {letter.to} fired nothing")
  if firing.messages != expected { panic("a letter to {letter.to} consumed the wrong messages") }
}

fn must_ship(edit post: Post, key: Int) {
  must_fire(edit post, courier, [payment(key), parcel(key), courier])
}

fn must_withdraw(edit post: Post, key: Int, expected: [Letter]) {
  if post.withdraw(key) != expected { panic("withdrawing {key} returned the wrong messages") }
}

fn crowded() {
  var post = Post.with_keys([ship])
  strays = List.filled_by(1_000_000, key => if key < 500_000 { payment(key) } else { parcel(key) })
  must_queue(edit post, strays)
  for key in 1_000_000..1_500_000 { must_queue(edit post, [payment(key), parcel(key)]) }
  for key in 1_000_000..1_500_000 { must_ship(edit post, key) }
  for key, stray in strays {
    if post.waiting_count_with_key(stray.to, key) != 1 { panic("{key} was miscounted") }
    if post.waiting_with_key(stray.to, key) != [stray] { panic("{key} was listed wrongly") }
  }

  for key, stray in reverse strays { must_withdraw(edit post, key, [stray]) }
}

// Each refund moves a key from the front of a long line to the back.
fn refunds_reorder_the_line() {
  var post = Post.with_keys([ship, refund])
  for key in 0..350_000 { must_queue(edit post, [payment(key), parcel(key)]) }
  for key in reverse 0..350_000 { must_queue(edit post, [payment(key)]) }
  for key in 0..350_000 {
    must_fire(edit post, cancellation(key), [payment(key), cancellation(key)])
  }

  for key in reverse 0..350_000 { must_ship(edit post, key) }
}

// One key is in 20,000 lines, and 20,000 more reactions match payments. A refund touches none.
fn refunds_beside_many_reactions() {
  others = List.filled_by(40_000, n => Rule {
    label: 2,
    mailboxes: [:matched(if n % 2 == 0 { 0 } else { 1 }), :matched(10 + n), :unmatched(3)],
  })

  var post = Post.with_keys([refund].list() + others)
  must_queue(edit post, [parcel(7)])
  for n in 1..40_000 by 2 { must_queue(edit post, [Letter { to: 10 + n, key: 7 }]) }
  for _ in 0..1_000_000 { must_queue(edit post, [payment(7)]) }
  for _ in 0..1_000_000 {
    must_fire(edit post, cancellation(7), [payment(7), cancellation(7)])
  }
}

// Three keys fill it at once, each in an order of its own.
fn wide_reaction() {
  as_named = List.filled_by(200_000, n => n)
  var post = Post.with_keys([all_matched(as_named)])
  var shuffled = copy as_named, rng = random.new(1)
  rng.shuffle(edit shuffled)
  orders = [as_named, as_named.reversed(), shuffled]
  for n in as_named {
    for key, order in orders {
      letter = Letter { to: order[n], key }
      if n + 1 < order.size {
        must_queue(edit post, [letter])
      } else {
        must_fire(edit post, letter, as_named.map(to => Letter { to, key }))
      }
    }
  }
}

fn withdrawn_behind_one_that_stays() {
  var post = Post.with_keys([ship])
  must_queue(edit post, [payment(-1), parcel(-1)])
  for key in 0..10_000_000 {
    must_queue(edit post, [payment(key), parcel(key)])
    must_withdraw(edit post, key, [payment(key), parcel(key)])
  }

  must_ship(edit post, -1)
}

// These keys leave by firings, and each has a mailbox of its own that it's withdrawn from.
fn fired_behind_one_that_stays() {
  give_up = Rule { label: 1, mailboxes: [:matched(0), :unmatched(2), :matched(1)] }
  var post = Post.with_keys([ship, give_up])
  must_queue(edit post, [payment(-1), Letter { to: 1, key: none }])
  for key in 0..1_000_000 {
    note = Letter { to: 10 + key, key }
    must_queue(edit post, [note])
    must_withdraw(edit post, key, [note])
    must_queue(edit post, [payment(key), parcel(key)])
    must_fire(edit post, cancellation(key), [payment(key), cancellation(key), parcel(key)])
  }
}

// Each of 50 reactions has a rush of orders in turn, and all but one of them are withdrawn.
fn rushes() {
  var post = Post.with_keys(List.filled_by(50, to => Rule {
    label: to,
    mailboxes: [:matched(to), :unmatched(-1)],
  }))

  for to in 0..50 {
    letters = List.filled_by(20_000, n => Letter { to, key: to * 20_000 + n })
    must_queue(edit post, letters)
    for n in 1..20_000 { must_withdraw(edit post, to * 20_000 + n, [letters[n]]) }
  }
}

fn all_matched(mailboxes: [Int]) -> Rule {
  Rule { label: 0, mailboxes: mailboxes.map(to => Marked.matched(to)) }
}

// Each key fires a reaction of this width, and has one letter left over.
fn left_over_from_firings(width: Size, keys: Size) {
  mailboxes = List.filled_by(width, to => to)
  var post = Post.with_keys([all_matched(mailboxes)])
  for key in 0..keys {
    letters = mailboxes.map(to => Letter { to, key })
    must_queue(edit post, letters[..1] + letters[..width - 1])
    must_fire(edit post, letters[width - 1], letters)
  }

  if post.waiting_count(0) != keys or mailboxes.sum(to => post.waiting_count(to)) != keys {
    panic("the wrong letters were left over")
  }
}

// A letter with an address, which has a type of its own so that the cases above stay as small.
data Addressed { letter: Letter, address: Text = "Leeds" }

Addressed is Message {
  fn mailbox(self) -> Int { @letter.to }
  fn match_key(self) -> Int? { @letter.key }
}

fn redirected_newest_first() {
  var post = Joins<Int, Addressed>.with_keys([ship])
  for key in 0..500_000 {
    for letter in [payment(key), parcel(key)] {
      if post.send(Addressed { letter }) is not none { panic("{key} shipped with no courier") }
    }
  }

  for key in reverse 0..500_000 {
    amended = post.amend(parcel(key).to, key, (edit found) => { found.address = "York" })
    if amended != 1 { panic("redirecting {key} amended {amended}") }
  }

  for key in 0..500_000 {
    firing = post.send(Addressed { letter: courier }) else panic("a courier fired nothing")
    expected = [
      Addressed { letter: payment(key) },
      Addressed { letter: parcel(key), address: "York" },
      Addressed { letter: courier },
    ]

    if firing.messages != expected { panic("{key} lost its turn, or its new address") }
  }
}

// Gives every second one of a key's letters no key, and returns how many were handed back.
fn misfile_half(edit post: Post, to: Int, key: Int) -> Size {
  var seen = 0
  _ = post.amend(to, key, (edit letter) => {
    if seen % 2 == 0 { letter.key = none }
    seen += 1
  }) catch Misfiled { messages } {
    return messages.size
  }

  0
}

fn misfiled_from_one_key() {
  var post = Post.with_keys([ship])
  for _ in 0..1_000_000 { must_queue(edit post, [parcel(7)]) }
  if misfile_half(edit post, 1, 7) != 500_000 { panic("the wrong parcels were handed back") }
  must_withdraw(edit post, 7, List.filled(500_000, parcel(7)))
}

// These keys leave by amendments, and each has a mailbox of its own too.
fn misfiled_behind_one_that_stays() {
  var post = Post.with_keys([ship])
  must_queue(edit post, [payment(-1), parcel(-1)])
  for key in 0..1_000_000 {
    letters = [payment(key), parcel(key), Letter { to: 10 + key, key }]
    must_queue(edit post, letters)
    for letter in letters {
      if misfile_half(edit post, letter.to, key) != 1 { panic("{key} wasn't handed back") }
    }
  }

  must_ship(edit post, -1)
}

type Exit = by_key | as_oldest | misfiled

// Each key keeps a letter in mailbox 0, while it fills the others and then leaves them. With lines,
// each of those also makes it complete for a reaction that never fires.
fn pass_through(width: Size, exit: Exit, has_lines: Bool) {
  var rules = List<Rule>()
  for to in 1..width {
    taken = if exit is :by_key { Marked.matched(to) } else { Marked.unmatched(to) }
    rules.push(Rule { label: 0, mailboxes: [taken, :unmatched(-to)] })
    if has_lines {
      rules.push(Rule { label: 1, mailboxes: [:matched(0), :matched(to), :unmatched(width)] })
    }
  }

  var post = Post.with_keys(rules)
  for key in 0..4000 {
    must_queue(edit post, List.filled_by(width, to => Letter { to, key }))
    for to in 1..width {
      if exit is :misfiled {
        if misfile_half(edit post, to, key) != 1 { panic("{key} wasn't handed back") }
      } else {
        taker = Letter { to: -to, key: none }
        must_fire(edit post, taker, [Letter { to, key }, taker])
      }
    }
  }
}

// The same letters are waiting at the end of each run, so one limit has to do for them all.
fn same_room_whatever_came_before() {
  for has_lines in [false, true] {
    for exit in Exit.all {
      timed("4,000 keys leave {exit}, lines {has_lines}, in 2 MB", 2, () => {
        for width in [1, 2, 4, 5, 9, 20, 65, 150] { pass_through(Size(width), exit, has_lines) }
      })
    }
  }
}

fn timed<E: Copy>(name: Str, megabytes: Int, run: concurrent fn() fails E)
    fails E | tasks.StopReport {
  start = Clock.monotonic()
  tasks.isolated(
    limits: tasks.Limits { cpu: :total(time_limit), memory: megabytes * megabyte },
    run,
  )
  Console.print("{name}: {(Clock.monotonic() - start).ms()} ms")
}

fn main() {
  timed("10 million keys withdrawn, in 1 MB", 1, withdrawn_behind_one_that_stays)
  timed("1 million keys fired, in 1 MB", 1, fired_behind_one_that_stays)
  timed("50 rushes of 20,000 keys, in the 30 MB that one needs", 30, rushes)
  timed("20,000 left by 500 mailboxes, in 30 MB", 30, () => left_over_from_firings(500, 20_000))
  timed("200,000 left by 20 mailboxes, in 130 MB", 130, () => left_over_from_firings(20, 200_000))
  timed("500,000 orders shipped, among a million other keys", 3000, crowded)
  timed("350,000 orders moved in line by refunds", 3000, refunds_reorder_the_line)
  timed("1 million refunds, beside 40,000 reactions", 3000, refunds_beside_many_reactions)
  timed("3 keys in 200,000 matched mailboxes", 3000, wide_reaction)
  timed("500,000 orders redirected and shipped", 3000, redirected_newest_first)
  timed("1 million parcels with one key amended, and half misfiled", 3000, misfiled_from_one_key)
  timed("1 million keys misfiled, in 1 MB", 1, misfiled_behind_one_that_stays)
  same_room_whatever_came_before()
}
