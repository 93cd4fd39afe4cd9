// Runs keys at sizes that the other tests don't reach, and prints how long each case takes.
import joins { Joins, KeyedReaction, Marked, Message, Misfiled }
import random
import tasks
import ./timing { must_fire, must_queue, timed }

// Each case takes seconds. A call that searched through the other keys would take hours.
const time_limit = 120s
const megabyte = 1 << 20

fn in_megabytes(megabytes: Int) -> tasks.Limits {
  tasks.Limits { cpu: :total(time_limit), memory: megabytes * megabyte }
}

data Letter { to: Int, key: Int? }

Letter is Message {
  fn mailbox(self) -> Int { @to }
  fn match_key(self) -> Int? { @key }
}

type Post = Joins<Int, Letter>
type Rule = KeyedReaction<Int, Int>

// Mailboxes and labels are Ints, since some cases need a great many. These are the order system's.
const payments = 0
const parcels = 1
const cancellations = 2
const couriers = 3
const first_spare = 10  // This mailbox and all above it are free for any use.

fn payment(key: Int) -> Letter { Letter { to: payments, key } }
fn parcel(key: Int) -> Letter { Letter { to: parcels, key } }
fn cancellation(key: Int) -> Letter { Letter { to: cancellations, key } }

const courier = Letter { to: couriers, key: none }

const ship = Rule {
  label: 0,
  mailboxes: [:matched(payments), :matched(parcels), :unmatched(couriers)],
}

const refund = Rule { label: 1, mailboxes: [:matched(payments), :matched(cancellations)] }

fn must_ship(edit post: Post, key: Int) {
  must_fire(edit post, courier, [payment(key), parcel(key), courier])
}

fn must_withdraw(edit post: Post, key: Int, expected: [Letter]) {
  if post.withdraw(key) != expected { panic("withdrawing {key} returned the wrong messages") }
}

fn crowded() {
  var post = Post.with_keys([ship])
  strays = List.filled_by(1_000_000, key => if key < 500_000 { payment(key) } else { parcel(key) })
  must_queue(edit post, strays)
  for key in 1_000_000..1_500_000 { must_queue(edit post, [payment(key), parcel(key)]) }
  for key in 1_000_000..1_500_000 { must_ship(edit post, key) }
  for key, stray in strays {
    if post.waiting_count_with_key(stray.to, key) != 1 { panic("{key} was miscounted") }
    if post.waiting_with_key(stray.to, key) != [stray] { panic("{key} was listed wrongly") }
  }

  for key, stray in reverse strays { must_withdraw(edit post, key, [stray]) }
}

// Each refund moves a key from the front of a long line to the back.
fn refunds_reorder_the_line() {
  var post = Post.with_keys([ship, refund])
  for key in 0..350_000 { must_queue(edit post, [payment(key), parcel(key)]) }
  for key in reverse 0..350_000 { must_queue(edit post, [payment(key)]) }
  for key in 0..350_000 {
    must_fire(edit post, cancellation(key), [payment(key), cancellation(key)])
  }

  for key in reverse 0..350_000 { must_ship(edit post, key) }
}

// One key is in 20,000 lines, and 20,000 more reactions match payments. A refund touches none.
fn refunds_beside_many_reactions() {
  others = List.filled_by(40_000, n => Rule {
    label: 2,
    mailboxes: [
      :matched(if n % 2 == 0 { payments } else { parcels }),
      :matched(first_spare + n),
      :unmatched(couriers),
    ],
  })

  var post = Post.with_keys([refund].list() + others)
  must_queue(edit post, [parcel(7)])
  for n in 1..40_000 by 2 {
    must_queue(edit post, [Letter { to: first_spare + n, key: 7 }])
  }

  for _ in 0..1_000_000 { must_queue(edit post, [payment(7)]) }
  for _ in 0..1_000_000 {
    must_fire(edit post, cancellation(7), [payment(7), cancellation(7)])
  }
}

// Three keys fill it at once, each in an order of its own.
fn wide_reaction() {
  as_named = List.filled_by(200_000, n => n)
  var post = Post.with_keys([all_matched(as_named)])
  var shuffled = copy as_named, rng = random.new(1)
  rng.shuffle(edit shuffled)
  orders = [as_named, as_named.reversed(), shuffled]
  for n in as_named {
    for key, order in orders {
      letter = Letter { to: order[n], key }
      if n + 1 < order.size {
        must_queue(edit post, [letter])
      } else {
        must_fire(edit post, letter, as_named.map(to => Letter { to, key }))
      }
    }
  }
}

fn withdrawn_behind_one_that_stays() {
  var post = Post.with_keys([ship])
  must_queue(edit post, [payment(-1), parcel(-1)])
  for key in 0..10_000_000 {
    must_queue(edit post, [payment(key), parcel(key)])
    must_withdraw(edit post, key, [payment(key), parcel(key)])
  }

  must_ship(edit post, -1)
}

// These keys leave by firings, and each has a mailbox of its own that it's withdrawn from.
fn fired_behind_one_that_stays() {
  give_up = Rule {
    label: 1,
    mailboxes: [:matched(payments), :unmatched(cancellations), :matched(parcels)],
  }

  var post = Post.with_keys([ship, give_up])
  must_queue(edit post, [payment(-1), Letter { to: parcels, key: none }])
  for key in 0..1_000_000 {
    note = Letter { to: first_spare + key, key }
    must_queue(edit post, [note])
    must_withdraw(edit post, key, [note])
    must_queue(edit post, [payment(key), parcel(key)])
    must_fire(edit post, cancellation(key), [payment(key), cancellation(key), parcel(key)])
  }
}

// Each of 50 reactions has a rush of orders in turn, and all but one of them are withdrawn.
fn rushes() {
  var post = Post.with_keys(List.filled_by(50, to => Rule {
    label: to,
    mailboxes: [:matched(to), :unmatched(-1)],
  }))

  for to in 0..50 {
    letters = List.filled_by(20_000, n => Letter { to, key: to * 20_000 + n })
    must_queue(edit post, letters)
    for n in 1..20_000 { must_withdraw(edit post, to * 20_000 + n, [letters[n]]) }
  }
}

fn all_matched(mailboxes: [Int]) -> Rule {
  Rule { label: 0, mailboxes: mailboxes.map(to => Marked.matched(to)) }
}

// Each key fires a reaction of this width, and has one letter left over.
fn left_over_from_firings(width: Size, keys: Size) {
  mailboxes = List.filled_by(width, to => to)
  var post = Post.with_keys([all_matched(mailboxes)])
  for key in 0..keys {
    letters = mailboxes.map(to => Letter { to, key })
    must_queue(edit post, letters[..1] + letters[..width - 1])
    must_fire(edit post, letters[width - 1], letters)
  }

  if post.waiting_count(0) != keys or mailboxes.sum(to => post.waiting_count(to)) != keys {
    panic("the wrong letters were left over")
  }
}

// A letter with an address, which has a type of its own so that the cases above stay as small.
data Addressed { letter: Letter, address: Text = "Leeds" }

Addressed is Message {
  fn mailbox(self) -> Int { @letter.to }
  fn match_key(self) -> Int? { @letter.key }
}

fn redirected_newest_first() {
  var post = Joins<Int, Addressed>.with_keys([ship])
  for key in 0..500_000 {
    must_queue(edit post, [Addressed { letter: payment(key) }, Addressed { letter: parcel(key) }])
  }

  for key in reverse 0..500_000 {
    amended = post.amend(parcels, key, (edit found) => { found.address = "York" })
    if amended != 1 { panic("redirecting {key} amended {amended}") }
  }

  for key in 0..500_000 {
    expected = [
      Addressed { letter: payment(key) },
      Addressed { letter: parcel(key), address: "York" },
      Addressed { letter: courier },
    ]

    must_fire(edit post, Addressed { letter: courier }, expected)
  }
}

// Gives every second one of a key's letters no key, and returns how many were handed back.
fn misfile_half(edit post: Post, to: Int, key: Int) -> Size {
  var seen = 0
  _ = post.amend(to, key, (edit letter) => {
    if seen % 2 == 0 { letter.key = none }
    seen += 1
  }) catch Misfiled { messages } {
    return messages.size
  }

  0
}

fn misfiled_from_one_key() {
  var post = Post.with_keys([ship])
  for _ in 0..1_000_000 { must_queue(edit post, [parcel(7)]) }
  if misfile_half(edit post, parcels, 7) != 500_000 { panic("the wrong parcels were handed back") }
  must_withdraw(edit post, 7, List.filled(500_000, parcel(7)))
}

// These keys leave by amendments, and each has a mailbox of its own too.
fn misfiled_behind_one_that_stays() {
  var post = Post.with_keys([ship])
  must_queue(edit post, [payment(-1), parcel(-1)])
  for key in 0..1_000_000 {
    letters = [payment(key), parcel(key), Letter { to: first_spare + key, key }]
    must_queue(edit post, letters)
    for letter in letters {
      if misfile_half(edit post, letter.to, key) != 1 { panic("{key} wasn't handed back") }
    }
  }

  must_ship(edit post, -1)
}

type Exit = by_key | as_oldest | misfiled

// Each key keeps a letter in mailbox 0, while it fills the others and then leaves them. With lines,
// each of those also makes it complete for a reaction that never fires.
fn pass_through(width: Size, exit: Exit, has_lines: Bool) {
  var rules = List<Rule>()
  for to in 1..width {
    taken = if exit is :by_key { Marked.matched(to) } else { Marked.unmatched(to) }
    rules.push(Rule { label: 0, mailboxes: [taken, :unmatched(-to)] })
    if has_lines {
      rules.push(Rule { label: 1, mailboxes: [:matched(0), :matched(to), :unmatched(width)] })
    }
  }

  var post = Post.with_keys(rules)
  for key in 0..4000 {
    must_queue(edit post, List.filled_by(width, to => Letter { to, key }))
    for to in 1..width {
      if exit is :misfiled {
        if misfile_half(edit post, to, key) != 1 { panic("{key} wasn't handed back") }
      } else {
        taker = Letter { to: -to, key: none }
        must_fire(edit post, taker, [Letter { to, key }, taker])
      }
    }
  }
}

// The same letters are waiting at the end of each run, so one limit has to do for them all.
fn same_room_whatever_came_before() {
  for has_lines in [false, true] {
    for exit in Exit.all {
      timed("4,000 keys leave {exit}, lines {has_lines}, in 2 MB", in_megabytes(2), () => {
        for width in [1, 2, 4, 5, 9, 20, 65, 150] { pass_through(Size(width), exit, has_lines) }
      })
    }
  }
}

fn main() {
  roomy = in_megabytes(3000)
  timed("10 million keys withdrawn, in 1 MB", in_megabytes(1), withdrawn_behind_one_that_stays)
  timed("1 million keys fired, in 1 MB", in_megabytes(1), fired_behind_one_that_stays)
  timed("50 rushes of 20,000 keys, in the 30 MB that one needs", in_megabytes(30), rushes)
  timed(
    "20,000 left by 500 mailboxes, in 30 MB",
    in_megabytes(30),
    () => left_over_from_firings(500, 20_000),
  )
  timed(
    "200,000 left by 20 mailboxes, in 130 MB",
    in_megabytes(130),
    () => left_over_from_firings(20, 200_000),
  )
  timed("500,000 orders shipped, among a million other keys", roomy, crowded)
  timed("350,000 orders moved in line by refunds", roomy, refunds_reorder_the_line)
  timed("1 million refunds, beside 40,000 reactions", roomy, refunds_beside_many_reactions)
  timed("3 keys in 200,000 matched mailboxes", roomy, wide_reaction)
  timed("500,000 orders redirected and shipped", roomy, redirected_newest_first)
  timed("1 million parcels with one key amended, and half misfiled", roomy, misfiled_from_one_key)
  timed("1 million keys misfiled, in 1 MB", in_megabytes(1), misfiled_behind_one_that_stays)
  same_room_whatever_came_before()
}
