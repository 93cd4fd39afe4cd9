// Runs the package at sizes that the other tests don't reach, and prints how long each case takes.
import joins { Joins, Message, Reaction }
import random
import tasks
import ./timing { must_fire, must_queue, timed }

// Each case takes about a second at most. A send that went through every reaction, or a firing that
// shifted a whole queue, would take many minutes, so a case is stopped once it has used this much
// CPU time.
const limits = tasks.Limits { cpu: :total(30s) }

data Letter { to: Int, serial: Int }

Letter is Message {
  fn mailbox(self) -> Int { @to }
}

type Post = Joins<Int, Letter>

fn pair(first: Int) -> Reaction<Int, Int> {
  Reaction { label: first, mailboxes: [first, first + 1] }
}

fn fire_pair(edit post: Post, to: Int, serial: Int) {
  first = Letter { to, serial }
  last = Letter { to: to + 1, serial }
  must_queue(edit post, [first])
  must_fire(edit post, last, [first, last])
}

fn deep_queue() {
  var post = Post.new([pair(0)])
  for serial in 0..2_000_000 { must_queue(edit post, [Letter { to: 0, serial }]) }
  for serial in 0..2_000_000 {
    last = Letter { to: 1, serial }
    must_fire(edit post, last, [Letter { to: 0, serial }, last])
  }
}

fn many_reactions() {
  var post = Post.new(List.filled_by(200_000, n => pair(2 * n)))
  for serial in 0..2_000_000 { fire_pair(edit post, 2 * (serial % 200_000), serial) }
}

const width = 200_000

// The order in which a wide reaction's mailboxes are filled.
type Order = shuffled | reversed | as_named | evens_first | ends_first | middle_first

fn mailboxes_in(order: Order, edit rng: random.Rng) -> List<Int> {
  var mailboxes = List.filled_by(width, n => n)
  match order {
    :shuffled => rng.shuffle(edit mailboxes)
    :reversed => mailboxes.reverse()
    :as_named => {}
    :evens_first => mailboxes.sort_by_int(n => n % 2)
    :ends_first => mailboxes.sort_by_int(n => min(n, width - n))
    :middle_first => mailboxes.sort_by_int(n => max(n, width - n))
  }

  mailboxes
}

// Whatever the order, and whatever came before, filling a reaction takes time in proportion to its
// width. Its rivals name the same mailboxes in the other orders, so each round tries every pair.
fn wide_reactions() {
  var rng = random.new(1)
  reactions = Order.all.map(order => Reaction<Int, Int> {
    label: Int(order),
    mailboxes: mailboxes_in(order, edit rng),
  })

  var post = Post.new(reactions)
  for serial, order in Order.all {
    arrivals = mailboxes_in(order, edit rng)
    for to in arrivals[..width - 1] { must_queue(edit post, [Letter { to, serial }]) }
    expected = reactions[0].mailboxes.map(to => Letter { to, serial })
    must_fire(edit post, Letter { to: arrivals[width - 1], serial }, expected)
  }
}

// A wide reaction that's waiting for one late message mustn't slow a pair that shares a mailbox.
fn busy_beside_wide() {
  late = width - 2
  shared_mailbox = width - 1
  wide = Reaction<Int, Int> { label: 0, mailboxes: List.filled_by(width, n => n) }
  var post = Post.new([wide, pair(shared_mailbox)])
  for to in reverse 0..late { must_queue(edit post, [Letter { to, serial: 0 }]) }
  for serial in 0..1_000_000 { fire_pair(edit post, shared_mailbox, serial) }
}

// Nor must one whose first two mailboxes take turns to be empty, when all the rest are full.
fn starved_wide() {
  mailboxes = [-4, -2].list() + List.filled_by(width, n => n)
  var post = Post.new([Reaction { label: 0, mailboxes }, pair(-4), pair(-2)])
  for to in 0..width { must_queue(edit post, [Letter { to, serial: 0 }]) }
  for serial in 0..1_000_000 {
    fire_pair(edit post, if serial % 2 == 0 { -4 } else { -2 }, serial)
  }
}

fn many_leftovers() {
  var post = Post.new([])
  for serial in 0..2_000_000 {
    must_queue(edit post, [Letter { to: serial % 200_000, serial }])
  }

  // A stable sort, so this shows each mailbox's order, whichever mailbox came first.
  leftovers = post.into_waiting().sorted_by(letter => letter.to)
  expected =
    List.filled_by(2_000_000, n => Letter { to: n / 10, serial: n % 10 * 200_000 + n / 10 })
  if leftovers != expected { panic("the wrong messages were left over") }
}

fn main() {
  timed("4 million sends, with 2 million waiting at once", limits, deep_queue)
  timed("4 million sends, among 200,000 reactions", limits, many_reactions)
  timed("6 reactions on 200,000 mailboxes, filled in 6 orders", limits, wide_reactions)
  timed("2 million sends, beside a wide reaction that's nearly full", limits, busy_beside_wide)
  timed("2 million sends, beside a wide reaction that's starved", limits, starved_wide)
  timed("2 million left over, in 200,000 mailboxes", limits, many_leftovers)
}
