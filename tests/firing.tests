import joins { Firing, Joins, Message, Reaction }

type Event = job(Text) | worker(Int) | license | stop
type Inbox = jobs | workers | licenses | stops
type Action = run | run_licensed | dismiss | halt

Event is Message {
  fn mailbox(self) -> Inbox {
    match self {
      :job(_) => :jobs
      :worker(_) => :workers
      :license => :licenses
      :stop => :stops
    }
  }
}

type Pool = Joins<Action, Event>

const run = Reaction<Action, Inbox> { label: :run, mailboxes: [:jobs, :workers] }
const dismiss = Reaction<Action, Inbox> { label: :dismiss, mailboxes: [:stops, :workers] }

fn fired(label: Action, take messages: List<Event>) -> Firing<Action, Event>? {
  Firing { label, messages }
}

test "a message waits until the rest of a reaction's mailboxes have one" {
  var pool = Pool.new([run])
  expect pool.send(:job("parse")) is none
  expect pool.waiting(:jobs) == [:job("parse")] and pool.waiting_count(:jobs) == 1

  expect pool.send(:worker(7)) == fired(:run, [:job("parse"), :worker(7)])
  expect pool.waiting_count(:jobs) == 0 and pool.waiting_count(:workers) == 0
}

test "messages come back in the reaction's order, and not the order they arrived in" {
  var pool = Pool.new([run])
  expect pool.send(:worker(7)) is none
  expect pool.send(:job("parse")) == fired(:run, [:job("parse"), :worker(7)])
}

test "the oldest message goes first" {
  var pool = Pool.new([run])
  for name in ["c", "a", "b"] { expect pool.send(:job(name)) is none }
  expect pool.send(:worker(1)) == fired(:run, [:job("c"), :worker(1)])
  expect pool.waiting(:jobs) == [:job("a"), :job("b")]
}

test "equal messages are each consumed once" {
  var pool = Pool.new([run])
  for _ in 0..2 { expect pool.send(:job("same")) is none }
  for _ in 0..2 {
    expect pool.send(:worker(1)) == fired(:run, [:job("same"), :worker(1)])
  }

  expect pool.send(:worker(1)) is none
}

test "a reaction that's short of a message takes nothing" {
  var pool = Pool.new([Reaction { label: :run_licensed, mailboxes: [:jobs, :workers, :licenses] }])
  expect pool.send(:job("link")) is none and pool.send(:worker(1)) is none
  expect pool.waiting(:jobs) == [:job("link")] and pool.waiting(:workers) == [:worker(1)]
  expect pool.send(:license) == fired(:run_licensed, [:job("link"), :worker(1), :license])
}

test "a reaction on one mailbox fires on every send" {
  var pool = Pool.new([Reaction { label: :halt, mailboxes: [:stops] }])
  for _ in 0..3 { expect pool.send(:stop) == fired(:halt, [:stop]) }
}

test "a mailbox that no reaction names keeps its messages" {
  var pool = Pool.new([run])
  expect pool.send(:license) is none and pool.send(:license) is none
  expect pool.waiting(:licenses) == [:license, :license]
}

test "the reaction that was declared first wins, even against an older message" {
  var pool = Pool.new([dismiss, run])
  expect pool.send(:job("parse")) is none and pool.send(:stop) is none
  expect pool.send(:worker(1)) == fired(:dismiss, [:stop, :worker(1)])
  expect pool.send(:worker(2)) == fired(:run, [:job("parse"), :worker(2)])
}

test "of two reactions with the same label and mailboxes, the first gives the messages' order" {
  var pool = Pool.new([run, Reaction { label: :run, mailboxes: [:workers, :jobs] }])
  expect pool.send(:worker(1)) is none
  expect pool.send(:job("1")) == fired(:run, [:job("1"), :worker(1)])
  expect pool.send(:job("2")) is none
  expect pool.send(:worker(2)) == fired(:run, [:job("2"), :worker(2)])
}

test "an earlier reaction can starve a later one" {
  var pool = Pool.new([run, dismiss])
  expect pool.send(:stop) is none
  for n in 0..100 {
    expect pool.send(:job("again")) is none
    expect pool.send(:worker(n))?.label == :run
  }

  expect pool.waiting(:stops) == [:stop]
}

test "a bad reaction is refused" {
  expect Pool.new([run, Reaction { label: :halt, mailboxes: [] }]) fails :names_no_mailbox(1)
  expect Pool.new([Reaction { label: :run, mailboxes: [:jobs, :jobs] }]) fails :repeats_a_mailbox(0)
}

test "each project can have a Joins of its own, which is ended by taking it out" {
  var pools = Map.of_pairs([("app", Pool.new([run])), ("docs", Pool.new([run]))])
  expect pools["app"].send(:job("parse")) is none and pools["docs"].send(:worker(7)) is none

  ended = pools.swap_remove("app") else panic("it was added above")
  expect ended.into_waiting() == [:job("parse")]
  expect pools["docs"].send(:job("spell")) == fired(:run, [:job("spell"), :worker(7)])
}
