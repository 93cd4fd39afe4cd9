import joins { Firing, Joins, KeyedReaction, Message, Reaction }
import sim
import tasks

type Event = job(Int) | worker(Int)
type Inbox = jobs | workers

Event is Message {
  fn mailbox(self) -> Inbox {
    match self {
      :job(_) => :jobs
      :worker(_) => :workers
    }
  }

  fn match_key(self) -> Int? {
    if self is :job(job) { job } else { none }
  }
}

fn new_joins() -> Joins<Text, Event> {
  Joins<Text, Event>.new([Reaction { label: "run", mailboxes: [:jobs, :workers] }]) catch _ {
    panic("the reaction names two different mailboxes")
  }
}

type Scheduler { joins: Joins<Text, Event> }

fn Scheduler.send(edit self, take event: Event) -> Firing<Text, Event>? { @joins.send(event) }
fn Scheduler.waiting(self, inbox: Inbox) -> List<Event> { @joins.waiting(inbox) }
fn Scheduler.withdraw(edit self, job: Int) -> List<Event> { @joins.withdraw(job) }
fn Scheduler.drain(edit self) -> List<Event> { replace(edit @joins, new_joins()).into_waiting() }

shared port Pool = Scheduler { send, waiting, withdraw, drain }

// Sends an event, and then runs jobs for as long as the worker that it frees finds one waiting.
fn submit(event: Event) -> List<Int> {
  var done = List<Int>(), next = Pool.send(event)
  while next is some(firing) {
    [:job(job), :worker(worker)] = firing.messages else panic("they come in the reaction's order")
    _ = tasks.sleep(1ms * Sim.below(5))
    done.push(job)
    next = Pool.send(:worker(worker))
  }

  done
}

fn drain_jobs() -> List<Int> {
  Pool.drain().filter_map(event => if event is :job(job) { job } else { none })
}

test "when tasks send at the same time, each job runs once and each worker comes back" {
  events = List.filled_by(10, n => if n < 8 { Event.job(n) } else { Event.worker(n) })
  with Pool = Scheduler { joins: new_joins() } {
    var done = List<Int>()
    simulate(() => {
      done = tasks
        .map(events, event => {
          _ = tasks.sleep(1ms * Sim.below(10))
          submit(event)
        })
        .flat_map(jobs => jobs)
    })

    expect done.sorted() == [0, 1, 2, 3, 4, 5, 6, 7]
    expect Pool.waiting(:jobs).is_empty()
    workers = Pool.waiting(:workers)
    expect workers.size == 2 and workers.has(:worker(8)) and workers.has(:worker(9))
  }
}

test "when a task drains the pool as others send, each job is run or handed back, and not both" {
  with Pool = Scheduler { joins: new_joins() } {
    var jobs = List<Int>()
    simulate(() => {
      jobs = tasks
        .map(List.filled_by(12, n => n), n => {
          _ = tasks.sleep(1ms * Sim.below(10))
          match n {
            0..=7 => submit(:job(n))
            8 | 9 => submit(:worker(n))
            else => drain_jobs()
          }
        })
        .flat_map(found => found)
    })

    expect (jobs + drain_jobs()).sorted() == [0, 1, 2, 3, 4, 5, 6, 7]
  }
}

test "when tasks cancel jobs as others send, each job is run or withdrawn, and not both" {
  run = KeyedReaction<Text, Inbox> {
    label: "run",
    mailboxes: [:matched(:jobs), :unmatched(:workers)],
  }

  with Pool = Scheduler { joins: Joins<Text, Event>.with_keys([run]) } {
    var jobs = List<Int>()
    simulate(() => {
      jobs = tasks
        .map(List.filled_by(14, n => n), n => {
          _ = tasks.sleep(1ms * Sim.below(10))
          match n {
            0..=7 => submit(:job(n))
            8 | 9 => submit(:worker(n))
            else => Pool.withdraw(n - 10).filter_map(event => event.match_key())
          }
        })
        .flat_map(found => found)
    })

    expect jobs.sorted() == [0, 1, 2, 3, 4, 5, 6, 7]
  }
}

data Part { order: Int, is_payment: Bool, amount: Int = 80 }

Part is Message {
  fn mailbox(self) -> Bool { @is_payment }
  fn match_key(self) -> Int? { @order }
}

type Till { joins: Joins<Text, Part> }

// Returns the amount that was paid, if this completes an order.
fn Till.send(edit self, part: Part) -> Int? { (try @joins.send(part)).messages[0].amount }

fn Till.top_up(edit self, order: Int) -> Size {
  @joins.amend(true, order, (edit payment) => { payment.amount += 5 }) catch _ {
    panic("the amount picks neither the mailbox nor the key")
  }
}

shared port Shop = Till { send, top_up }

test "when tasks top up payments as others ship them, just the top-ups that were counted are paid" {
  pair = KeyedReaction<Text, Bool> { label: "pair", mailboxes: [:matched(true), :matched(false)] }
  with Shop = Till { joins: Joins<Text, Part>.with_keys([pair]) } {
    var balances = List<Int>()
    simulate(() => {
      // Each of three orders has a task for its payment, one for its parcel and three for top-ups.
      balances = tasks.map(List.filled_by(15, n => n), n => {
        _ = tasks.sleep(1ms * Sim.below(10))
        if n >= 6 { return -5 * Shop.top_up(n % 3) }
        Shop.send(Part { order: n % 3, is_payment: n < 3 }) else 0
      })
    })

    for order in 0..3 {
      expect List.filled_by(5, n => balances[order + 3 * n]).sum() == 80
    }
  }
}
