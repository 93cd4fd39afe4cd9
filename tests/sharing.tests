import joins { Firing, Joins, Message, Reaction }
import sim
import tasks

type Event = job(Int) | worker(Int)
type Inbox = jobs | workers

Event is Message {
  fn mailbox(self) -> Inbox {
    match self {
      :job(_) => :jobs
      :worker(_) => :workers
    }
  }
}

type Scheduler { joins: Joins<Text, Event> }

fn Scheduler.send(edit self, take event: Event) -> Firing<Text, Event>? { @joins.send(event) }
fn Scheduler.waiting(self, inbox: Inbox) -> List<Event> { @joins.waiting(inbox) }

shared port Pool = Scheduler { send, waiting }

// Sends an event, and then runs jobs for as long as the worker that it frees finds one waiting.
fn submit(event: Event) -> List<Int> {
  var done = List<Int>(), next = Pool.send(event)
  while next is some(firing) {
    [:job(job), :worker(worker)] = firing.messages else panic("they come in the reaction's order")
    _ = tasks.sleep(1ms * Sim.below(5))
    done.push(job)
    next = Pool.send(:worker(worker))
  }

  done
}

test "when tasks send at the same time, each job runs once and each worker comes back" {
  joins = Joins<Text, Event>.new([Reaction { label: "run", mailboxes: [:jobs, :workers] }])
  events = List.filled_by(10, n => if n < 8 { Event.job(n) } else { Event.worker(n) })
  with Pool = Scheduler { joins } {
    var done = List<Int>()
    simulate(() => {
      done = tasks
        .map(events, event => {
          _ = tasks.sleep(1ms * Sim.below(10))
          submit(event)
        })
        .flat_map(jobs => jobs)
    })

    expect done.sorted() == [0, 1, 2, 3, 4, 5, 6, 7]
    expect Pool.waiting(:jobs).is_empty()
    workers = Pool.waiting(:workers)
    expect workers.size == 2 and workers.has(:worker(8)) and workers.has(:worker(9))
  }
}
