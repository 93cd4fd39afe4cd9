// A build tool that pairs waiting jobs with free workers. A request to stop takes the next free
// worker, ahead of any job.
import joins { Firing, Joins, Message, Reaction }

type Event = job(Text) | free_worker(Text) | stop_one
type Inbox = jobs | workers | stops
type Action = dismiss | build

Event is Message {
  fn mailbox(self) -> Inbox {
    match self {
      :job(_) => :jobs
      :free_worker(_) => :workers
      :stop_one => :stops
    }
  }
}

fn describe(firing: Firing<Action, Event>) -> Text {
  match (firing.label, firing.messages[..]) {
    (:dismiss, [:stop_one, :free_worker(worker)]) => "{worker} goes home"
    (:build, [:job(job), :free_worker(worker)]) => "{worker} builds {job}"
    else => panic("a firing has its reaction's messages, in order")
  }
}

fn main() {
  var pool = Joins<Action, Event>.new([
    Reaction { label: :dismiss, mailboxes: [:stops, :workers] },
    Reaction { label: :build, mailboxes: [:jobs, :workers] },
  ])

  events: List<Event> = [
    :job("lexer"),
    :job("parser"),
    :job("linker"),
    :free_worker("Ada"),
    :stop_one,
    :free_worker("Ben"),  // Both reactions could fire, and the first one wins.
    :free_worker("Ada"),
  ]

  for event in events {
    if pool.send(event) is some(firing) { Console.print(describe(firing)) }
  }

  Console.print("still waiting: {pool.into_waiting()}")
}
