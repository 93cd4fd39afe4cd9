// What scale.stet and keyed_scale.stet share. It has no main, so it isn't run as a script.
import joins { Joins, Message }
import tasks

pub fn must_queue<M: Message + Copy + Shown>(edit post: Joins<Int, M>, letters: [M]) {
  for letter in letters {
    if post.send(letter) is not none { panic("{letter} fired a reaction too soon") }
  }
}

pub fn must_fire<M: Message + Copy + Equal + Shown>(
  edit post: Joins<Int, M>,
  letter: M,
  expected: [M],
) {
  firing = post.send(letter) else panic("{letter} fired nothing")
  if firing.messages != expected { panic("{letter} consumed the wrong messages") }
}

// Runs a case and prints how long it took, or fails if it goes over a limit.
pub fn timed<E: Copy>(name: Str, limits: tasks.Limits, run: concurrent fn() fails E)
    fails E | tasks.StopReport {
  start = Clock.monotonic()
  tasks.isolated(limits: limits, run)
  Console.print("{name}: {(Clock.monotonic() - start).ms()} ms")
}
