#!/bin/sh
# Checks that the compiler refuses a program that could use a waiting message twice. The messages
# here can be copied, so only the Joins itself can stop it.
set -eu

program=tmp/misuse.stet
mkdir -p tmp
trap 'rm -f "$program"' EXIT

# Takes a description, the error that's expected, and on standard input the code that causes it.
expect_refused() {
  cat > "$program" <<END
import joins { Joins, Message }

data Job { name: Text }

Job is Message {
  fn mailbox(self) -> Int { 0 }
}

type Pool = Joins<Int, Job>

$(cat)
END

  if report=$(stet check "$program" 2>&1); then
    echo "a program can $1" >&2
    exit 1
  fi

  if ! echo "$report" | grep -q "error: $2:"; then
    printf '%s\n' "a program that tries to $1 is refused, but not with $2:" "$report" >&2
    exit 1
  fi
}

expect_refused "hand back the messages in a field, and keep them too" take-needed <<'END'
type Scheduler { pool: Pool }

pub fn Scheduler.shut_down(edit self) -> List<Job> { @pool.into_waiting() }
END

expect_refused "use a Joins that it has ended" use-after-move <<'END'
pub fn end_twice(take pool: Pool) -> List<Job> {
  jobs = pool.into_waiting()
  jobs + pool.into_waiting()
}
END

# Whatever else makes a copy needs the type to be Copy, as this does.
expect_refused "copy a Joins" unmet-trait <<'END'
fn twice<T: Copy>(value: T) -> (T, T) { (value, value) }

pub fn fork(pool: Pool) -> (Pool, Pool) { twice(pool) }
END
