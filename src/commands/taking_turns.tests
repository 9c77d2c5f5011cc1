// Commands of any kinds that use one store at the same time.
import random
import server/scenarios { check_concurrent, run_command, start_command }
import /src/main { succeed, with_machine }

const every_command: List<Text> = [
  "create new --pages 1",
  "put new -t 0=x",
  "get new 0",
  "run new",
  "inspect new",
  "salvage new 0 1",
  "copy new other",
  "forget new 0",
]

test "any two commands take turns, whether or not the store has been made" with scenarios {
  set_time_limit(120s)
  (first, second, is_made) = (each(every_command), each(every_command), each(false, true))
  with_machine(() => {
    if is_made { succeed("create new --pages 1") }
    check_concurrent(
      first,
      second,
      reads: ["get new 0", "get other 0"],
      first_input: "get 0\nput 0 a\ncommit\n",
      second_input: "get 0\nput 0 b\ncommit\n",
    )
  })
}

// The command that starts Nth writes only page N, so the writers' order among themselves can't
// show.
type Arrival = put | run | forget | get | inspect | copy
data Waiter { arrival: Arrival, is_killed: Bool }

fn Arrival.start(self, n: Int) -> scenarios.HostProcess {
  start_command(
    match self {
      :put => "put db -t {n}=new"
      :run => "run db"
      :forget => "forget db {n}"
      :get => "get db {max(n - 1, 0)}"
      :inspect => "inspect db"
      :copy => "copy db copy{n}"
    },
    piped_input: "put {n} new\ncommit\n".bytes,
  )
}

// Returns what each command that isn't killed prints, and what it copies. They run in turn, or else
// all have to wait for a session.
fn answers_of(waiters: [Waiter], must_wait: Bool) -> List<(Int?, Text, List<u8>?)> {
  scenarios.write_file("db", "")
  succeed("create db --pages 6 --page-size 400")
  load = List.filled_by(6, page => "put {page} old\ncommit\n").join("")
  expect run_command("run db", input: load + load).exit_code == 0

  holder = start_command("run db")
  if must_wait { holder.type_text("get 0\n") }
  expect holder.wait_for_exit(100ms) is none

  var started = List<(Int, scenarios.HostProcess)>(), doomed = List<scenarios.HostProcess>()
  for n, waiter in waiters {
    if waiter.is_killed and not must_wait { continue }
    scenarios.remove_file("copy{n}")
    process = waiter.arrival.start(n)
    expect (process.wait_for_exit(100ms) is none) == must_wait
    if waiter.is_killed { doomed.push(process) } else { started.push((n, process)) }
  }

  for process in doomed { process.signal(:kill) }
  holder.close_input()
  expect holder.wait_for_exit(1s) == 0
  started.map(((n, process)) => {
    (process.wait_for_exit(2s), process.stdout(), scenarios.read_file_bytes("copy{n}"))
  })
}

test "readers and writers that wait go in the order that they came, whichever are killed" (
  seed: u64,
) with scenarios {
  set_time_limit(120s)
  var rng = random.new(seed)
  waiters = List.filled_by(6, _ => {
    Waiter { arrival: Arrival.all[rng.below(6)], is_killed: rng.below(5) == 0 }
  })

  with_machine(() => {
    expect answers_of(waiters, must_wait: true) == answers_of(waiters, must_wait: false)
  })
}
