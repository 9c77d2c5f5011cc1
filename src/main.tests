// These tests run the real main on a simulated machine.
import io
import random
import unix { SignalKind }
import server/scenarios { CommandResult, check_concurrent, run_command, start_command }

// Runs a test's commands on a machine that has only a short text file, "note".
pub fn with_machine(scene: fn()) {
  scenarios.run(main, autostart: false, files: [("note", "from\na file")], scene)
}

// That machine also has "db", a store of three pages, two of which are written. Its slots have
// 1,024 bytes each, and start at byte 4,096.
pub fn with_store(scene: fn()) {
  with_machine(() => {
    succeed("create db --pages 3 --page-size 600 --slots 2")
    succeed("put db -t 0=ann -t 1=bo")
    scene()
  })
}

pub fn printed(stdout: Str) -> CommandResult { CommandResult { stdout } }

pub fn failed(exit_code: Int, message: Str) -> CommandResult {
  CommandResult { exit_code, stderr: "ringstore: {message}\n" }
}

pub const damaged = failed(3, "the store is damaged: a committed version is missing")
pub const wrong_size = failed(3, "the store is damaged: its size isn't what its header says")
pub const no_header = failed(3, "the file isn't a store, or its header is damaged")

pub fn succeed(command: Str) { expect run_command(command) == printed("") }

pub const every_page: List<Text> = ["get db 0", "get db 1", "get db 2"]
pub const every_copied_page: List<Text> = ["get new 0", "get new 1", "get new 2"]

pub fn stored_pages() -> List<Text> { every_page.map(get => run_command(get).stdout) }

pub fn copied_pages() -> List<Text> { every_copied_page.map(get => run_command(get).stdout) }

pub fn has_no_copy() -> Bool { (scenarios.read_file_bytes("new") else []).is_empty() }

pub fn bytes_of(name: Str) -> List<u8> {
  scenarios.read_file_bytes(name) else panic("the test has made that file")
}

pub fn store_bytes() -> List<u8> { bytes_of("db") }

pub fn flip_byte(at: Size) {
  var bytes = store_bytes()
  bytes[at] ^= 1
  scenarios.write_file("db", bytes)
}

pub fn fill_bytes(at: Size, size: Size, byte: u8) {
  var bytes = store_bytes()
  bytes[at..at + size].fill(byte)
  scenarios.write_file("db", bytes)
}

const every_command: List<Text> = [
  "create new --pages 1",
  "put new -t 0=x",
  "get new 0",
  "run new",
  "inspect new",
  "salvage new 0 1",
  "copy new other",
  "forget new 0",
]

test "any two commands take turns, whether or not the store has been made" with scenarios {
  set_time_limit(120s)
  (first, second, is_made) = (each(every_command), each(every_command), each(false, true))
  with_machine(() => {
    if is_made { succeed("create new --pages 1") }
    check_concurrent(
      first,
      second,
      reads: ["get new 0", "get other 0"],
      first_input: "get 0\nput 0 a\ncommit\n",
      second_input: "get 0\nput 0 b\ncommit\n",
    )
  })
}

// The command that starts Nth writes only page N, so the writers' order among themselves can't
// show.
type Arrival = put | run | forget | get | inspect | copy
data Waiter { arrival: Arrival, is_killed: Bool }

fn Arrival.start(self, n: Int) -> scenarios.HostProcess {
  start_command(
    match self {
      :put => "put db -t {n}=new"
      :run => "run db"
      :forget => "forget db {n}"
      :get => "get db {max(n - 1, 0)}"
      :inspect => "inspect db"
      :copy => "copy db copy{n}"
    },
    piped_input: "put {n} new\ncommit\n".bytes,
  )
}

// Returns what each command that isn't killed prints, and what it copies. They run in turn, or else
// all have to wait for a session.
fn answers_of(waiters: [Waiter], must_wait: Bool) -> List<(Int?, Text, List<u8>?)> {
  scenarios.write_file("db", "")
  succeed("create db --pages 6 --page-size 400")
  load = List.filled_by(6, page => "put {page} old\ncommit\n").join("")
  expect run_command("run db", input: load + load).exit_code == 0

  holder = start_command("run db")
  if must_wait { holder.type_text("get 0\n") }
  expect holder.wait_for_exit(100ms) is none

  var started = List<(Int, scenarios.HostProcess)>(), doomed = List<scenarios.HostProcess>()
  for n, waiter in waiters {
    if waiter.is_killed and not must_wait { continue }
    scenarios.remove_file("copy{n}")
    process = waiter.arrival.start(n)
    expect (process.wait_for_exit(100ms) is none) == must_wait
    if waiter.is_killed { doomed.push(process) } else { started.push((n, process)) }
  }

  for process in doomed { process.signal(:kill) }
  holder.close_input()
  expect holder.wait_for_exit(1s) == 0
  started.map(((n, process)) => {
    (process.wait_for_exit(2s), process.stdout(), scenarios.read_file_bytes("copy{n}"))
  })
}

test "readers and writers that wait go in the order that they came, whichever are killed" (
  seed: u64,
) with scenarios {
  set_time_limit(120s)
  var rng = random.new(seed)
  waiters = List.filled_by(6, _ => {
    Waiter { arrival: Arrival.all[rng.below(6)], is_killed: rng.below(5) == 0 }
  })

  with_machine(() => {
    expect answers_of(waiters, must_wait: true) == answers_of(waiters, must_wait: false)
  })
}

fn names_but_new() -> List<Text> {
  scenarios.main_host().run_function(() => io.list_names(".")).filter(name => name != "new")
}

test "whenever a signal comes, it ends the command, and leaves a whole store or nothing"
    with scenarios {
  set_time_limit(120s)
  command = each("create new --pages 3", "copy db new", "copy cut new --rescue")
  (signal, exit_code) = each((SignalKind.int, 130), (:term, 143), (:hup, 129))
  with_store(() => {
    scenarios.write_file("cut", store_bytes()[..9000])
    expect run_command(command).exit_code == 0
    (whole, names) = (scenarios.read_file_bytes("new"), names_but_new())

    // Each try lets it get further, until it finishes first.
    var delay = 0s
    loop {
      scenarios.remove_file("new")
      process = start_command(command)
      if process.wait_for_exit(delay) is not none { break }
      process.signal(signal)
      expect process.wait_for_exit(100ms) == exit_code and process.stderr() == ""
      expect has_no_copy() or scenarios.read_file_bytes("new") == whole
      expect names_but_new() == names
      delay += 500us
    }

    expect delay > 0s
  })
}
