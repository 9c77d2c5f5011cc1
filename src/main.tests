// These tests run the real main on a simulated machine.
import file_details
import io
import random
import unix { SignalKind }
import server/scenarios { CommandResult, check_concurrent, run_command, start_command }
import ./commands/older_stores {
  Sector, five_pages, header, lone, older_file, store_with_a_lost_write, three_pages,
}

// Runs a test's commands on a machine that has only a short text file, "note".
pub fn with_machine(scene: fn()) {
  scenarios.run(main, autostart: false, files: [("note", "from\na file")], scene)
}

// That machine also has "db", a store of three pages, two of which are written. Its slots have
// 1,024 bytes each, and start at byte 4,096.
pub fn with_store(scene: fn()) {
  with_machine(() => {
    succeed("create db --pages 3 --page-size 600 --slots 2")
    succeed("put db -t 0=ann -t 1=bo")
    scene()
  })
}

pub fn printed(stdout: Str) -> CommandResult { CommandResult { stdout } }

pub fn failed(exit_code: Int, message: Str) -> CommandResult {
  CommandResult { exit_code, stderr: "ringstore: {message}\n" }
}

pub const damaged = failed(3, "the store is damaged: a committed version is missing")
pub const wrong_size = failed(3, "the store is damaged: its size isn't what its header says")
pub const no_header = failed(3, "the file isn't a store, or its header is damaged")

pub fn succeed(command: Str) { expect run_command(command) == printed("") }

pub const every_page: List<Text> = ["get db 0", "get db 1", "get db 2"]
pub const every_copied_page: List<Text> = ["get new 0", "get new 1", "get new 2"]

pub fn stored_pages() -> List<Text> { every_page.map(get => run_command(get).stdout) }

pub fn copied_pages() -> List<Text> { every_copied_page.map(get => run_command(get).stdout) }

pub fn has_no_copy() -> Bool { (scenarios.read_file_bytes("new") else []).is_empty() }

pub fn bytes_of(name: Str) -> List<u8> {
  scenarios.read_file_bytes(name) else panic("the test has made that file")
}

pub fn store_bytes() -> List<u8> { bytes_of("db") }

pub fn flip_byte(at: Size) {
  var bytes = store_bytes()
  bytes[at] ^= 1
  scenarios.write_file("db", bytes)
}

pub fn fill_bytes(at: Size, size: Size, byte: u8) {
  var bytes = store_bytes()
  bytes[at..at + size].fill(byte)
  scenarios.write_file("db", bytes)
}

const every_command: List<Text> = [
  "create new --pages 1",
  "put new -t 0=x",
  "get new 0",
  "run new",
  "inspect new",
  "salvage new 0 1",
  "copy new other",
  "forget new 0",
]

test "any two commands take turns, whether or not the store has been made" with scenarios {
  set_time_limit(120s)
  (first, second, is_made) = (each(every_command), each(every_command), each(false, true))
  with_machine(() => {
    if is_made { succeed("create new --pages 1") }
    check_concurrent(
      first,
      second,
      reads: ["get new 0", "get other 0"],
      first_input: "get 0\nput 0 a\ncommit\n",
      second_input: "get 0\nput 0 b\ncommit\n",
    )
  })
}

test "a copy has each page's committed version, and no earlier or unfinished one" with scenarios {
  with_store(() => {
    succeed("put db -t 0=cy")
    succeed("put db -t 1=unfinished -t 2=unfinished")
    flip_byte(9216)
    before = store_bytes()
    succeed("copy db new")
    expect store_bytes() == before
    expect copied_pages() == ["cy", "bo", ""]
    expect run_command("get new 0 --version 1")
      == failed(1, "the store doesn't have version 1 of page 0")
    expect run_command("inspect new") == printed("""
      pages: 3, page size: 600, slots: 2
      page 0 slot 0 at byte 4096: version 2 -> page 0 version 0, committed, ring superseded
      page 1 slot 1 at byte 7168: version 1 -> page 1 version 0, committed, ring superseded

      """)

    succeed("put new -t 0=di -t 2=ed")
    expect copied_pages() == ["di", "bo", "ed"]
    expect run_command("get new 0 --version 2") == printed("cy")
  })
}

test "a copy of a store with no commits is just what create makes" with scenarios {
  with_machine(() => {
    succeed("create db --pages 3")
    succeed("copy db new")
    expect scenarios.read_file_bytes("new") == store_bytes()
  })
}

test "copy replaces only an empty file, and reports the source's faults first" with scenarios {
  with_store(() => {
    before = store_bytes()
    for name in ["db", "./db", "note"] {
      expect run_command("copy db {name}") == failed(1, "\"{name}\": it already exists")
    }

    expect store_bytes() == before and scenarios.read_file("note") == "from\na file"
    expect run_command("copy gone note") == failed(1, "\"gone\": no such file or folder")
    scenarios.write_file("empty", "")
    succeed("copy db empty")

    fill_bytes(4096, 2048, 'x')
    for name in ["new", "note", "db"] { expect run_command("copy db {name}") == damaged }
    expect has_no_copy()
  })
}

test "a changed byte in a copy is reported, unless every page still reads right" with scenarios {
  at = 4096 + 1024 * each(0..6) + each(0, 50, 57, 1023)
  with_store(() => {
    succeed("copy db new")
    scenarios.write_file("db", bytes_of("new"))
    flip_byte(at)
    answers = every_page.map(get => run_command(get))
    if at / 1024 is 5 | 7 or answers[0] == damaged {
      expect answers.all(answer => answer == damaged)
    } else {
      expect answers == [printed("ann"), printed("bo"), printed("")]
    }
  })
}

test "whatever fails, a copy is made whole or not at all, and lasts if it succeeds" with scenarios {
  with_store(() => {
    var exit_code = 1
    simulate(() => { exit_code = run_command("copy db new").exit_code })
    scenarios.power_loss()
    if exit_code != 0 and has_no_copy() { succeed("copy db new") }
    expect copied_pages() == ["ann", "bo", ""]
  })
}

test "a copy and any other command act as if one ran after the other" with scenarios {
  set_time_limit(120s)
  other = each(
    "put db -t 0=x -t 1=y -t 2=z",
    "copy db new",
    "copy new db",
    "copy db new --rescue",
    "create new --pages 3",
    "put new -t 0=x",
    "get new 0",
  )

  (first, second) = each(("copy db new", other), (other, "copy db new"))
  with_store(() => check_concurrent(first, second, reads: every_page + every_copied_page))
}

test "copy doesn't wait for a store that it would refuse to replace" with scenarios {
  with_store(() => {
    succeed("copy db new")
    check_concurrent("copy db new", "copy new db", reads: every_page + every_copied_page)

    holder = start_command("run new")
    holder.type_text("get 0\n")
    expect holder.wait_for_exit(1s) is none
    expect start_command("copy db new").wait_for_exit(1s) == 1
  })
}

test "a copy can shrink, but names the lowest written page that it has no room for" with scenarios {
  with_machine(() => {
    succeed("create db --pages 6")
    succeed("put db -t 0=an-earlier-and-longer-one")
    succeed("put db -t 0=ab -t 1=abcd -t 2=abcde -t 4=")
    left_out = "has been written, so it can't be left out"
    for (options, message) in [
      ("--pages 3", "page 4 {left_out}"),
      ("--pages 4", "page 4 {left_out}"),
      ("--page-size 4", "page 2 has 5 bytes, which wouldn't fit"),
      ("--pages 2 --page-size 3", "page 1 has 4 bytes, which wouldn't fit"),
      ("--pages 1 --page-size 3", "page 1 {left_out}"),
    ] {
      for name in ["new", "db"] {
        expect run_command("copy db {name} {options}") == failed(1, message)
      }
    }

    for wrong in ["--pages 0", "--page-size 0", "--page-size 16777217", "--slots 1", "--slots 33"] {
      expect run_command("copy db new {wrong}").exit_code == 2
    }

    expect run_command("copy db new --pages 4294967296").exit_code == 1
    expect has_no_copy()
    succeed("copy db new --pages 5 --page-size 5 --slots 32")
    expect run_command("inspect new").stdout.starts_with("pages: 5, page size: 5, slots: 32\n")
    expect copied_pages() == ["ab", "abcd", "abcde"]
  })
}

test "an older store grows into one of the current format" with scenarios {
  with_machine(() => {
    scenarios.write_file("db", store_with_a_lost_write())
    succeed("copy db big --pages 7 --page-size 500 --slots 3")
    expect bytes_of("big").starts_with("RINGSTO2")

    reads = "get 0\nget 1\nget 2\nget 3\nget 4\nget 6\n"
    writes = "put 6 {"x".repeat(58)}\nput 3 di:0\ncommit\nget 2\nget 3\n"
    expect run_command("run big", input: reads + writes)
      == printed("ann:82\nbo:145\ncy:233\ndi:701\n\n\ncommitted\ncy:233\ndi:0\n")
    expect run_command("get big 0 --version 2") == printed("ann:82")
    expect run_command("copy db small --pages 2")
      == failed(1, "page 2 has been written, so it can't be left out")
    expect run_command("copy db ./db") == failed(1, "\"./db\": it already exists")
  })
}

test "a rescue keeps what's known to have committed, and lists the rest" with scenarios {
  with_machine(() => {
    scenarios.write_file("db", store_with_a_lost_write())
    fill_bytes(5176, 1, 'c')
    before = store_bytes()
    expect run_command("copy db new") == damaged
    expect run_command("copy db new --rescue")
      == printed("page 1: kept version 1\npage 2: kept version 1\npage 3: kept version 1\n")
    expect run_command("run new", input: "get 0\nget 1\nget 2\nget 3\nget 4\n")
      == printed("ann:82\nbo:134\ncy:233\ndi:701\n\n")
    expect store_bytes() == before
  })
}

test "on a sound store a rescue is just a copy, even after a crash" with scenarios {
  with_store(() => {
    succeed("put db -t 1=unfinished -t 2=unfinished")
    flip_byte(9216)
    succeed("copy db plain")
    succeed("copy db new --rescue")
    expect scenarios.read_file_bytes("new") == scenarios.read_file_bytes("plain")
  })
}

// Replaces the store with a copy of itself, and spoils the version of page 0 there.
fn spoil_backup() {
  succeed("copy db backup")
  scenarios.write_file("db", bytes_of("backup"))
  flip_byte(5176)
}

test "rescuing a backup with one spoiled page loses only that page" with scenarios {
  with_store(() => {
    spoil_backup()
    expect run_command("copy db new --rescue") == printed("page 0: kept version 0\n")
    expect copied_pages() == ["", "bo", ""]
    succeed("put new -t 0=cy")
    expect copied_pages() == ["cy", "bo", ""]
  })
}

test "a store of the wrong size is rescued, and each page that's cut off is listed" with scenarios {
  size = 4096 + 1024 * each(0..=7) + each(0, 1, 1023)
  if size == 10_240 { return }
  with_store(() => {
    succeed("put db -t 1=cy")
    var bytes = store_bytes()
    bytes.grow_to(size, 0)
    scenarios.write_file("db", bytes[..size])
    expect run_command("copy db new") == wrong_size

    (list, pages): (List<(Int, Int)>, List<Text>) = match (size - 4096) / 1024 {
      0..=2 => ([(0, 0), (1, 0), (2, 0)], ["", "", ""])
      3 => ([(1, 2), (2, 0)], ["ann", "cy", ""])
      else => ([(2, 0)], ["ann", "cy", ""])
    }

    expect run_command("copy db new --rescue")
      == printed(list.map(((page, version)) => "page {page}: kept version {version}\n").join(""))
    expect copied_pages() == pages
  })
}

test "a rescue that's refused lists nothing, and one that leaves a page out still lists it"
    with scenarios {
  with_store(() => {
    spoil_backup()
    flip_byte(9216)
    expect run_command("copy note new --rescue") == no_header
    expect run_command("copy db db --rescue") == failed(1, "\"db\": it already exists")
    expect run_command("copy db gone/new --rescue")
      == failed(1, "\"gone/new\": no such file or folder")
    expect run_command("copy db new --rescue --page-size 1")
      == failed(1, "page 1 has 2 bytes, which wouldn't fit")
    expect has_no_copy()
    expect run_command("copy db new --rescue --pages 2 --page-size 2")
      == printed("page 0: kept version 0\npage 2: kept version 0\n")
  })
}

test "a rescue whose list can't be printed makes no store" with scenarios {
  with_store(() => {
    spoil_backup()
    process = start_command("copy db new --rescue")
    process.close_output()
    expect process.wait_for_exit(1s) == 1 and has_no_copy()
  })
}

test "whatever fails, there's no rescued store without its list" with scenarios {
  with_store(() => {
    spoil_backup()
    var answer = CommandResult {}
    simulate(() => { answer = run_command("copy db new --rescue") })
    scenarios.power_loss()
    if answer.exit_code == 0 or not has_no_copy() {
      expect answer.stdout == "page 0: kept version 0\n" and copied_pages() == ["", "bo", ""]
    }
  })
}

test "of two rescues into the same store, one is refused and lists nothing" with scenarios {
  with_store(() => {
    spoil_backup()
    check_concurrent("copy db new --rescue", "copy db new --rescue", reads: every_copied_page)
  })
}

fn mode_of(path: Path) -> Int? {
  scenarios.main_host().run_function(() => file_details.metadata(path, follow: true))?.mode
}

test "the copy of a private store is private" with scenarios {
  with_store(() => {
    scenarios.main_host().run_function(() => file_details.chmod("db", 0o600))
    succeed(each("copy db new", "copy db new --pages 100", "copy db new --rescue"))
    expect mode_of("new") == 0o600
  })
}

fn unwritten(pages: [Int]) -> Text { pages.map(page => "page {page}: kept version 0\n").join("") }

test "a rescue lists the pages that a block dropped from the middle has emptied" with scenarios {
  with_machine(() => {
    succeed("create db --pages 4")
    for write in ["0=a", "1=b", "2=c"] { succeed("put db -t {write}") }
    bytes = store_bytes()
    scenarios.write_file("db", concat([bytes[..8192], bytes[each(12_288, 16_384)..]]))
    expect run_command("copy db new --rescue") == printed(unwritten([0, 1, 2, 3]))
  })
}

fn rescue_file(bytes: [u8]) -> CommandResult {
  scenarios.write_file("db", bytes)
  scenarios.remove_file("new")
  run_command("copy db new --rescue")
}

test "in a file of the wrong size, each page with a slot after the last intact version is listed"
    with scenarios {
  ann = lone(4608, 0x4865_4b23_1949_2e35, 0, 1, "ann:96")
  bo = lone(6144, 0x3208_545c_365e_472d, 1, 2, "bo:203")
  cy = lone(6144, 0x2861_5933_6135_0412, 2, 3, "cy:233")
  di = lone(7680, 0x0f45_3035_1166_210b, 3, 2, "di:8")
  with_machine(() => {
    // One slot has been dropped, so `cy` is out of its place.
    expect rescue_file(older_file(8704, [five_pages, ann, cy])) == printed(unwritten([1, 2, 3, 4]))
    expect run_command("run new", input: "get 0\nget 1\nget 2\nget 3\nget 4\n")
      == printed("ann:96\n\n\n\n\n")

    // Three have been added, and `bo` isn't in its page's last slot.
    six_pages = header(0x3942_665a_2471_0e5e, 6, 108, 3)
    expect rescue_file(older_file(14_848, [six_pages, ann, bo, Sector { ..cy, at: 9216 }]))
      == printed("page 1: kept version 1\n{unwritten([2, 3, 4, 5])}")

    expect rescue_file(older_file(6656, [three_pages])) == printed(unwritten([0, 1, 2]))
    expect rescue_file(older_file(8704, [five_pages, ann, di])) == printed(unwritten([4]))

    two_pages = header(0x122c_3c38_315a_5a6e, 2, 39, 2)
    whole = older_file(6144, [two_pages, ann, Sector { ..bo, at: 5632 }])
    expect rescue_file(concat([whole, "junk"])) == printed("")
  })
}

test "a rescue lists every page if a version is missing, and no slot shows whose" with scenarios {
  with_machine(() => {
    succeed("create db --pages 3 --page-size 400")
    succeed("put db -t 0=old")
    before = store_bytes()
    for write in ["0=new", "1=x"] { succeed("put db -t {write}") }
    bytes = store_bytes()
    scenarios.write_file("db", concat([before[..5632], bytes[5632..]]))
    expect run_command("get db 0") == damaged

    list = printed("page 0: kept version 1\npage 1: kept version 1\npage 2: kept version 0\n")
    expect run_command("copy db new --rescue") == list
    expect copied_pages() == ["old", "x", ""]

    older = older_file(10_240, [
      header(0x6240_1964_3f2e_680e, 3, 88, 4),
      lone(4608, 0x6c34_0e60_3761_4959, 0, 1, "old:360"),
      lone(6656, 0x2f05_407b_1b44_422f, 1, 3, "x:145"),
    ])

    expect rescue_file(older) == list
    expect copied_pages() == ["old:360", "x:145", ""]
  })
}

// The command that starts Nth writes only page N, so the writers' order among themselves can't
// show.
type Arrival = put | run | forget | get | inspect | copy
data Waiter { arrival: Arrival, is_killed: Bool }

fn Arrival.start(self, n: Int) -> scenarios.HostProcess {
  start_command(
    match self {
      :put => "put db -t {n}=new"
      :run => "run db"
      :forget => "forget db {n}"
      :get => "get db {max(n - 1, 0)}"
      :inspect => "inspect db"
      :copy => "copy db copy{n}"
    },
    piped_input: "put {n} new\ncommit\n".bytes,
  )
}

// Returns what each command that isn't killed prints, and what it copies. They run in turn, or else
// all have to wait for a session.
fn answers_of(waiters: [Waiter], must_wait: Bool) -> List<(Int?, Text, List<u8>?)> {
  scenarios.write_file("db", "")
  succeed("create db --pages 6 --page-size 400")
  load = List.filled_by(6, page => "put {page} old\ncommit\n").join("")
  expect run_command("run db", input: load + load).exit_code == 0

  holder = start_command("run db")
  if must_wait { holder.type_text("get 0\n") }
  expect holder.wait_for_exit(100ms) is none

  var started = List<(Int, scenarios.HostProcess)>(), doomed = List<scenarios.HostProcess>()
  for n, waiter in waiters {
    if waiter.is_killed and not must_wait { continue }
    scenarios.remove_file("copy{n}")
    process = waiter.arrival.start(n)
    expect (process.wait_for_exit(100ms) is none) == must_wait
    if waiter.is_killed { doomed.push(process) } else { started.push((n, process)) }
  }

  for process in doomed { process.signal(:kill) }
  holder.close_input()
  expect holder.wait_for_exit(1s) == 0
  started.map(((n, process)) => {
    (process.wait_for_exit(2s), process.stdout(), scenarios.read_file_bytes("copy{n}"))
  })
}

test "readers and writers that wait go in the order that they came, whichever are killed" (
  seed: u64,
) with scenarios {
  set_time_limit(120s)
  var rng = random.new(seed)
  waiters = List.filled_by(6, _ => {
    Waiter { arrival: Arrival.all[rng.below(6)], is_killed: rng.below(5) == 0 }
  })

  with_machine(() => {
    expect answers_of(waiters, must_wait: true) == answers_of(waiters, must_wait: false)
  })
}

fn names_but_new() -> List<Text> {
  scenarios.main_host().run_function(() => io.list_names(".")).filter(name => name != "new")
}

test "whenever a signal comes, it ends the command, and leaves a whole store or nothing"
    with scenarios {
  set_time_limit(120s)
  command = each("create new --pages 3", "copy db new", "copy cut new --rescue")
  (signal, exit_code) = each((SignalKind.int, 130), (:term, 143), (:hup, 129))
  with_store(() => {
    scenarios.write_file("cut", store_bytes()[..9000])
    expect run_command(command).exit_code == 0
    (whole, names) = (scenarios.read_file_bytes("new"), names_but_new())

    // Each try lets it get further, until it finishes first.
    var delay = 0s
    loop {
      scenarios.remove_file("new")
      process = start_command(command)
      if process.wait_for_exit(delay) is not none { break }
      process.signal(signal)
      expect process.wait_for_exit(100ms) == exit_code and process.stderr() == ""
      expect has_no_copy() or scenarios.read_file_bytes("new") == whole
      expect names_but_new() == names
      delay += 500us
    }

    expect delay > 0s
  })
}
