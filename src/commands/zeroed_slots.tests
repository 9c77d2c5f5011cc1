// What the commands make of slots that a failing disk has filled with zeros.
import server/scenarios { CommandResult, run_command }
import /src/main {
  damaged, every_page, fill_bytes, flip_byte, printed, store_bytes, succeed, with_machine,
}

test "a store whose slots are all zeroed isn't taken for a new one" with scenarios {
  with_machine(() => {
    succeed("create db --pages 8")
    for n in 1..=5 { succeed("put db -t 0=a{n} -t {n}=b{n}") }
    fill_bytes(4096, store_bytes().size - 4096, 0)
    expect run_command("get db 0") == damaged
  })
}

test "zeroing the pages that the latest commits wrote is damage, and the rest can be salvaged"
    with scenarios {
  with_machine(() => {
    succeed("create db --pages 8 --page-size 400")
    succeed("put db -t 7=other")
    for n in 1..=7 { succeed("put db -t 0=a{n} -t 1=b{n}") }
    fill_bytes(4096, 4096, 0)
    expect run_command("get db 0") == damaged
    expect run_command("salvage db 7 1") == printed("other")
  })
}

fn with_two_slots(puts: Size, scene: fn()) {
  with_machine(() => {
    succeed("create db --pages 2 --slots 2 --page-size 400")
    succeed("put db -t 1=other")
    for n in 1..=puts { succeed("put db -t 0=a{n}") }
    scene()
  })
}

test "a page with one slot torn and the other zeroed isn't taken for unwritten" with scenarios {
  with_two_slots(puts: 5, () => {
    flip_byte(4668)
    fill_bytes(4096, 512, 0)
    expect run_command("get db 0") == damaged
  })
}

test "nor is it if a writer opened the store in between" with scenarios {
  with_two_slots(puts: 4, () => {
    fill_bytes(4096, 512, 0)
    succeed("run db")
    flip_byte(4668)
    expect run_command("get db 0") == damaged
  })
}

type SmallPage = Int where 0 <= it < 3
type SlotIndex = Int where 0 <= it < 9

// In a crash, one of a put's pages doesn't get its write. A `run` with no input just wipes.
type Incident =
  | put(SmallPage, SmallPage, lost: SmallPage?)
  | wipe
  | damage(first: SlotIndex, last: SlotIndex)

type Incidents = List<Incident> where it.size <= 12

// Returns what every command says after each incident, where damage fills slots with `byte`.
fn answers_during(incidents: [Incident], slot_count: Size, byte: u8) -> List<CommandResult> {
  scenarios.write_file("db", "")
  succeed("create db --pages 3 --page-size 400 --slots {slot_count}")
  var answers = List<CommandResult>()
  for n, incident in incidents {
    match incident {
      :put(first, second, lost) => {
        before = store_bytes()
        writes = Set.of([first, second]).map(page => "-t {page}=v{n}")
        answers.push(run_command("put db {writes.join(" ")}"))
        if lost is some(page) {
          var bytes = store_bytes()
          (start, end) = (4096 + 512 * slot_count * page, 4096 + 512 * slot_count * (page + 1))
          bytes[start..end].copy_from(before[start..end])
          scenarios.write_file("db", bytes)
        }
      }
      :wipe => answers.push(run_command("run db"))
      :damage(first, last) => for slot in min(first, last)..=max(first, last) {
        fill_bytes(4096 + 512 * (slot % (3 * slot_count)), 512, byte)
      }
    }

    for command in every_page + ["inspect db", "salvage db 2 1"] {
      answers.push(run_command(command))
    }
  }

  answers
}

test "after any commits, crashes and wipes, every command takes zeroed slots for noise" (
  incidents: Incidents,
  has_spare: Bool,
) with scenarios {
  set_time_limit(120s)
  slot_count = if has_spare { 3 } else { 2 }
  with_machine(() => {
    expect answers_during(incidents, slot_count, 0) == answers_during(incidents, slot_count, 'x')
  })
}
