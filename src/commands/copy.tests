// The `copy` command. The tests of `--rescue` are in copy_rescue.tests.
import file_details
import server/scenarios { check_concurrent, run_command, start_command }
import /src/main {
  bytes_of, copied_pages, damaged, every_copied_page, every_page, failed, fill_bytes, flip_byte,
  has_no_copy, printed, store_bytes, succeed, with_machine, with_store,
}
import ./older_stores { store_with_a_lost_write }

test "a copy has each page's committed version, and no earlier or unfinished one" with scenarios {
  with_store(() => {
    succeed("put db -t 0=cy")
    succeed("put db -t 1=unfinished -t 2=unfinished")
    flip_byte(9216)
    before = store_bytes()
    succeed("copy db new")
    expect store_bytes() == before
    expect copied_pages() == ["cy", "bo", ""]
    expect run_command("get new 0 --version 1")
      == failed(1, "the store doesn't have version 1 of page 0")
    expect run_command("inspect new") == printed("""
      pages: 3, page size: 600, slots: 2
      page 0 slot 0 at byte 4096: version 2 -> page 0 version 0, committed, ring superseded
      page 1 slot 1 at byte 7168: version 1 -> page 1 version 0, committed, ring superseded

      """)

    succeed("put new -t 0=di -t 2=ed")
    expect copied_pages() == ["di", "bo", "ed"]
    expect run_command("get new 0 --version 2") == printed("cy")
  })
}

test "a copy of a store with no commits is just what create makes" with scenarios {
  with_machine(() => {
    succeed("create db --pages 3")
    succeed("copy db new")
    expect scenarios.read_file_bytes("new") == store_bytes()
  })
}

test "an older store grows into one of the current format" with scenarios {
  with_machine(() => {
    scenarios.write_file("db", store_with_a_lost_write())
    succeed("copy db big --pages 7 --page-size 500 --slots 3")
    expect bytes_of("big").starts_with("RINGSTO2")

    reads = "get 0\nget 1\nget 2\nget 3\nget 4\nget 6\n"
    writes = "put 6 {"x".repeat(58)}\nput 3 di:0\ncommit\nget 2\nget 3\n"
    expect run_command("run big", input: reads + writes)
      == printed("ann:82\nbo:145\ncy:233\ndi:701\n\n\ncommitted\ncy:233\ndi:0\n")
    expect run_command("get big 0 --version 2") == printed("ann:82")
    expect run_command("copy db small --pages 2")
      == failed(1, "page 2 has been written, so it can't be left out")
    expect run_command("copy db ./db") == failed(1, "\"./db\": it already exists")
  })
}

test "a copy can shrink, but names the lowest written page that it has no room for" with scenarios {
  with_machine(() => {
    succeed("create db --pages 6")
    succeed("put db -t 0=an-earlier-and-longer-one")
    succeed("put db -t 0=ab -t 1=abcd -t 2=abcde -t 4=")
    left_out = "has been written, so it can't be left out"
    for (options, message) in [
      ("--pages 3", "page 4 {left_out}"),
      ("--pages 4", "page 4 {left_out}"),
      ("--page-size 4", "page 2 has 5 bytes, which wouldn't fit"),
      ("--pages 2 --page-size 3", "page 1 has 4 bytes, which wouldn't fit"),
      ("--pages 1 --page-size 3", "page 1 {left_out}"),
    ] {
      for name in ["new", "db"] {
        expect run_command("copy db {name} {options}") == failed(1, message)
      }
    }

    for wrong in ["--pages 0", "--page-size 0", "--page-size 16777217", "--slots 1", "--slots 33"] {
      expect run_command("copy db new {wrong}").exit_code == 2
    }

    expect run_command("copy db new --pages 4294967296").exit_code == 1
    expect has_no_copy()
    succeed("copy db new --pages 5 --page-size 5 --slots 32")
    expect run_command("inspect new").stdout.starts_with("pages: 5, page size: 5, slots: 32\n")
    expect copied_pages() == ["ab", "abcd", "abcde"]
  })
}

test "copy replaces only an empty file, and reports the source's faults first" with scenarios {
  with_store(() => {
    before = store_bytes()
    for name in ["db", "./db", "note"] {
      expect run_command("copy db {name}") == failed(1, "\"{name}\": it already exists")
    }

    expect store_bytes() == before and scenarios.read_file("note") == "from\na file"
    expect run_command("copy gone note") == failed(1, "\"gone\": no such file or folder")
    scenarios.write_file("empty", "")
    succeed("copy db empty")

    fill_bytes(4096, 2048, 'x')
    for name in ["new", "note", "db"] { expect run_command("copy db {name}") == damaged }
    expect has_no_copy()
  })
}

fn mode_of(path: Path) -> Int? {
  scenarios.main_host().run_function(() => file_details.metadata(path, follow: true))?.mode
}

test "the copy of a private store is private" with scenarios {
  with_store(() => {
    scenarios.main_host().run_function(() => file_details.chmod("db", 0o600))
    succeed(each("copy db new", "copy db new --pages 100", "copy db new --rescue"))
    expect mode_of("new") == 0o600
  })
}

test "a changed byte in a copy is reported, unless every page still reads right" with scenarios {
  at = 4096 + 1024 * each(0..6) + each(0, 50, 57, 1023)
  with_store(() => {
    succeed("copy db new")
    scenarios.write_file("db", bytes_of("new"))
    flip_byte(at)
    answers = every_page.map(get => run_command(get))
    if at / 1024 is 5 | 7 or answers[0] == damaged {
      expect answers.all(answer => answer == damaged)
    } else {
      expect answers == [printed("ann"), printed("bo"), printed("")]
    }
  })
}

test "whatever fails, a copy is made whole or not at all, and lasts if it succeeds" with scenarios {
  with_store(() => {
    var exit_code = 1
    simulate(() => { exit_code = run_command("copy db new").exit_code })
    scenarios.power_loss()
    if exit_code != 0 and has_no_copy() { succeed("copy db new") }
    expect copied_pages() == ["ann", "bo", ""]
  })
}

test "a copy and any other command act as if one ran after the other" with scenarios {
  set_time_limit(120s)
  other = each(
    "put db -t 0=x -t 1=y -t 2=z",
    "copy db new",
    "copy new db",
    "copy db new --rescue",
    "create new --pages 3",
    "put new -t 0=x",
    "get new 0",
  )

  (first, second) = each(("copy db new", other), (other, "copy db new"))
  with_store(() => check_concurrent(first, second, reads: every_page + every_copied_page))
}

test "copy doesn't wait for a store that it would refuse to replace" with scenarios {
  with_store(() => {
    succeed("copy db new")
    check_concurrent("copy db new", "copy new db", reads: every_page + every_copied_page)

    holder = start_command("run new")
    holder.type_text("get 0\n")
    expect holder.wait_for_exit(1s) is none
    expect start_command("copy db new").wait_for_exit(1s) == 1
  })
}
