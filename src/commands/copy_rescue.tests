// The `copy` command with `--rescue`.
import server/scenarios { CommandResult, check_concurrent, run_command, start_command }
import /src/main {
  bytes_of, copied_pages, damaged, every_copied_page, failed, fill_bytes, flip_byte, has_no_copy,
  no_header, printed, store_bytes, succeed, with_machine, with_store, wrong_size,
}
import ./older_stores {
  Sector, five_pages, header, lone, older_file, store_with_a_lost_write, three_pages,
}

// Replaces the store with a copy of itself, and spoils the version of page 0 there.
fn spoil_backup() {
  succeed("copy db backup")
  scenarios.write_file("db", bytes_of("backup"))
  flip_byte(5176)
}

fn rescue_file(bytes: [u8]) -> CommandResult {
  scenarios.write_file("db", bytes)
  scenarios.remove_file("new")
  run_command("copy db new --rescue")
}

fn unwritten(pages: [Int]) -> Text { pages.map(page => "page {page}: kept version 0\n").join("") }

test "a rescue keeps what's known to have committed, and lists the rest" with scenarios {
  with_machine(() => {
    scenarios.write_file("db", store_with_a_lost_write())
    fill_bytes(5176, 1, 'c')
    before = store_bytes()
    expect run_command("copy db new") == damaged
    expect run_command("copy db new --rescue")
      == printed("page 1: kept version 1\npage 2: kept version 1\npage 3: kept version 1\n")
    expect run_command("run new", input: "get 0\nget 1\nget 2\nget 3\nget 4\n")
      == printed("ann:82\nbo:134\ncy:233\ndi:701\n\n")
    expect store_bytes() == before
  })
}

test "on a sound store a rescue is just a copy, even after a crash" with scenarios {
  with_store(() => {
    succeed("put db -t 1=unfinished -t 2=unfinished")
    flip_byte(9216)
    succeed("copy db plain")
    succeed("copy db new --rescue")
    expect scenarios.read_file_bytes("new") == scenarios.read_file_bytes("plain")
  })
}

test "rescuing a backup with one spoiled page loses only that page" with scenarios {
  with_store(() => {
    spoil_backup()
    expect run_command("copy db new --rescue") == printed("page 0: kept version 0\n")
    expect copied_pages() == ["", "bo", ""]
    succeed("put new -t 0=cy")
    expect copied_pages() == ["cy", "bo", ""]
  })
}

test "a store of the wrong size is rescued, and each page that's cut off is listed" with scenarios {
  size = 4096 + 1024 * each(0..=7) + each(0, 1, 1023)
  if size == 10_240 { return }
  with_store(() => {
    succeed("put db -t 1=cy")
    var bytes = store_bytes()
    bytes.grow_to(size, 0)
    scenarios.write_file("db", bytes[..size])
    expect run_command("copy db new") == wrong_size

    (list, pages): (List<(Int, Int)>, List<Text>) = match (size - 4096) / 1024 {
      0..=2 => ([(0, 0), (1, 0), (2, 0)], ["", "", ""])
      3 => ([(1, 2), (2, 0)], ["ann", "cy", ""])
      else => ([(2, 0)], ["ann", "cy", ""])
    }

    expect run_command("copy db new --rescue")
      == printed(list.map(((page, version)) => "page {page}: kept version {version}\n").join(""))
    expect copied_pages() == pages
  })
}

test "a rescue lists the pages that a block dropped from the middle has emptied" with scenarios {
  with_machine(() => {
    succeed("create db --pages 4")
    for write in ["0=a", "1=b", "2=c"] { succeed("put db -t {write}") }
    bytes = store_bytes()
    scenarios.write_file("db", concat([bytes[..8192], bytes[each(12_288, 16_384)..]]))
    expect run_command("copy db new --rescue") == printed(unwritten([0, 1, 2, 3]))
  })
}

test "in a file of the wrong size, each page with a slot after the last intact version is listed"
    with scenarios {
  ann = lone(4608, 0x4865_4b23_1949_2e35, 0, 1, "ann:96")
  bo = lone(6144, 0x3208_545c_365e_472d, 1, 2, "bo:203")
  cy = lone(6144, 0x2861_5933_6135_0412, 2, 3, "cy:233")
  di = lone(7680, 0x0f45_3035_1166_210b, 3, 2, "di:8")
  with_machine(() => {
    // One slot has been dropped, so `cy` is out of its place.
    expect rescue_file(older_file(8704, [five_pages, ann, cy])) == printed(unwritten([1, 2, 3, 4]))
    expect run_command("run new", input: "get 0\nget 1\nget 2\nget 3\nget 4\n")
      == printed("ann:96\n\n\n\n\n")

    // Three have been added, and `bo` isn't in its page's last slot.
    six_pages = header(0x3942_665a_2471_0e5e, 6, 108, 3)
    expect rescue_file(older_file(14_848, [six_pages, ann, bo, Sector { ..cy, at: 9216 }]))
      == printed("page 1: kept version 1\n{unwritten([2, 3, 4, 5])}")

    expect rescue_file(older_file(6656, [three_pages])) == printed(unwritten([0, 1, 2]))
    expect rescue_file(older_file(8704, [five_pages, ann, di])) == printed(unwritten([4]))

    two_pages = header(0x122c_3c38_315a_5a6e, 2, 39, 2)
    whole = older_file(6144, [two_pages, ann, Sector { ..bo, at: 5632 }])
    expect rescue_file(concat([whole, "junk"])) == printed("")
  })
}

test "a rescue lists every page if a version is missing, and no slot shows whose" with scenarios {
  with_machine(() => {
    succeed("create db --pages 3 --page-size 400")
    succeed("put db -t 0=old")
    before = store_bytes()
    for write in ["0=new", "1=x"] { succeed("put db -t {write}") }
    bytes = store_bytes()
    scenarios.write_file("db", concat([before[..5632], bytes[5632..]]))
    expect run_command("get db 0") == damaged

    list = printed("page 0: kept version 1\npage 1: kept version 1\npage 2: kept version 0\n")
    expect run_command("copy db new --rescue") == list
    expect copied_pages() == ["old", "x", ""]

    older = older_file(10_240, [
      header(0x6240_1964_3f2e_680e, 3, 88, 4),
      lone(4608, 0x6c34_0e60_3761_4959, 0, 1, "old:360"),
      lone(6656, 0x2f05_407b_1b44_422f, 1, 3, "x:145"),
    ])

    expect rescue_file(older) == list
    expect copied_pages() == ["old:360", "x:145", ""]
  })
}

test "a rescue that's refused lists nothing, and one that leaves a page out still lists it"
    with scenarios {
  with_store(() => {
    spoil_backup()
    flip_byte(9216)
    expect run_command("copy note new --rescue") == no_header
    expect run_command("copy db db --rescue") == failed(1, "\"db\": it already exists")
    expect run_command("copy db gone/new --rescue")
      == failed(1, "\"gone/new\": no such file or folder")
    expect run_command("copy db new --rescue --page-size 1")
      == failed(1, "page 1 has 2 bytes, which wouldn't fit")
    expect has_no_copy()
    expect run_command("copy db new --rescue --pages 2 --page-size 2")
      == printed("page 0: kept version 0\npage 2: kept version 0\n")
  })
}

test "a rescue whose list can't be printed makes no store" with scenarios {
  with_store(() => {
    spoil_backup()
    process = start_command("copy db new --rescue")
    process.close_output()
    expect process.wait_for_exit(1s) == 1 and has_no_copy()
  })
}

test "whatever fails, there's no rescued store without its list" with scenarios {
  with_store(() => {
    spoil_backup()
    var answer = CommandResult {}
    simulate(() => { answer = run_command("copy db new --rescue") })
    scenarios.power_loss()
    if answer.exit_code == 0 or not has_no_copy() {
      expect answer.stdout == "page 0: kept version 0\n" and copied_pages() == ["", "bo", ""]
    }
  })
}

test "of two rescues into the same store, one is refused and lists nothing" with scenarios {
  with_store(() => {
    spoil_backup()
    check_concurrent("copy db new --rescue", "copy db new --rescue", reads: every_copied_page)
  })
}
