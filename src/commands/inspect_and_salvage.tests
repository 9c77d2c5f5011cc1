// The `inspect` and `salvage` commands.
import server/scenarios { CommandResult, run_command }
import /src/main {
  damaged, failed, flip_byte, printed, store_bytes, stored_pages, succeed, with_machine, with_store,
  wrong_size,
}
import ./older_stores { store_with_a_torn_write }

test "inspect tells a superseded ring from an unfinished one" with scenarios {
  with_store(() => {
    expect run_command("inspect db").stdout.count("committed, ring closed") == 2
    succeed("put db -t 1=x")
    succeed("put db -t 1=y -t 2=y")
    flip_byte(9216)
    expect run_command("inspect db") == printed("""
      pages: 3, page size: 600, slots: 2
      page 0 slot 1 at byte 5120: version 1 -> page 1 version 1, committed, ring superseded
      page 1 slot 0 at byte 6144: version 2 -> page 1 version 2, committed
      page 1 slot 1 at byte 7168: version 3 -> page 2 version 1, unfinished
      page 2 slot 1 at byte 9216: torn

      """)
    expect stored_pages() == ["ann", "x", ""]
    expect run_command("salvage db 1 3")
      == failed(1, "the store isn't damaged, so read it with get")
  })
}

test "a damaged store can only be inspected and salvaged" with scenarios {
  with_store(() => {
    succeed("put db -t 2=x")
    flip_byte(5120)
    for command in ["get db 1", "put db -t 1=x", "run db"] {
      expect run_command(command) == damaged
    }

    listing = run_command("inspect db")
    expect listing.exit_code == 3 and listing.stdout.contains("page 0 slot 1 at byte 5120: torn")
    expect run_command("salvage db 1 1") == printed("bo")
    expect run_command("salvage db 0 1") == failed(1, "the store doesn't have version 1 of page 0")
    expect run_command("salvage db 3 1") == failed(1, "there's no page 3: the pages are 0 to 2")
  })
}

test "a store that's cut short can be inspected and salvaged" with scenarios {
  with_store(() => {
    scenarios.write_file("db", store_bytes()[..10_239])
    expect run_command("salvage db 1 1") == printed("bo")
    expect run_command("inspect db").stdout.contains("page 1 slot 1 at byte 7168: version 1")
  })
}

test "once a store is cut short, even its unfinished version can be salvaged" with scenarios {
  with_machine(() => {
    scenarios.write_file("cut", store_with_a_torn_write()[..5700])
    stdout = """
      pages: 3, page size: 43, slots: 2
      page 0 slot 1 at byte 4608: version 1 -> page 1 version 1, committed, ring superseded
      page 1 slot 0 at byte 5120: version 2 -> page 2 version 1, unfinished

      """
    expect run_command("inspect cut") == CommandResult { ..wrong_size, stdout }
    expect run_command("salvage cut 1 2") == printed("cy:10")
  })
}

test "whatever size a store has become, just its whole versions are listed and salvaged"
    with scenarios {
  // These end at each slot's edge, and a byte to either side, and go on past the store's end.
  size = 4096 + 1024 * each(0..=8) + each(-1, 0, 1)
  if size < 4096 or size == 10_240 { return }
  with_store(() => {
    succeed("put db -t 1=cy -t 2=di")
    var bytes = store_bytes()
    bytes.grow_to(size, 0)
    scenarios.write_file("db", bytes[..size])

    for command in ["get db 0", "put db -t 0=x", "run db"] {
      expect run_command(command) == wrong_size
    }

    listing = run_command("inspect db")
    expect listing.exit_code == 3 and listing.stderr == wrong_size.stderr
    for (page, version, at, text) in [
      (0, 1, 5120, "ann"),
      (1, 2, 6144, "cy"),
      (1, 1, 7168, "bo"),
      (2, 1, 9216, "di"),
    ] {
      is_whole = at + 1024 <= size
      expect listing.stdout.contains("at byte {at}: version {version}") == is_whole
      expect run_command("salvage db {page} {version}")
        == if is_whole { printed(text) } else { wrong_size }
    }
  })
}
