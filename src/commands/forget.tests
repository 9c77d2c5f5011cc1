// The `forget` command.
import server/scenarios { check_concurrent, run_command }
import /src/main {
  copied_pages, every_page, failed, fill_bytes, printed, store_bytes, succeed, with_machine,
  with_store,
}
import ./older_stores { store_with_a_lost_write }

test "forget erases a page's earlier versions, and its later ones are kept as usual"
    with scenarios {
  with_machine(() => {
    succeed("create db --pages 3 --page-size 8")
    puts = ["0 hunter2", "0 oops", "0 ok", "1 a", "1 b"].map(put => "put {put}\ncommit\n")
    expect run_command("run db", input: puts.join("")) == printed("committed\n".repeat(5))

    succeed("forget db 0")
    expect not store_bytes().contains("hunter2") and not store_bytes().contains("oops")
    expect run_command("get db 0 --version 1")
      == failed(1, "the store doesn't have version 1 of page 0")
    expect run_command("get db 0 --version 0") == printed("")
    succeed("forget db 2")
    expect run_command("forget db 3") == failed(1, "there's no page 3: the pages are 0 to 2")

    expect run_command("run db", input: "get 0\nget 1\nget 2\nput 0 new\ncommit\n")
      == printed("ok\nb\n\ncommitted\n")
    expect run_command("inspect db") == printed("""
      pages: 3, page size: 8, slots: 3
      page 0 slot 0 at byte 4096: version 3 -> page 0 version 3, committed
      page 0 slot 1 at byte 4608: version 4 -> page 0 version 4, committed, ring closed
      page 1 slot 1 at byte 6144: version 1 -> page 1 version 1, committed
      page 1 slot 2 at byte 6656: version 2 -> page 1 version 2, committed, ring closed

      """)
  })
}

test "forget refuses a missing or damaged store as put does, and changes nothing" with scenarios {
  (name, page) = (each("db", "gone", "empty", "note", "short"), each(1, 3))
  with_store(() => {
    scenarios.write_file("empty", "")
    scenarios.write_file("short", store_bytes()[..10_239])
    fill_bytes(4096, 2048, 'x')
    before = scenarios.read_file_bytes("./{name}")
    answer = run_command("forget {name} {page}")
    expect scenarios.read_file_bytes("./{name}") == before
    expect answer.exit_code != 0 and answer == run_command("put {name} -t {page}=x")
  })
}

test "forget works on an older store, which keeps its format" with scenarios {
  with_machine(() => {
    scenarios.write_file("db", store_with_a_lost_write())
    for page in [0, 2, 4] { succeed("forget db {page}") }
    expect store_bytes()[..4096] == store_with_a_lost_write()[..4096]
    expect not store_bytes().contains("ann:333") and not store_bytes().contains("cy:58")
    expect run_command("inspect db") == printed("""
      pages: 5, page size: 57, slots: 2
      page 0 slot 0 at byte 4096: version 2 -> page 1 version 2, committed, ring closed
      page 1 slot 0 at byte 5120: version 2 -> page 0 version 2, committed, ring closed
      page 1 slot 1 at byte 5632: version 1 -> page 0 version 1, committed
      page 2 slot 1 at byte 6656: version 1 -> page 2 version 1, committed, ring closed
      page 3 slot 1 at byte 7680: version 1 -> page 3 version 1, committed, ring closed

      """)
  })
}

test "forget finds nothing to erase in a copy, until its page is written" with scenarios {
  with_store(() => {
    succeed("copy db new")
    before = scenarios.read_file_bytes("new")
    succeed("forget new 0")
    expect scenarios.read_file_bytes("new") == before

    succeed("put new -t 0=cy")
    succeed("forget new 0")
    expect copied_pages() == ["cy", "bo", ""]
    expect run_command("get new 0 --version 1").exit_code == 1
  })
}

test "forget and any other command act as if one ran after the other" with scenarios {
  set_time_limit(120s)
  other = each("put db -t 0=x -t 1=y", "get db 0 --version 1", "inspect db", "forget db 0")
  (first, second) = each(("forget db 0", other), (other, "forget db 0"))
  with_store(() => {
    succeed("put db -t 0=cy")
    check_concurrent(first, second, reads: every_page + ["inspect db"])
  })
}

test "whatever fails, forget changes no page, and has erased for good if it succeeds"
    with scenarios {
  with_store(() => {
    succeed("put db -t 0={"hunter2".repeat(85)} -t 2=di")
    succeed("put db -t 0=cy")
    var exit_code = 1
    simulate(() => { exit_code = run_command("forget db 0").exit_code })
    if exit_code != 0 and each(false, true) {
      succeed("forget db 0")
      exit_code = 0
    }

    scenarios.power_loss()
    expect exit_code != 0 or not store_bytes().contains("hunter2")
    expect every_page.map(get => run_command(get)) == [printed("cy"), printed("bo"), printed("di")]
    expect run_command("get db 0 --version 3") == printed("cy")
  })
}
