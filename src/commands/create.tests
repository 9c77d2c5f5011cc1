// The `create` command.
import server/scenarios { check_concurrent, run_command }
import /src/main { printed, stored_pages, succeed, with_machine, with_store }

test "create refuses a name that has a store, or a shape that no store can have" with scenarios {
  with_store(() => {
    expect run_command("create db --pages 9").exit_code == 1
    for wrong in ["create new --pages 0", "create new --pages 1 --slots 1"] {
      expect run_command(wrong).exit_code == 2
    }

    expect stored_pages() == ["ann", "bo", ""]
  })
}

test "whatever fails while a store is made, it can be made and then keeps a commit" with scenarios {
  with_machine(() => {
    simulate(() => { _ = run_command("create db --pages 2") })
    _ = run_command("create db --pages 2")  // This is refused if the first got far enough.
    succeed("put db -t 0=x -t 1=y")
    scenarios.power_loss()
    expect run_command("get db 1") == printed("y")
  })
}

test "of two runs that make the same store, one is refused" with scenarios {
  with_store(() => check_concurrent("create new --pages 1", "create new --pages 2"))
}

test "a put that meets a create doesn't report damage" with scenarios {
  with_store(() => check_concurrent("create new --pages 1", "put new -t 0=x", reads: ["get new 0"]))
}
