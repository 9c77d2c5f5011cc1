// The commands that make a store, when a signal stops them.
import io
import unix { SignalKind }
import server/scenarios { run_command, start_command }
import /src/main { has_no_copy, store_bytes, with_store }

fn names_but_new() -> List<Text> {
  scenarios.main_host().run_function(() => io.list_names(".")).filter(name => name != "new")
}

test "whenever a signal comes, it ends the command, and leaves a whole store or nothing"
    with scenarios {
  set_time_limit(120s)
  command = each("create new --pages 3", "copy db new", "copy cut new --rescue")
  (signal, exit_code) = each((SignalKind.int, 130), (:term, 143), (:hup, 129))
  with_store(() => {
    scenarios.write_file("cut", store_bytes()[..9000])
    expect run_command(command).exit_code == 0
    (whole, names) = (scenarios.read_file_bytes("new"), names_but_new())

    // Each try lets it get further, until it finishes first.
    var delay = 0s
    loop {
      scenarios.remove_file("new")
      process = start_command(command)
      if process.wait_for_exit(delay) is not none { break }
      process.signal(signal)
      expect process.wait_for_exit(100ms) == exit_code and process.stderr() == ""
      expect has_no_copy() or scenarios.read_file_bytes("new") == whole
      expect names_but_new() == names
      delay += 500us
    }

    expect delay > 0s
  })
}
