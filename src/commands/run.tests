// The `run` command. One run of it is called a session.
import server/scenarios { CommandResult, check_concurrent, run_command, start_command }
import /src/main {
  damaged, every_page, failed, fill_bytes, flip_byte, no_header, printed, stored_pages, succeed,
  with_machine, with_store,
}

test "a session reads its own writes, and keeps only those that it commits" with scenarios {
  lines = ["put 0 x", "get 0", "abort", "get 0", "", "put 2 a", "put 2 5%25%0A", "commit", "get 2"]
  with_store(() => {
    expect run_command("run db", input: lines.join("\n")) == printed("x\nann\ncommitted\n5%25%0A\n")
    expect stored_pages() == ["ann", "bo", "5%\n"]
  })
}

test "a session stops at a bad line, and drops that transaction" with scenarios {
  with_store(() => {
    expect run_command("run db", input: "put 0 x\nput 3 x\ncommit\n")
      == failed(1, "line 2: there's no page 3: the pages are 0 to 2")
    expect run_command("run db", input: "put 0 x\npot 1 x\ncommit\n").exit_code == 1
    expect run_command("run db", input: "put 0 x\n")
      == failed(1, "line 1: the input ended before the last writes were committed")
    expect run_command("get db 0") == printed("ann")
  })
}

test "a bad put is reported by its own line, even if it's replaced or aborted" with scenarios {
  with_machine(() => {
    succeed("create db --pages 2 --page-size 4")
    expect run_command("run db", input: "put 0 a\nabort\nput 1 b\nget 1\nget 0\ncommit\n")
      == printed("b\n\ncommitted\n")
    expect run_command("run db", input: "put 0 a\nput 9 b\nabort\nput 1 c\ncommit\n")
      == failed(1, "line 2: there's no page 9: the pages are 0 to 1")
    expect run_command("run db", input: "put 0 toolong\nput 0 ok\nnonsense\ncommit\n")
      == failed(1, "line 1: page 0 can't hold more than 4 bytes")
    expect run_command("inspect db") == printed("""
      pages: 2, page size: 4, slots: 3
      page 1 slot 1 at byte 6144: version 1 -> page 1 version 1, committed, ring closed

      """)
    expect run_command("run note", input: "put 0 a\nabort\n") == no_header
  })
}

test "a line that makes no sense is refused without waiting for more input" with scenarios {
  with_store(() => {
    process = start_command("run db")
    process.type_text("put 0 x\nget it\n")
    expect process.wait_for_exit(1s) == 1
  })
}

test "a session answers as its input arrives, and reports a failed commit as in doubt"
    with scenarios {
  with_store(() => {
    process = start_command("run db")
    process.type_text("put 0 x\ncommit\n")
    expect scenarios.becomes_true(1s, () => process.stdout() == "committed\n")

    scenarios.main_host().edit_disk((edit disk) => disk.failing_syncs = 1)
    process.type_text("put 0 y\ncommit\n")
    expect process.wait_for_exit(1s) == 4 and process.stdout() == "committed\n"
  })
}

test "a commit that couldn't be reported doesn't look like a refusal" with scenarios {
  with_store(() => {
    process = start_command("run db", piped_input: "put 0 x\ncommit\n".bytes)
    process.close_output()
    expect process.wait_for_exit(1s) == 4
    expect run_command("get db 0") == printed("x")
  })
}

// Page 3 doesn't exist, and a long text is a byte too long for a page.
type AnyPage = Int where 0 <= it <= 3
type Line = put(AnyPage, is_long: Bool) | get(AnyPage) | commit | abort | empty | nonsense
type Lines = List<Line> where it.size <= 10

fn Line.spelled(self, number: Int) -> Text {
  match self {
    :put(page, is_long) => "put {page} {"{number}".pad_end(if is_long { 601 } else { 600 }, '.')}"
    :get(page) => "get {page}"
    :commit => "commit"
    :abort => "abort"
    :empty => ""
    :nonsense => "get it"
  }
}

fn input_of(lines: [Line]) -> Text {
  List.filled_by(lines.size, i => "{lines[i].spelled(i + 1)}\n").join("")
}

// A plain model of `run` on the store above, which answers each line as soon as it's read.
fn model_run(lines: [Line], edit pages: List<Text>) -> CommandResult {
  var pending = Map<Int, Text>(), stdout = ""
  for i, line in lines {
    refusal: Text? = match line {
      :put(3, _) | :get(3) => "there's no page 3: the pages are 0 to 2"
      :put(page, true) => "page {page} can't hold more than 600 bytes"
      :nonsense => "expected put PAGE TEXT (with % written as %25), get PAGE, commit or abort"
      else => none
    }

    if refusal is some(reason) {
      return CommandResult { ..failed(1, "line {i + 1}: {reason}"), stdout }
    }

    match line {
      :put(page, _) => pending[page] = "{i + 1}".pad_end(600, '.')
      :get(page) => stdout.add("{pending.get(page) else pages[page]}\n")
      :commit => {
        for page, text in pending { pages[page] = text }
        stdout.add("committed\n")
        pending.clear()
      }
      :abort => pending.clear()
      :empty | :nonsense => {}
    }
  }

  if pending.is_empty() { return printed(stdout) }
  reason = "the input ended before the last writes were committed"
  CommandResult { ..failed(1, "line {lines.size}: {reason}"), stdout }
}

test "a session answers as a plain model does, and settles the store whatever its input" (
  lines: Lines,
) with scenarios {
  with_store(() => {
    flip_byte(9216)
    var pages: List<Text> = ["ann", "bo", ""]
    expect run_command("run db", input: input_of(lines)) == model_run(lines, edit pages)
    expect stored_pages() == pages
    expect not run_command("inspect db").stdout.contains("torn")
  })
}

test "a missing or damaged store is reported ahead of anything in a session's input" (lines: Lines)
    with scenarios {
  with_store(() => {
    fill_bytes(4096, 2048, 'x')
    expect run_command("run db", input: input_of(lines)) == damaged
    expect run_command("run gone", input: input_of(lines))
      == failed(1, "\"gone\": no such file or folder")
  })
}

test "a session that has had no input yet doesn't lock out the command that feeds it"
    with scenarios {
  with_store(() => {
    process = start_command("run db")
    expect process.wait_for_exit(1s) is none
    expect start_command("get db 0").wait_for_exit(1s) == 0
    process.close_input()
    expect process.wait_for_exit(1s) == 0
  })
}

test "the script that feeds a session can read the store between its puts" with scenarios {
  with_store(() => {
    process = start_command("run db")
    process.type_text("put 0 new\n")
    expect process.wait_for_exit(1s) is none

    feeder = start_command("get db 0")
    expect feeder.wait_for_exit(1s) == 0
    process.type_text("put 1 {feeder.stdout()}\ncommit\n")
    process.close_input()
    expect process.wait_for_exit(1s) == 0 and process.stdout() == "committed\n"
    expect stored_pages() == ["new", "ann", ""]
  })
}

test "a session keeps others waiting from its first get or commit to its end, and never before" (
  lines: Lines,
) with scenarios {
  with_store(() => {
    process = start_command("run db")
    var has_asked = false
    for i, line in lines {
      // Half a line counts for nothing.
      for piece in [line.spelled(i + 1), "\n"] {
        process.type_text(piece)
        if piece == "\n" and line is :get(_) | :commit { has_asked = true }
        is_running = process.wait_for_exit(1s) is none
        other = start_command(if i % 2 == 0 { "get db 0" } else { "put db -t 2=other" })
        expect other.wait_for_exit(1s) == if has_asked and is_running { none } else { 0 }
        if not is_running { return }
      }
    }
  })
}

test "a session whose puts come before its turn still acts as one step" with scenarios {
  other = each("run db", "put db -t 0=c -t 1=c", "get db 0")
  with_store(
    () => check_concurrent(
      "run db",
      other,
      reads: every_page,
      first_input: "put 0 a\nget 1\ncommit\n",
      second_input: "put 1 b\nget 0\ncommit\n",
    )
  )
}

test "no other command gets between a session's read and its commit" with scenarios {
  with_store(
    () => check_concurrent(
      "run db",
      "run db",
      reads: every_page,
      first_input: "get 0\nput 1 a\ncommit\n",
      second_input: "get 1\nput 0 b\ncommit\n",
    )
  )
}
