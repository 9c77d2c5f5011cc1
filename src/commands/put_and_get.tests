// The `put` and `get` commands.
import server/scenarios { check_all_or_nothing, check_concurrent, run_command }
import /src/main { every_page, failed, no_header, printed, stored_pages, succeed, with_store }

test "get prints what put wrote" with scenarios {
  with_store(() => {
    expect run_command("get db 2") == printed("")
    succeed("put db -t 1= -f 2=note")
    expect stored_pages() == ["ann", "", "from\na file"]
    expect run_command("get db 1 --version 1") == printed("bo")
  })
}

test "a put or a get that's refused says why, and changes no page" with scenarios {
  with_store(() => {
    expect run_command("put db -t 0=x -t 3=x")
      == failed(1, "there's no page 3: the pages are 0 to 2")
    expect run_command("put db -t 0=x -t 1={"x".repeat(601)}")
      == failed(1, "page 1 can't hold more than 600 bytes")
    expect run_command("put db -t 0=x -f 0=note") == failed(2, "page 0 is given twice")
    expect run_command("put db -t 0=x -f 1=gone") == failed(1, "\"gone\": no such file or folder")
    expect run_command("get db 0 --version 2")
      == failed(1, "the store doesn't have version 2 of page 0")
    expect run_command("put note -t 0=x") == no_header
    for wrong in ["put db", "get db -1"] { expect run_command(wrong).exit_code == 2 }
    expect stored_pages() == ["ann", "bo", ""]
  })
}

test "whatever fails, a put happens whole or not at all" with scenarios {
  with_store(() => check_all_or_nothing("put db -t 0=x -t 1=y -t 2=z", reads: every_page))
}

test "two commands at once act as if one ran after the other" with scenarios {
  first = each("put db -t 0=a -t 1=a", "get db 1")
  second = each("put db -t 1=b -t 0=b -t 2=b", "get db 0")
  with_store(() => check_concurrent(first, second, reads: every_page))
}
