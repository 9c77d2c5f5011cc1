// Runs many transactions on one opening of a store, from lines of standard input:
//
//   put PAGE TEXT  adds a write to the transaction
//   get PAGE       prints the page on one line, as the transaction would leave it
//   commit         prints "committed" once the transaction is durable
//   abort          forgets the transaction's writes
//
// In a page's text, %XX stands for the byte with that hexadecimal value.
import io
import tasks
import ./store { Refusal, Transaction, Writer }

const unescaped = ascii_set_where(c => c is ' '..='~' and c != '%')

type Request = put(Size, List<u8>) | get(Size) | commit | abort

// The session stops at its first bad line, so that no commit goes ahead without one of its writes.
pub data BadLine { number: Int, reason: Text }

// A transaction committed, but the line that says so was lost.
pub data Unacknowledged { cause: io.Error }

fn parse(line: [u8]) -> Request? {
  (word, rest) = line.cut(' ')
  match (try word.utf8(), rest) {
    ("put", some(operands)) => {
      (page, text) = operands.cut(' ')
      :put(try parse_page(page), try (text else []).percent_decode())
    }
    ("get", some(page)) => :get(try parse_page(page))
    ("commit", none) => :commit
    ("abort", none) => :abort
    else => none
  }
}

fn parse_page(digits: [u8]) -> Size? { Size.of(try digits.to_u64()) }

// `number` is that of the last line read.
type Input { reader: io.Reader, number: Int = 0 }

// Returns none at the end of the input.
fn Input.next_request(edit self) -> Request? {
  while @reader.read_line() is some(line) {
    @number += 1
    if line.is_empty() { continue }
    return parse(line) else fail BadLine {
      number: @number,
      reason: "expected put PAGE TEXT (with % written as %25), get PAGE, commit or abort",
    }
  }

  none
}

// Reads until the input ends or fails, or this task is canceled.
fn Input.discard(edit self) {
  while (@reader.next() catch io.Error(_) { none }) is not none {}
}

data EarlyPut { number: Int, page: Size, size: Size }

// The puts that have to be checked once the store is open, even if they were replaced or aborted.
// A put can be the first bad one only if it has a higher page or more bytes than all before it.
type EarlyPuts { kept: List<EarlyPut> = [], top_page: Int = -1, top_size: Int = -1 }
  claim @top_page < 0 or @kept.any(put => put.page == @top_page)
  claim @top_size < 0 or @kept.any(put => put.size == @top_size)

// The first of these that a store of this shape refuses.
spec fn first_bad(puts: [EarlyPut], page_count: Size, page_size: Size) -> EarlyPut? {
  puts.first_where(put => put.page >= page_count or put.size > page_size)
}

fn EarlyPuts.add(edit self, put: EarlyPut) {
  claim every page_count: Size, page_size: Size {
    first_bad(@kept, page_count, page_size) == first_bad(old @kept + [put], page_count, page_size)
  }

  if put.page > @top_page or put.size > @top_size { @kept.push(put) }
  @top_page = max(@top_page, put.page)
  @top_size = max(@top_size, put.size)
}

// Runs the lines that need no store. Returns the first that does, or none if the input ends.
fn read_ahead(edit input: Input, edit pending: Transaction, edit early: EarlyPuts) -> Request? {
  while input.next_request() is some(request) {
    match take request {
      :put(page, contents) => {
        early.add(EarlyPut { number: input.number, page, size: contents.size })
        pending[page] = contents
      }
      :abort => pending.clear()
      :get(page) => return :get(page)
      :commit => return :commit
    }
  }

  none
}

fn open(path: Path, early: EarlyPuts) -> Writer {
  writer = store.open_to_write(path)
  for put in early.kept {
    writer.check_write(put.page, put.size) catch refusal {
      fail BadLine { number: put.number, reason: "{refusal}" }
    }
  }

  writer
}

fn answer(request: Request, edit writer: Writer, edit pending: Transaction) {
  // Nothing is committed until that's asked for, or reported until it's durable.
  claim before Writer.commit(_, transaction) { request is :commit and transaction == old pending }
  claim before io.write_stdout(_) {
    if request is :commit { Writer.commit returned _ }
  }

  match request {
    :put(page, contents) => {
      writer.check_write(page, contents.size)
      pending[page] = contents
    }
    :get(page) => {
      contents = pending.get(page) else writer.reader.read(page)
      io.write_stdout("{contents.percent_encode(unescaped)}\n")
    }
    :commit => {
      writer.commit(pending)
      pending.clear()
      io.write_stdout("committed\n") catch cause { fail Unacknowledged { cause } }
    }
    :abort => pending.clear()
  }
}

pub fn run(path: Path) {
  // Whoever feeds it may be using the store. So it takes the lock only for a `get` or a `commit`,
  // or once there's nothing more that it could run.
  claim before store.open_to_write(_) {
    parse returned some(:get(_) | :commit)
      or parse returned none
      or io.Reader.read_line returned none
      or io.Reader.read_line failed _
  }

  var input = Input { reader: io.stdin() }, pending: Transaction = Map(), early = EarlyPuts {}

  // Input that can't be read at all is reported ahead of the store.
  _ = input.reader.fill(1)

  var next = read_ahead(edit input, edit pending, edit early) catch failure {
    // A fault in the store or in an earlier put is reported first. The feeder may hold the store
    // until its output is read, so keep reading while waiting for it.
    _ = tasks.all(
      () => input.discard(),
      () => {
        _ = open(path, early)
        fail failure
      },
    )

    panic("the second task always fails, which stops the first")
  }

  var writer = open(path, early)
  while next is some(request) {
    answer(request, edit writer, edit pending) catch Refusal(refusal) {
      fail BadLine { number: input.number, reason: "{refusal}" }
    }

    next = input.next_request()
  }

  if not pending.is_empty() {
    fail BadLine {
      number: input.number,
      reason: "the input ended before the last writes were committed",
    }
  }
}

test parse {
  "put 3  a b%0A" => :put(3, [' ', 'a', ' ', 'b', '\n'])
  "put 3"         => :put(3, [])
  "put 3 100%"    => none
  "get 12"        => :get(12)
  "get -1"        => none
  "get 1 2"       => none
  "commit"        => :commit
  "commit now"    => none
}
