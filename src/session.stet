// Runs many transactions on one opening of a store, from lines of standard input:
//
//   put PAGE TEXT  adds a write to the transaction
//   get PAGE       prints the page on one line, as the transaction would leave it
//   commit         prints "committed" once the transaction is durable
//   abort          forgets the transaction's writes
//
// In a page's text, %XX stands for the byte with that hexadecimal value.
import io
import ./store { Refusal, Transaction, Writer }

const unescaped = ascii_set_where(c => c is ' '..='~' and c != '%')

type Request = put(Size, List<u8>) | get(Size) | commit | abort

// The session stops at its first bad line, so that no commit goes ahead without one of its writes.
pub data BadLine { number: Int, reason: Text }

// A transaction committed, but the line that says so was lost.
pub data Unacknowledged { cause: io.Error }

fn parse(line: [u8]) -> Request? {
  (word, rest) = line.cut(' ')
  match (try word.utf8(), rest) {
    ("put", some(operands)) => {
      (page, text) = operands.cut(' ')
      :put(try parse_page(page), try (text else []).percent_decode())
    }
    ("get", some(page)) => :get(try parse_page(page))
    ("commit", none) => :commit
    ("abort", none) => :abort
    else => none
  }
}

fn parse_page(digits: [u8]) -> Size? { Size.of(try digits.to_u64()) }

fn answer(request: Request, edit writer: Writer, edit pending: Transaction) {
  // Nothing is committed until that's asked for, or reported until it's durable.
  claim before Writer.commit(_, transaction) { request is :commit and transaction == old pending }
  claim before io.write_stdout(_) {
    if request is :commit { Writer.commit returned _ }
  }

  match request {
    :put(page, contents) => {
      writer.check_write(page, contents)
      pending[page] = contents
    }
    :get(page) => {
      contents = pending.get(page) else writer.reader.read(page)
      io.write_stdout("{contents.percent_encode(unescaped)}\n")
    }
    :commit => {
      writer.commit(pending)
      pending.clear()
      io.write_stdout("committed\n") catch cause { fail Unacknowledged { cause } }
    }
    :abort => pending.clear()
  }
}

pub fn run(path: Path) {
  // Whoever feeds it may be using the store. So it takes the lock only for a `get` or a `commit`,
  // or once there's nothing more that it could run.
  claim before store.open_to_write(_) {
    parse returned some(:get(_) | :commit)
      or parse returned none
      or io.Reader.read_line returned none
      or io.Reader.read_line failed _
  }

  // The input may be piped from a `get` on this store, so wait for some before taking the lock.
  var input = io.stdin()
  _ = input.fill(1)

  var writer = store.open_to_write(path), pending: Transaction = Map(), number = 0
  while input.read_line() is some(line) {
    number += 1
    if line.is_empty() { continue }
    request = parse(line) else fail BadLine {
      number,
      reason: "expected put PAGE TEXT (with % written as %25), get PAGE, commit or abort",
    }

    answer(request, edit writer, edit pending) catch Refusal(refusal) {
      fail BadLine { number, reason: "{refusal}" }
    }
  }

  if not pending.is_empty() {
    fail BadLine { number, reason: "the input ended before the last writes were committed" }
  }
}

test parse {
  "put 3  a b%0A" => :put(3, [' ', 'a', ' ', 'b', '\n'])
  "put 3"         => :put(3, [])
  "put 3 100%"    => none
  "get 12"        => :get(12)
  "get -1"        => none
  "get 1 2"       => none
  "commit"        => :commit
  "commit now"    => none
}
