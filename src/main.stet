// The ringstore command, which drives the engine in store.stet.
import cli
import io
import system
import ./layout { Layout, PageCount, PageSize, SlotCount }
import ./recovery { Damaged }
import ./session { BadLine, Unacknowledged }
import ./slot_file { BadFile }
import ./store { InDoubt, Refusal, Transaction }

// Keeps pages in a file, and commits changes to them with one flush and no journal.
type Command =
  | create(store: cli.File, Create)  // make an empty store
  | put(store: cli.File, Put)  // write pages, all or nothing
  | get(store: cli.File, page: Size, Get)  // print a page's bytes
  | run(store: cli.File)  // run lines of input: put PAGE TEXT, get PAGE, commit, abort

data Create {
  pages: PageCount,            // how many pages it has
  page_size: PageSize = 4000,  // the most bytes that a page holds
  slots: SlotCount = 3,        // how many versions a page keeps
}

data Put {
  texts: List<(Size, Text)>,      // give a page this text
  files: List<(Size, cli.File)>,  // give a page this file's bytes
} where texts.size + files.size > 0, "put needs a --text or a --file"

data Get {
  version: Size?,  // an earlier version, if it's still kept
}

Command is cli.Cli

Put is cli.Cli {
  texts as "-t --text PAGE=TEXT", files as "-f --file PAGE=FILE"
}

data RepeatedPage { page: Size }

fn add_write(edit transaction: Transaction, page: Size, take contents: List<u8>) {
  if transaction.has(page) { fail RepeatedPage { page } }
  transaction[page] = contents
}

fn put(path: Path, options: Put) {
  // The files are read before the store is locked, since one may be a pipe from `get`.
  var transaction: Transaction = Map()
  for (page, text) in options.texts {
    add_write(edit transaction, page, system.raw_name_bytes(text))
  }

  for (page, file) in options.files {
    add_write(edit transaction, page, io.read(file.path(), max_bytes: layout.max_page_size))
  }

  var writer = store.open_to_write(path)
  writer.commit(transaction)
}

fn get(path: Path, page: Size, version: Size?) {
  var contents = List<u8>()
  {
    // The lock ends with this block, so that a slow pipe doesn't hold up writers.
    reader = store.open_to_read(path)
    contents = reader.read_version(page, version else reader.version(page))
  }

  io.write_stdout(contents)
}

fn run(command: Command) {
  match command {
    :create(file, options) => slot_file.create(file.path(), Layout {
      page_count: options.pages,
      page_size: options.page_size,
      slot_count: options.slots,
    })
    :put(file, options) => put(file.path(), options)
    :get(file, page, options) => get(file.path(), page, options.version)
    :run(file) => session.run(file.path())
  }
}

table Exit | code: u8 {
  refused  | 1
  usage    | 2
  damaged  | 3
  in_doubt | 4
}

fn report(exit: Exit, message: Str) -> u8 {
  io.report(exit.code, "ringstore: {system.unquoted_line(message)}")
}

fn main() -> u8 {
  command = cli.read<Command>("ringstore") catch e { return cli.report(e) }
  run(command) catch failure {
    return match failure {
      io.Error(cause) => report(:refused, "{cause}")
      Refusal(refusal) => report(:refused, "{refusal}")
      BadLine(line) => report(:refused, "line {line.number}: {line.reason}")
      RepeatedPage(repeated) => report(:usage, "page {repeated.page} is given twice")
      BadFile(problem) => report(:damaged, problem.message)
      Damaged(_) => report(:damaged, "the store is damaged: a committed version is missing")
      Unacknowledged(lost) =>
        report(:in_doubt, "a commit happened, but wasn't reported: {lost.cause}")
      InDoubt(doubt) => report(:in_doubt, "the commit may or may not have happened: {doubt.cause}")
    }
  }

  0
}
