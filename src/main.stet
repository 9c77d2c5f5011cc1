// The ringstore command, which drives the engine in store.stet.
import cli
import io
import system
import unix { SignalKind }
import ./access { Exposed }
import ./copying { Misfit }
import ./inspect { NotDamaged }
import ./interrupts { Interrupted }
import ./layout { Layout, PageCount, PageSize, SlotCount }
import ./new_file { Draft }
import ./recovery { Damaged }
import ./session { BadLine, Unacknowledged }
import ./slot_file { BadFile }
import ./store { InDoubt, Refusal, Transaction, Writer }
import ./turns

// Only these change a file, and nothing gives up a lock early.
claim never uses files except [
  files.read,
  turns.wait,
  io.File.sync,
  new_file.draft,
  Draft.publish_after,
  store.open_to_write,
  Writer.commit,
  Writer.forget,
]

claim never uses io.File.unlock

// Keeps pages in a file, and commits changes to them with one flush and no journal.
type Command =
  | create(store: cli.File, Create)  // make an empty store
  | put(store: cli.File, Put)  // write pages, all or nothing
  | get(store: cli.File, page: Size, Get)  // print a page's bytes
  | run(store: cli.File)  // run lines of input: put PAGE TEXT, get PAGE, commit, abort
  | inspect(store: cli.File)  // list the slots, their links and recovery's verdicts
  | salvage(store: cli.File, page: Size, version: Size)  // print a version from a damaged store
  | copy(store: cli.File, new: cli.File, copying.Options)  // back up, grow or rescue a store
  | forget(store: cli.File, page: Size)  // erase all that a page has held but its current version

data Create {
  pages: PageCount,            // how many pages it has
  page_size: PageSize = 4000,  // the most bytes that a page holds
  slots: SlotCount = 3,        // how many versions a page keeps
}

data Put {
  texts: List<(Size, Text)>,      // give a page this text
  files: List<(Size, cli.File)>,  // give a page this file's bytes
} where texts.size + files.size > 0, "put needs a --text or a --file"

data Get {
  version: Size?,  // an earlier version, if it's still kept
}

Command is cli.Cli

Put is cli.Cli {
  texts as "-t --text PAGE=TEXT", files as "-f --file PAGE=FILE"
}

data RepeatedPage { page: Size }

fn Create.layout(self) -> Layout {
  claim result.format is :marked

  Layout { page_count: @pages, page_size: @page_size, slot_count: @slots }
}

fn add_write(edit transaction: Transaction, page: Size, take contents: List<u8>) {
  if transaction.has(page) { fail RepeatedPage { page } }
  transaction[page] = contents
}

fn put(path: Path, options: Put) {
  // It succeeds only by committing, and all of its writes go in one transaction.
  claim if succeeds { Writer.commit returned _ }
  claim Writer.commit.calls.size <= 1

  // The files are read before the store is locked, since one may be a pipe from `get`.
  var transaction: Transaction = Map()
  for (page, text) in options.texts {
    add_write(edit transaction, page, system.raw_name_bytes(text))
  }

  for (page, file) in options.files {
    add_write(edit transaction, page, io.read(file.path(), max_bytes: layout.max_page_size))
  }

  var writer = store.open_to_write(path)
  writer.commit(transaction)
}

// The lock ends when this returns, so that a slow pipe doesn't hold up writers.
fn get(path: Path, page: Size, version: Size?) -> List<u8> {
  reader = store.open_to_read(path)
  reader.read_version(page, version else reader.version(page))
}

fn run(command: Command) {
  match command {
    :create(file, options) => slot_file.create(file.path(), options.layout())
    :put(file, options) => put(file.path(), options)
    :get(file, page, options) => io.write_stdout(get(file.path(), page, options.version))
    :run(file) => session.run(file.path())
    :inspect(file) => inspect.print_slots(file.path())
    :salvage(file, page, version) => io.write_stdout(inspect.salvage(file.path(), page, version))
    :copy(file, new, options) => copying.copy_store(file.path(), new.path(), options)
    :forget(file, page) => store.open_to_write(file.path()).forget(page)
  }
}

table Exit | code: u8 {
  refused  | 1
  usage    | 2
  damaged  | 3
  in_doubt | 4
}

fn report(exit: Exit, message: Str) -> u8 {
  io.report(exit.code, "ringstore: {system.unquoted_line(message)}")
}

// A shell stops its script only if a command dies of the signal. That happens once main has
// returned, so main still needs a code, though the signal takes its place.
fn end_by(signal: SignalKind) -> u8 {
  Signals.exit_with_signal(signal)
  Exit.refused.code
}

fn main() -> u8 {
  command = cli.read<Command>("ringstore") catch e { return cli.report(e) }
  run(command) catch failure {
    return match failure {
      io.Error(cause) => report(:refused, "{cause}")
      Refusal(refusal) => report(:refused, "{refusal}")
      Misfit(misfit) => report(:refused, "{misfit}")
      Exposed(_) => report(:refused, "that disk can't keep the copy as private as the store")
      BadLine(line) => report(:refused, "line {line.number}: {line.reason}")
      NotDamaged(_) => report(:refused, "the store isn't damaged, so read it with get")
      RepeatedPage(repeated) => report(:usage, "page {repeated.page} is given twice")
      BadFile(problem) => report(:damaged, problem.message)
      Damaged(_) => report(:damaged, "the store is damaged: a committed version is missing")
      Unacknowledged(lost) =>
        report(:in_doubt, "a commit happened, but wasn't reported: {lost.cause}")
      InDoubt(doubt) => report(:in_doubt, "the commit may or may not have happened: {doubt.cause}")
      Interrupted(stop) => end_by(stop.signal)
    }
  }

  0
}
