// Runs the engine through long histories of kills, power cuts, failed writes and failed flushes,
// any of which may also hit the recovery from the one before.
import io
import random
import sockets { FakeSignals }
import system { FakeDisk }
import ./copying
import ./layout { Format, Layout, PageSize }
import ./recovery { Damaged }
import ./slot_file
import ./store { InDoubt, Reader, Transaction, writing }

with Fs, Disk, FileInfo, FileControl = FakeDisk.new(), Signals = FakeSignals.new()

const page_count = 4

type Pages = List<List<u8>>

// What the pages hold for certain, and what they'd hold after a commit that was interrupted.
// `previous` is what they held before they last changed.
data Model { certain: Pages, previous: Pages, in_doubt: Pages? = none }

fn Model.settle_on(edit self, pages: Pages) {
  if pages != @certain { @previous = replace(edit @certain, pages) }
  @in_doubt = none
}

fn Reader.pages(self) -> Pages { List.filled_by(page_count, page => @read(page)) }

// Once an interrupted commit has been seen to be missing, it mustn't appear. Once it has been seen,
// it has to stay, if `is_final`.
fn Model.observe(edit self, reader: Reader, is_final: Bool) {
  seen = reader.pages()
  expect seen == @certain or @in_doubt == seen
  if is_final or seen == @certain { @settle_on(seen) }
}

// Contents come from a few patterns, so that one torn write often has the bytes that another lacks.
fn random_transaction(edit rng: random.Rng, page_size: Size) -> Transaction {
  var transaction = Map<Size, List<u8>>()
  for _ in 0..=rng.below(4) {
    byte = [u8(0), 0xff, 'a', 'b'][rng.below(4)]
    page = rng.below(page_count)
    transaction[page] = List.filled([1, min(600, page_size), page_size][rng.below(3)], byte)
  }

  transaction
}

fn run_writer(edit model: Model, edit rng: random.Rng) {
  var writer = store.open_to_write("db") catch io.Error(_) { return }
  model.observe(writer.reader, is_final: true) catch io.Error(_) { return }
  for _ in 0..rng.below(4) {
    transaction = random_transaction(edit rng, writer.reader.layout().page_size)
    var next = model.certain
    for page, contents in transaction { next[page] = contents }
    model.in_doubt = next
    writer.commit(transaction) catch InDoubt(_) { return }
    model.settle_on(next)

    // A writer can go on committing after a forget that failed.
    if rng.below(4) == 0 {
      writer.forget(rng.below(page_count)) catch io.Error(_) {}
    }
  }
}

// Makes a store of each format, and checks what it shows as that many writers meet a failing disk.
fn run_history(edit rng: random.Rng, page_size: PageSize, writers: Size) -> Model {
  format = each(Format.all)
  slot_file.create("db", Layout { page_count, page_size, slot_count: 2 + rng.below(2), format })
  empty = List.filled(page_count, List<u8>())
  var model = Model { certain: empty, previous: empty }
  run_writers(edit model, edit rng, writers)
  model
}

fn run_writers(edit model: Model, edit rng: random.Rng, writers: Size) {
  for _ in 0..writers {
    fault = rng.below(3)
    if fault == 1 { Disk.failing_changes = [rng.below(12)] }
    if fault == 2 { Disk.power_loss_after = rng.below(12) }
    run_writer(edit model, edit rng)

    // A writer stops at its first failure, so a failed write leaves what a kill would.
    Disk.failing_changes = []
    if fault == 2 { Disk.restart(rng.below(1000)) }
    Disk.power_loss_after = -1
    if rng.below(4) == 0 { Disk.drop_cache() }

    // Only a writer can make good what a failed flush lost.
    if rng.below(2) == 0 {
      model.observe(store.open_to_read("db"), is_final: not Disk.has_lost_writes())
    }
  }
}

test "no history of failures loses a commit or shows part of one" (seed: u64) {
  set_time_limit(120s)
  var rng = random.new(seed)
  _ = run_history(edit rng, page_size: 4000, writers: 60)
}

// A failed flush loses whole blocks of 4,096 bytes, which these slots share and straddle.
test "nor does one on slots that aren't whole blocks" (seed: u64) {
  set_time_limit(120s)
  var rng = random.new(seed)
  page_size = [400, 1400, 5000][rng.below(3)]
  _ = run_history(edit rng, page_size, writers: 30)
}

test "after any failures, a damaged sector is reported or undoes just the latest commit" (
  seed: u64,
) {
  set_time_limit(120s)
  var rng = random.new(seed)
  writers = rng.below(12)
  var model = run_history(edit rng, page_size: 900, writers)
  model.observe(store.open_to_write("db").reader, is_final: true)

  sound = copy Fs.files["db"]
  for at in layout.header_size..sound.size by 512 {
    for noise in [u8(0), 0xff, 'x'] {
      var damaged = copy sound
      damaged[at..at + 512].fill(noise)
      Fs.files["damaged"] = damaged
      reader = store.open_to_read("damaged") catch Damaged(_) { continue }
      expect [model.certain, model.previous].has(reader.pages())
    }
  }
}

test "a copy made after any failures reads as its source does, and survives more of them" (
  seed: u64,
) {
  set_time_limit(120s)
  var rng = random.new(seed)
  var model = run_history(edit rng, page_size: 900, writers: 8)
  for _ in 0..3 {
    copying.copy_store("db", "backup", copying.Options { slots: 2 + rng.below(3) })
    expect store.open_to_read("backup").pages() == store.open_to_read("db").pages()
    Disk.restart(rng.below(1000))
    io.rename("backup", "db")
    model.observe(store.open_to_read("db"), is_final: true)
    run_writers(edit model, edit rng, writers: 4)
  }
}

// The bytes of a page's slots that are neither zeros nor part of a label.
fn traces_of(shape: Layout, page: Size) -> List<u8> {
  var traces = List<u8>()
  for slot in 0..shape.slot_count {
    at = shape.offset(page, slot)
    traces.extend(Fs.files["db"][at + layout.label_size..at + shape.slot_size()])
  }

  traces.filter(byte => byte != 0)
}

test "after any failures, forget leaves no trace for a power cut to bring back" (seed: u64) {
  set_time_limit(120s)
  var rng = random.new(seed)
  page_size = [400, 1400, 5000][rng.below(3)]
  var model = run_history(edit rng, page_size, writers: 4)
  for page in 0..page_count {
    run_writers(edit model, edit rng, writers: 3)
    writer = store.open_to_write("db")
    model.observe(writer.reader, is_final: true)
    writer.forget(page)

    Disk.restart(rng.below(2) * rng.below(1000))
    reader = store.open_to_read("db")
    expect reader.versions == writer.reader.versions and reader.pages() == model.certain
    expect traces_of(reader.layout(), page) == model.certain[page].filter(byte => byte != 0)
  }
}

test "a ring that a failed flush left only in memory is saved before anything builds on it" {
  slot_file.create("db", Layout { page_count, page_size: 4000, slot_count: 2 })
  var first = store.open_to_write("db")
  Disk.failing_syncs = 1
  expect first.commit(writing([0, 1], "a")) fails InDoubt { .. }
  Disk.kill_process()

  var second = store.open_to_write("db")
  second.commit(writing([1], "b"))
  Disk.restart(0)
  reader = store.open_to_read("db")
  expect reader.read(0) == "a".bytes and reader.read(1) == "b".bytes
}

test "a power cut that garbles a commit's writes loses only that commit" {
  slot_file.create("db", Layout { page_count, page_size: 4000, slot_count: 2 })
  var writer = store.open_to_write("db")
  for text in ["a", "b"] { writer.commit(writing([0, 1], text)) }
  Disk.garbles_torn_writes = true
  Disk.power_loss_after = each(0..3)
  expect writer.commit(writing([0, 1], "c")) fails InDoubt { .. }

  Disk.restart(each(0..20))
  reader = store.open_to_read("db")
  expect concat([reader.read(0), reader.read(1)]).utf8_lossy() is "bb" | "cc"
}

// Each of page 0's four slots gets a version that fills it, and the last is all 'e'.
fn fill_first_page(format: Format) -> Layout {
  shape = Layout { page_count, page_size: 4000, slot_count: 4, format }
  slot_file.create("db", shape)
  var writer = store.open_to_write("db")
  for byte in "abcde".bytes { writer.commit(Map.of_pairs([(0, List.filled(4000, byte))])) }
  shape
}

fn forget_first_page() { store.open_to_write("db").forget(0) }

test "wherever a forget fails, running it again erases everything from the disk" {
  shape = fill_first_page(each(Format.all))
  Disk.failing_changes = [each(0..10)]
  expect forget_first_page() fails io.Error { .. }

  forget_first_page()
  Disk.restart(0)
  expect traces_of(shape, 0) == List.filled(4000, u8('e'))
}

test "a forget that's stopped anywhere tears no slot, so a torn commit after it isn't damage" {
  set_time_limit(120s)
  _ = fill_first_page(:marked)
  (stop, is_power_cut, seed) = (each(0..10), each(false, true), each(0..12))
  if is_power_cut { Disk.power_loss_after = stop } else { Disk.failing_changes = [stop] }
  expect forget_first_page() fails io.Error { .. }
  if is_power_cut { Disk.restart(seed) }
  expect not slot_file.open_to_read("db").scan()[0].has(:torn)
  expect store.open_to_read("db").read(0) == List.filled(4000, u8('e'))

  var writer = store.open_to_write("db")
  Disk.power_loss_after = 1
  expect writer.commit(Map.of_pairs([(0, List.filled(4000, u8('f')))])) fails InDoubt { .. }
  Disk.restart(seed + stop)
  contents = store.open_to_read("db").read(0)
  expect "ef".bytes.any(byte => contents == List.filled(4000, byte))
}

test "forget saves a version that a failed flush left only in memory, before it erases the rest" {
  shape = fill_first_page(:marked)
  var first = store.open_to_write("db")
  Disk.failing_syncs = 1
  expect first.commit(writing([0, 1], "f")) fails InDoubt { .. }
  Disk.kill_process()

  forget_first_page()
  Disk.restart(0)
  expect store.open_to_read("db").read(1) == "f".bytes and traces_of(shape, 0) == "f".bytes
}
