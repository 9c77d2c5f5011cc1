import file_details
import sockets { FakeSignals }
import system { FakeDisk }
import ./copying
import ./layout { Format }

with Fs, Disk, FileInfo, FileControl = FakeDisk.new(), Signals = FakeSignals.new()

// Each slot is one block of eight sectors.
const shape = Layout { page_count: 3, page_size: 4000, slot_count: 2 }

fn new_store() -> Writer {
  slot_file.create("db", shape)
  open_to_write("db")
}

pub fn writing(pages: [Size], text: Str) -> Transaction {
  Map.of(pages, page => (page, copy text.bytes))
}

fn Reader.texts(self) -> List<Text> { List.filled_by(3, page => @read(page).utf8_lossy()) }

// Opens the store for one commit.
fn put(pages: [Size], text: Str) {
  var writer = open_to_write("db")
  writer.commit(writing(pages, text))
}

fn flip_byte(page: Size, slot: Size) { Fs.files["db"][shape.offset(page, slot) + 100] ^= 1 }

test "a commit can be read at once, and after a power cut" {
  var writer = new_store()
  writer.commit(writing([2, 0], "a"))
  writer.commit(writing([2], "b"))
  expect writer.reader.texts() == ["a", "", "b"]

  Disk.restart(0)
  expect open_to_read("db").texts() == ["a", "", "b"]
}

test "a commit costs one write for each page and one flush, and reads nothing" {
  var writer = new_store()
  for _ in 0..4 {
    (writes, changes) = (Disk.write_at.calls.size, Disk.changes_tried)
    reads = Disk.read_at.calls.size + Disk.read_at_yielding.calls.size
    writer.commit(writing([0, 1, 2], "a"))
    expect Disk.write_at.calls.size == writes + 3 and Disk.changes_tried == changes + 4
    expect Disk.read_at.calls.size + Disk.read_at_yielding.calls.size == reads
  }
}

test "a refused or empty transaction touches nothing" {
  var writer = new_store()
  changes = Disk.changes_tried
  expect writer.commit(writing([0, 3], "a")) fails Refusal.no_such_page(3, 3)
  expect writer.commit(writing([1], "a".repeat(4001))) fails Refusal.too_large(1, 4000)
  writer.commit(Map())
  expect Disk.changes_tried == changes

  writer.commit(writing([1], "a".repeat(4000)))
  expect writer.reader.texts() == ["", "a".repeat(4000), ""]
}

test "an old version can be read until its slot is reused" {
  var writer = new_store()
  for text in ["a", "b", "c"] { writer.commit(writing([0], text)) }
  expect writer.reader.read_version(0, 2) == "b".bytes
  expect writer.reader.read_version(0, 1) fails Refusal.version_not_kept(0, 1)
  expect writer.reader.read(3) fails Refusal.no_such_page(3, 3)
}

test "a later commit can't close the ring of an unfinished transaction" {
  _ = new_store()
  put([0, 1], "unfinished")
  flip_byte(1, 1)
  expect open_to_read("db").read_version(0, 1) fails Refusal.version_not_kept(0, 1)

  // Page 0 names version 1 of page 1, which the first of these commits writes.
  for text in ["a", "b", "c"] {
    put([1], text)
    Disk.restart(0)
    expect open_to_read("db").texts() == ["", text, ""]
  }
}

test "a writer whose commit failed takes no more" {
  var writer = new_store()
  Fs.failing_changes = [each(0..3)]
  expect writer.commit(writing([0, 1], "a")) fails InDoubt { .. }
  expect writer.commit(writing([1], "b")) fails Refusal.must_reopen
}

test "damage is reported, and the file is left as it is" {
  _ = new_store()
  put([0, 1], "a")
  put([2], "b")
  reader = open_to_read("db")
  flip_byte(0, 1)
  expect reader.read(0) fails Damaged {}

  Disk.kill_process()
  changes = Disk.changes_tried
  expect open_to_write("db") fails Damaged {}
  expect Disk.changes_tried == changes
  expect open_to_read("db") fails Damaged {}
}

test "a store can be read from a read-only disk, but not after a flush that fails" {
  _ = new_store()
  put([0], "a")
  Disk.sync_yielding.answer_next(:failed(each(:invalid, :read_only)))
  expect open_to_read("db").texts() == ["a", "", ""]

  Disk.sync_yielding.answer_next(:failed(:other))
  expect open_to_read("db") fails io.Error { reason: :other, .. }
}

test "losing a page's only version is reported, if a crash and a wipe took the one before it" {
  _ = new_store()
  committed = each(1..=4)
  for _ in 0..=committed { put([0], "a") }
  flip_byte(0, (committed + 1) % 2)
  expect open_to_write("db").reader.version(0) == committed

  (at, noise) = (shape.offset(0, committed % 2), each(u8(0), 'x'))
  Fs.files["db"][at..at + 512].fill(noise)
  expect open_to_read("db") fails Damaged {}
}

test "losing a page that every transaction wrote is damage, and doesn't undo them all" {
  _ = new_store()
  put([0, 1], "a")
  put([0, 2], "b")
  Fs.files["db"][shape.offset(0, 0)..shape.offset(1, 0)].fill(0)
  expect open_to_read("db") fails Damaged {}
  expect open_to_write("db") fails Damaged {}
}

test "a page whose two versions are both overwritten with noise doesn't read as unwritten" {
  roomy = Layout { ..shape, slot_count: 3 }
  slot_file.create("db", roomy)
  for text in ["a", "b"] { put([0], text) }
  Fs.files["db"][roomy.offset(0, 1)..roomy.offset(1, 0)].fill('x')
  expect open_to_read("db") fails Damaged {}
}

test "a commit through a link survives, if the store's creator died before flushing its name" {
  // This is what `create` has done when only the flush of the folder is left.
  io.make_folders("far")
  slot_file.create("far/draft", shape)
  io.rename("far/draft", "far/db", durable: false)
  file_details.make_symlink("far/db", "db")

  put([0], "a")
  Disk.restart(0)
  expect open_to_read("db").texts() == ["a", "", ""]
}

test "losing a page's last two versions is reported, even if a writer wiped one in between" {
  roomy = Layout { ..shape, slot_count: 3 }
  slot_file.create("db", roomy)
  for n in 1..=5 { put([0], "v{n}") }

  noise = each(u8(0), 'x')
  Fs.files["db"][roomy.offset(0, 1)..roomy.offset(0, 2)].fill(noise)
  expect open_to_write("db").reader.version(0) == 5
  Fs.files["db"][roomy.offset(0, 2)..roomy.offset(1, 0)].fill(noise)
  expect open_to_read("db") fails Damaged {}
}

// Returns how many writes, flushes and other changes a lone commit makes.
fn cost_of_put(path: Path) -> Int {
  before = Disk.changes_tried
  var writer = open_to_write(path)
  writer.commit(writing([1], "b"))
  Disk.changes_tried - before
}

test "the first commit to a copy costs what a new store's does, and so does the next" {
  _ = new_store()
  put(each<List<Size>>([0], [0, 1, 2]), "a")
  copying.copy_store("db", "backup")
  slot_file.create("new", shape)
  for _ in 0..2 { expect cost_of_put("backup") == cost_of_put("new") }
}

test "a commit to a copy survives, if copy died before flushing its name" {
  _ = new_store()
  put([0], "a")
  copying.copy_store("db", "draft")
  io.remove("db")
  io.rename("draft", "db", durable: false)

  put([1], "b")
  Disk.restart(0)
  expect open_to_read("db").texts() == ["a", "b", ""]
}

fn forget(page: Size) { open_to_write("db").forget(page) }

// It fills every sector of a slot.
const secret = "hunter2 ".repeat(500)

fn has_secret() -> Bool { Fs.files["db"].contains("hunter2") }

test "forget leaves a page only its current version, and the other pages all of theirs" {
  slot_file.create("db", Layout { ..shape, slot_count: each(2, 3, 32), format: each(Format.all) })
  earlier = each(1..=4)
  for _ in 0..earlier { put([1], secret) }
  put([0, 2], "a")
  put([0, 1, 2], "b")
  forget(1)
  Disk.restart(0)
  expect not has_secret()

  var writer = open_to_write("db")
  expect writer.reader.texts() == ["b", "b", "b"] and writer.reader.version(1) == earlier + 1
  expect writer.reader.read_version(1, earlier) fails Refusal.version_not_kept(1, earlier)
  for page in [Size(0), 2] { expect writer.reader.read_version(page, 1) == "a".bytes }

  writer.commit(writing([1], "c"))
  expect writer.reader.version(1) == earlier + 2
  expect writer.reader.read_version(1, earlier + 1) == "b".bytes
}

test "forget erases a write that never committed, even behind a mark" {
  slot_file.create("db", Layout { ..shape, format: each(Format.all) })
  committed = each(0..=2)
  for _ in 0..committed { put([0], "a") }
  (before, at) = (copy Fs.files["db"], shape.offset(0, (committed + 1) % 2))
  put([0, 1], secret)
  Fs.files["db"][shape.offset(1, 0)..].copy_from(before[shape.offset(1, 0)..])

  // The write may have lost its label too, or have been wiped since.
  if each(false, true) { Fs.files["db"][at..at + 512].copy_from(before[at..at + 512]) }
  if each(false, true) { _ = open_to_write("db") }
  expect has_secret()

  forget(0)
  expect not has_secret() and open_to_read("db").version(0) == committed
}

test "forgetting a page that was never written to leaves the file as it was" {
  slot_file.create("db", Layout { ..shape, format: each(Format.all) })
  put([0, 2], "a")
  before = copy Fs.files["db"]
  forget(1)
  expect Fs.files["db"] == before
}

test "forget erases nothing for a missing page, or after a commit that's in doubt" {
  var writer = new_store()
  writer.commit(writing([0], "a"))
  expect writer.forget(3) fails Refusal.no_such_page(3, 3)

  Disk.failing_syncs = 1
  expect writer.commit(writing([0, 1], "b")) fails InDoubt { .. }
  changes = Disk.changes_tried
  expect writer.forget(0) fails Refusal.must_reopen
  expect Disk.changes_tried == changes
}

test "after forget, damage to the page's last transaction is reported, and empties no page" {
  slot_file.create("db", Layout { ..shape, format: each(Format.all) })
  committed = each(1..=3)
  for _ in 0..committed { put([0, 1], "a") }
  forget(0)

  (at, noise) = (shape.offset(each(0, 1), committed % 2), each(u8(0), 'x'))
  Fs.files["db"][at..at + 512].fill(noise)
  expect open_to_read("db") fails Damaged {}
}
