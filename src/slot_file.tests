import sockets { FakeSignals }
import system { FakeDisk }
import ./rings { Link }

with Fs, Disk, FileInfo, FileControl = FakeDisk.new(), Signals = FakeSignals.new()

const small = Layout { page_count: 2, page_size: 100, slot_count: 2 }

fn alone(page: Size, version: Size) -> Label {
  Label { page, version, next: Link { page, version }, total: version }
}

test "a new file has only blank slots" {
  create("db", small)
  slots = open_to_read("db")
  expect slots.layout == small and slots.scan() == [[:blank, :blank], [:blank, :blank]]
}

test "so has one that takes several writes, whose slots don't divide them evenly" {
  (page_count, page_size) = each((1000, 1400), (2, 1_500_000))
  create("db", Layout { page_count, page_size, slot_count: 3 })
  expect open_to_read("db").scan().all(slots => slots == [:blank, :blank, :blank])
}

test "a file is replaced only if it's empty" {
  Fs.files["empty"] = []
  create("empty", small)
  expect create("empty", small) fails io.Error { reason: :exists, .. }

  expect create("/dev/null", small) fails io.Error { reason: :exists, .. }
  Fs.files["notes"] = copy "x".bytes
  expect create("notes", small) fails io.Error { reason: :exists, .. }
  expect Fs.files["notes"] == "x".bytes
}

test "a store that won't fit is refused before any of it is written" {
  expect create("db", Layout {
    page_count: 1 << 32,
    page_size: 1 << 24,
    slot_count: 32,
  }) fails io.Error { reason: :full, .. }

  expect Disk.write_at never called
  create("db", small)
}

test "a page's versions take its slots in turn" {
  create("db", small)
  slots = open_to_write("db")
  for version in 1..=3 { slots.write_version(alone(1, version), "v{version}") }
  expect slots.scan() == [[:blank, :blank], [:intact(alone(1, 2)), :intact(alone(1, 3))]]
  expect slots.read_version(1, 1) is none
  expect slots.read_version(1, 2) == "v2".bytes and slots.read_version(1, 3) == "v3".bytes
}

test "a version is written over itself only while it's still there" {
  create("db", small)
  slots = open_to_write("db")
  slots.write_version(alone(1, 3), "v3")
  before = copy Fs.files["db"]
  slots.rewrite(Place { page: 1, slot: 1 }, alone(1, 3))
  expect Fs.files["db"] == before

  // What a failed flush left in memory may be dropped at any time.
  other = each(alone(1, 1), Label { ..alone(1, 3), total: 9 })
  expect slots.rewrite(Place { page: 1, slot: 1 }, other) fails io.Error { reason: :changed, .. }
}

test "a file that takes several reads is scanned to its end" {
  create("db", Layout { page_count: 5, page_size: 300_000, slot_count: 2 })
  slots = open_to_write("db")
  for page in 0..5 { slots.write_version(alone(page, 1), "") }
  expect slots.scan() == List.filled_by(5, page => copy [Slot.blank, :intact(alone(page, 1))][..])
}

test "a file that isn't a whole store is refused" {
  expect open_to_write("db") fails io.Error { reason: :missing, .. }
  create("db", small)
  whole = copy Fs.files["db"]
  Fs.files["db"] = copy whole[..whole.size - 1]
  expect open_to_read("db").scan() fails BadFile.wrong_size
  Fs.files["db"] = copy whole[1..]
  expect open_to_read("db") fails BadFile.no_header
  Fs.files["db"] = copy whole[..1]
  expect open_to_read("db") fails BadFile.no_header
  Fs.files["db"] = []
  expect open_to_read("db") fails io.Error { reason: :missing, .. }
}
