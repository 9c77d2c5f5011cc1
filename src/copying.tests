// These tests ask whom a copy lets in, and what a rescue of a real file lists.
import file_details
import random
import sockets { FakeSignals }
import system { FakeDisk }
import unix { Metadata }
import ./access { Exposed }
import ./layout { Format }

with Fs, Disk, FileInfo, FileControl = FakeDisk.new(), Signals = FakeSignals.new()

// The copy is made by user 1, whose own group is 1.
const maker = 1
type Id = Int where 1 <= it <= 3
type Mode = Int where 0 <= it <= 0o777
type ChangeCount = Int where 0 <= it <= 20
data Permissions { user: Id, group: Id, mode: Mode }

fn give(path: Path, permissions: Permissions) {
  file_details.chown(path, permissions.user, permissions.group)
  file_details.chmod(path, permissions.mode)
}

fn look_at(path: Path) -> Metadata {
  file_details.metadata(path, follow: true) else panic("the test made it")
}

fn permissions_of(path: Path) -> Permissions {
  found = look_at(path)
  Permissions { user: Id(found.user), group: Id(found.group), mode: Mode(found.mode) }
}

fn set_up(source: Permissions, empty: Permissions? = none) {
  Fs.ignores_modes = true
  slot_file.create("db", Layout { page_count: 1, page_size: 10, slot_count: 2 })
  var writer = store.open_to_write("db")
  writer.commit(Map.of_pairs([(0, copy "hunter2".bytes)]))
  give("db", source)
  if empty is some(permissions) {
    io.save("new", "")
    give("new", permissions)
  }

  Fs.user = maker
  Fs.group = maker
}

// What the system lets this user do, as bits for reading, writing and running.
fn Permissions.rights(self, user: Int, groups: [Int]) -> Int {
  shift = if user == @user { 6 } else if groups.has(@group) { 3 } else { 0 }
  (@mode >> shift) & 7
}

fn Permissions.lets_in_more_than(self, other: Permissions) -> Bool {
  memberships: List<List<Int>> = [[], [1], [2], [3], [1, 2], [1, 3], [2, 3], [1, 2, 3]]
  [2, 3, 4].any(user => memberships.any(groups => {
    (@rights(user, groups) & ~other.rights(user, groups)) != 0
  }))
}

test "no copy, whole or half made, lets in anyone whom the store or the empty file keeps out" (
  source: Permissions,
  empty: Permissions?,
  umask: Mode,
  stop: ChangeCount,
) {
  set_up(source, empty)
  Fs.default_umask = umask
  Disk.snapshot_at = stop
  copy_store("db", "new")
  expect (permissions_of("new").mode & 0o600) == 0o600

  // This is the disk as it was partway through.
  with Fs, Disk, FileInfo, FileControl = Disk.at_snapshot() {
    for name in io.list_names(".") {
      if name == "db" or (name == "new" and look_at("new").size == 0) { continue }
      made = permissions_of("./{name}")
      expect not made.lets_in_more_than(source)
      expect not (empty is some(permissions) and made.lets_in_more_than(permissions))
    }
  }
}

test "a copy has its store's mode and group whatever the umask, even at a second try" (
  umask: Mode,
) {
  mode = each(0o600, 0o640, 0o604, 0o666, 0o750, 0o444)
  set_up(Permissions { user: maker, group: 2, mode })
  Fs.user = 0
  Fs.default_umask = umask
  if each(false, true) {
    Disk.write_at.answer_next(:failed(:full))
    expect copy_store("db", "new") fails io.Error { reason: :full, .. }
  }

  copy_store("db", "new")
  expect (look_at("new").mode, look_at("new").group, look_at("new").user) == (mode | 0o200, 2, 0)
}

test "a copy loses only what it has to, if its group can't be kept" {
  (mode, narrowed) = each((0o640, 0o600), (0o664, 0o644), (0o604, 0o600), (0o444, 0o644))
  set_up(Permissions { user: 2, group: 2, mode })
  copy_store("db", "new")
  expect permissions_of("new") == Permissions { user: maker, group: maker, mode: narrowed }
}

test "an empty file narrows a copy, and passes on its owner only if the store is theirs too" {
  (user, mode, narrowed) = each((2, 0o600, 0o600), (3, 0o666, 0o664), (3, 0o644, 0o644))
  set_up(Permissions { user: 2, group: 2, mode: 0o664 }, Permissions { user, group: 3, mode })
  Fs.user = 0
  copy_store("db", "new")
  expect (look_at("new").mode, look_at("new").group) == (narrowed, 2)
  expect look_at("new").user == if user == 2 { 2 } else { 0 }
}

test "a disk that ignores modes takes a copy only if its one mode is narrow enough" {
  set_up(Permissions { user: maker, group: maker, mode: 0o644 })
  Fs.fixed_mode = 0o777
  expect copy_store("db", "new") fails Exposed {}
  expect io.list_names(".") == ["db", "new"] and look_at("new").size == 0

  Fs.fixed_mode = 0o755
  copy_store("db", "other")
}

test "only its owner is let into a copy that can't have its store's ACL" {
  set_up(Permissions { user: maker, group: each(1, 2), mode: 0o644 })

  // The fake disk has no ACLs, so the store's is made up. test/acl.py tries real ones.
  FileInfo.get_attribute.answer_next(:ok([2, 0, 0, 0, 2, 0, 0, 0, 3, 0, 0, 0]))
  copy_store("db", "new")
  expect look_at("new").mode == 0o600
}

// Makes a store of four pages, and returns its bytes as they were after each of its commits.
fn random_history(edit rng: random.Rng) -> List<List<u8>> {
  shape = Layout {
    page_count: 4,
    page_size: PageSize(400 + 512 * rng.below(2)),
    slot_count: SlotCount(2 + rng.below(3)),
    format: Format.all[rng.below(2)],
  }

  io.remove("db")
  slot_file.create("db", shape)
  var writer = store.open_to_write("db"), history: List<List<u8>> = [io.read("db")]
  for n in 0..rng.below(9) {
    written = [Size(0), 1, 2, 3].filter(_ => rng.below(3) == 0)
    writer.commit(Map.of(written, page => (page, copy "{n}".repeat(rng.below(400)).bytes)))
    history.push(io.read("db"))
  }

  history
}

// Drops or adds one stretch after the header. It's often of whole sectors.
fn shifted(bytes: [u8], edit rng: random.Rng) -> List<u8> {
  unit = if rng.below(4) == 0 { 1 } else { 512 }
  at = 4096 + unit * rng.below((bytes.size - 4096) / unit)
  size = unit * (1 + rng.below(min(bytes.size - at, 4096) / unit))
  added: List<u8> = match rng.below(6) {
    0 => List.filled(size, u8(0))
    1 => List.filled(size, layout.Mark.blank.byte)
    2 => copy bytes[at - size..at]
    else => return concat([bytes[..at], bytes[at + size..]])
  }

  concat([bytes[..at], added, bytes[at..]])
}

test "if one stretch is dropped or added, each page that's not listed has its latest commit" (
  seed: u64,
) {
  var rng = random.new(seed)
  history = random_history(edit rng)
  latest = {
    reader = store.open_to_read("db")
    List.filled_by(4, page => (reader.version(page), reader.read(page)))
  }

  for _ in 0..20 {
    Fs.files["db"] = shifted(history[history.size - 1], edit rng)
    decided = open_source("db", may_rescue: true).rescue else panic("its size is wrong")
    for page, (version, contents) in latest {
      if decided.is_listed(page) { continue }
      expect decided.version(page) == version
      expect version == 0 or open_source("db", may_rescue: true).read(page) == contents
    }
  }
}

test "if slots get older bytes back and a read reports damage, a rescue lists something" (
  seed: u64,
) {
  var rng = random.new(seed)
  history = random_history(edit rng)
  shape = store.open_to_read("db").layout()
  for _ in 0..20 {
    var bytes = copy history[history.size - 1]
    for _ in 0..=rng.below(3) {
      at = shape.offset(rng.below(4), rng.below(shape.slot_count))
      end = at + shape.slot_size()
      bytes[at..end].copy_from(history[rng.below(history.size)][at..end])
    }

    Fs.files["db"] = bytes
    is_damaged = {
      _ = store.open_to_read("db")
      false
    } catch Damaged(_) {
      true
    }

    source = open_source("db", may_rescue: true)
    expect is_damaged == [Size(0), 1, 2, 3].any(page => source.rescue?.is_listed(page) else false)
  }
}
