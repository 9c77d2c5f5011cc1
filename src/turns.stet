// Whose turn it is at a file. Readers share it, a writer has it alone, and neither kind overtakes
// the other.
//
// The file's flock alone keeps commands apart, but it serves them in no order. So one that has to
// wait also takes a number above those of the other kind, and waits until none of theirs is lower.
// It holds the number as a shared lock on one byte, far past the file's end. That needs only
// permission to read, and ends with the process.
import io
import system { Lock }
import tasks

// Each kind has a *line* of this many bytes, one for each number.
const line_size = 1 << 56

// This is past the end of the largest store, which is just over 2^61 bytes, so no number is a lock
// on a store's data. Both lines end below 2^62, which is as far as `Disk.lock` reaches. Builds that
// share a store keep their order only if they agree on it.
const lines_start = 3 << 60

const notice_after = 10s

// `line` is the offset of the byte for this kind's number 0.
pub table Role | line: Int {
  reader       | lines_start
  writer       | lines_start + line_size
}

table Role.other(self) -> Role {
  :reader => :writer
  :writer => :reader
}

// Waits for the file's lock, which lasts until the file is closed.
pub fn wait(file: io.File, role: Role) {
  claim if succeeds { io.File.lock(file, shared: role is :reader) returned _ }
  claim never uses files except [files.read, io.File.lock, Disk.lock]

  shared = role is :reader
  var number: Size? = none
  if not is_line_hidden(file, role.other()) {
    // If none of the other kind is waiting, this overtakes nobody.
    if not is_held(file, role.other(), 0, line_size) and try_lock(file, shared) { return }
    number = take_number(file, role)
  }

  // With no number it still takes its turn, but in no order.
  if number is some(own) { wait_for_lower(file, role.other(), own) }
  file.lock(shared: shared)
  if number is some(own) { _ = set_number(file, role, own, :unlock) }
}

// Numbers never get near a line's end, so a lock there is one on every byte. It may be another
// program's, or be the flock itself on a system that has only one kind, where a number would be in
// its way.
fn is_line_hidden(file: io.File, role: Role) -> Bool {
  is_held(file, role, line_size - 1, line_size)
}

// Takes a number above those of the other kind, or returns none if it can't.
fn take_number(file: io.File, role: Role) -> Size? {
  number = try next_number(file, role.other())
  if set_number(file, role, number, :shared) { number } else { none }
}

fn try_lock(file: io.File, shared: Bool) -> Bool {
  file.lock(0s, shared) catch io.Error { reason: :busy, .. } { return false }
  true
}

// Returns a number above all that this kind holds. There's none if the line's last byte is held,
// which means that someone has locked every byte since `wait` looked.
fn next_number(file: io.File, role: Role) -> Size? {
  var low: Size = 0, high: Size = line_size
  while low < high {
    middle = (low + high) / 2
    if is_held(file, role, middle, line_size) { low = middle + 1 } else { high = middle }
  }

  if high < line_size { high } else { none }
}

fn wait_for_lower(file: io.File, role: Role, number: Size) {
  var waited = 0s
  while is_held(file, role, 0, number) {
    pause = min(1ms + waited / 100, 50ms)
    if tasks.sleep(pause) is not :woke { fail file.error(:canceled) }
    if waited < notice_after <= waited + pause {
      Log.line("waiting for the lock on {file.name}, behind a command that's waiting for it too")
    }

    waited += pause
  }
}

// Someone of this kind holds a number that's at least `from`, and below `to`.
fn is_held(file: io.File, role: Role, from: Size, to: Size) -> Bool {
  if from == to { return false }
  match Disk.is_locked(file.handle, role.line + from, to - from) {
    :locked => true
    :unlocked | :failed(:unsupported) => false
    :failed(reason) => fail file.error(reason)
  }
}

// Returns false if another program or the disk doesn't allow it.
fn set_number(file: io.File, role: Role, number: Size, lock: Lock) -> Bool {
  match Disk.lock(file.handle, role.line + number, 1, lock) {
    :done => true
    :failed(:busy | :unsupported) => false
    :failed(reason) => fail file.error(reason)
  }
}
