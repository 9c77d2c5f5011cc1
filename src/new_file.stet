// Makes a file whole or not at all. It's written under a hidden name, and then renamed.
import file_changes
import file_details
import io
import system { Overwrite }
import unix { FileInfo }
import ./access { Access }
import ./interrupts { Watch }
import ./turns

const bytes_between_checks = 1 << 20

// Makes a file of the `size` bytes that `fill` adds. It replaces nothing but an empty file. For a
// copy, `source` says who may use the original. The file gets its name only if `announce` succeeds.
pub fn make<E>(
  path: Path,
  size: Int,
  source: Access?,
  fill: fn(fn([u8]) fails io.Error) fails E | io.Error,
  announce: fn() fails io.Error,
) {
  // A copy is private before its first byte is written.
  claim before file_changes.write_from(file, _, _) {
    if source is some(original) { access.give(file, original, _) returned _ }
  }

  claim never uses Disk.write_at except [file_changes.write_from, file_changes.Writer.add]

  // Runs that make the same file take turns by locking an empty one, which the first replaces.
  placeholder = reserve_name(path, source) else io.open_to_write(path)
  turns.wait(placeholder, :writer)
  is_vacant = io.stat(path) is some(found) and found.kind is :file and found.size == 0
  if not is_vacant { fail io.error(path, :exists) }

  // Don't fill the disk just to find that the file won't fit. Not every disk reports its space.
  if Disk.free_space(placeholder.handle) is :ok(free) and free < size { fail io.error(path, :full) }

  // Until now there was no hidden file to remove, and a signal could end the program at once.
  interrupts.watch(watch => replace_placeholder(path, placeholder, source, watch, fill, announce))
}

fn replace_placeholder<E>(
  path: Path,
  placeholder: io.File,
  source: Access?,
  watch: Watch,
  fill: fn(fn([u8]) fails io.Error) fails E | io.Error,
  announce: fn() fails io.Error,
) {
  target = file_details.resolve_link(path)
  name = target.name() else fail io.error(path, :invalid)
  folder = match FileInfo.open_parent(target, :manage) {
    :ok(handle) => handle
    :failed(reason) => fail io.error(path, reason)
  }

  // A copy starts with mode 600. Any other file inherits the empty one's permissions.
  overwrite: Overwrite = if source is none { :writable } else { :any_file }
  hidden = match Disk.draft(folder, name.bytes, overwrite, 0o600) {
    :ok(handle) => io.File.of(handle, placeholder.name)
    :failed(reason) => fail io.error(path, reason)
  }

  {
    if source is some(original) { access.give(hidden, original, access.of(placeholder)) }
    var next_check = 0
    file_changes.write_from(hidden, 0, (edit writer) => fill(bytes => {
      if writer.position() >= next_check {
        if watch.has_signal() { fail hidden.error(:canceled) }
        next_check = writer.position() + bytes_between_checks
      }

      writer.add(bytes)
    }))

    watch.cancel_at_signal(() => {
      announce()
      hidden.sync()
      publish(hidden)
    })
  } catch failure {
    _ = Disk.unlink(hidden.handle)
    fail failure
  }

  io.sync_parent(target)
}

fn publish(hidden: io.File) {
  match Disk.publish(hidden.handle, even_if_canceled: false, stays_open: false) {
    :done => {}
    :failed(reason) => fail hidden.error(reason)
    :canceled => fail hidden.error(:canceled)
    else => fail hidden.error(:other)
  }
}

// An empty file narrows the copy that replaces it, so one that's made here mustn't follow the
// umask. If it can't be made, opening the name will say why.
fn reserve_name(path: Path, source: Access?) -> io.File? {
  original = try source
  file = io.create_new(file_details.resolve_link(path), none) catch io.Error(_) { return none }
  access.give(file, original, none)
  file
}
