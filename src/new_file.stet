// Makes a file whole or not at all. It's written under a hidden name, and then renamed.
import file_changes { SaveOptions }
import file_details
import io
import system { OpenFile }
import ./access { Access }
import ./turns

const buffer_size = 1 << 18

// Makes a file of the `size` bytes that `fill` adds. It replaces nothing but an empty file. For a
// copy, `source` says who may use the original.
pub fn make<E>(
  path: Path,
  size: Int,
  source: Access?,
  fill: fn(fn([u8]) fails io.Error) fails E | io.Error,
) {
  // A copy is private before its first byte is written.
  claim before write_with(file, _, _) {
    if source is some(original) { access.give(file, _, original, _) returned _ }
  }

  // Runs that make the same file take turns by locking an empty one, which the first replaces.
  if source is some(original) { reserve_name(path, original) }
  placeholder = io.open_to_write(path)
  turns.wait(placeholder, :writer)
  is_vacant = io.stat(path) is some(found) and found.kind is :file and found.size == 0
  if not is_vacant { fail io.error(path, :exists) }

  // Don't fill the disk just to find that the file won't fit. Not every disk reports its space.
  if Disk.free_space(placeholder.handle) is :ok(free) and free < size { fail io.error(path, :full) }

  // A copy starts with mode 600. Any other file inherits the empty one's permissions.
  options = SaveOptions { overwrite: if source is none { :writable } else { :any_file } }
  file_details.with_parent(file_details.resolve_link(path), (folder, name) => {
    file_changes.with_uncommitted_file_in(folder, name, options, hidden => {
      if source is some(original) {
        access.give(hidden.file, path, original, access.of(placeholder.handle, path))
      }

      write_with(hidden.file, path, fill)
      hidden.commit()
    })
  })
}

// An empty file narrows the copy that replaces it, so one that's made here mustn't follow the
// umask.
fn reserve_name(path: Path, source: Access) {
  target = file_details.resolve_link(path)
  file = io.create_new(target, none) catch io.Error { reason: :exists, .. } { return }
  access.give(file.handle, path, source, none)
}

fn write_with<E>(file: OpenFile, path: Path, fill: fn(fn([u8]) fails io.Error) fails E | io.Error) {
  var at = 0, buffer = List<u8>()
  fill(bytes => {
    if buffer.size + bytes.size < buffer_size {
      buffer.extend(bytes)
    } else {
      write(file, path, edit at, buffer)
      write(file, path, edit at, bytes)
      buffer.clear()
    }
  })

  write(file, path, edit at, buffer)
}

fn write(file: OpenFile, path: Path, edit at: Int, bytes: [u8]) {
  if bytes.is_empty() { return }
  if Disk.write_at(file, at, bytes) is :failed(reason) { fail io.error(path, reason) }
  at += bytes.size
}
