// Makes a file whole or not at all, in two steps. `draft` writes it under a hidden name, and
// `Draft.publish` renames it. If either fails, the hidden file is removed.
import file_changes
import file_details
import io
import system { OpenFile, Overwrite }
import unix { FileInfo }
import ./access { Access }
import ./interrupts { Watch }
import ./turns

const bytes_between_checks = 1 << 20

// A copy's permissions follow those of its original.
pub type Permissions = usual | copied(Access)

// A hidden file, which is to replace the empty one at its name. Signals are held back meanwhile.
pub unique type Draft { hidden: HiddenFile, watch: Watch, placeholder: io.File } must finish

// `target` is the name that it's to have, with any links followed. `folder` has to stay open.
type HiddenFile { file: io.File, folder: OpenFile, target: Path }

// Writes the `size` bytes that `fill` adds. They'll replace nothing but an empty file.
pub fn draft<E>(
  path: Path,
  size: Int,
  permissions: Permissions,
  fill: fn(fn([u8]) fails io.Error) fails E | io.Error,
) -> Draft {
  // A copy is private before its first byte is written.
  claim before file_changes.write_from(file, _, _) {
    if permissions is :copied(original) { access.give(file, original, _) returned _ }
  }

  claim never uses Disk.write_at except [file_changes.write_from, file_changes.Writer.add]

  started = start(path, reserve(path, size, permissions), permissions)
  {
    started.set_permissions(permissions)
    started.write(fill)
  } catch failure {
    started.discard()
    fail failure
  }

  started
}

// Runs that make the same file take turns by locking an empty one, which the first replaces.
// Returns that placeholder once it's this run's turn.
fn reserve(path: Path, size: Int, permissions: Permissions) -> io.File {
  placeholder = open_placeholder(path, permissions)
  turns.wait(placeholder, :writer)
  is_free = io.stat(path) is some(found) and found.kind is :file and found.size == 0
  if not is_free { fail io.error(path, :exists) }

  // Don't fill the disk just to find that the file won't fit. Not every disk reports its space.
  if Disk.free_space(placeholder.handle) is :ok(free) and free < size { fail io.error(path, :full) }
  placeholder
}

// An empty file narrows the copy that replaces it, so one that's made for a copy mustn't follow the
// umask. If it can't be made, it may be there already, or else opening it will say why.
fn open_placeholder(path: Path, permissions: Permissions) -> io.File {
  :copied(original) = permissions else return io.open_to_write(path)
  file = io.create_new(file_details.resolve_link(path), none) catch io.Error(_) {
    return io.open_to_write(path)
  }

  access.give(file, original, none)
  file
}

// Until now there was no hidden file to remove, and a signal could end the program at once.
fn start(path: Path, take placeholder: io.File, permissions: Permissions) -> Draft {
  watch = interrupts.watch()
  hidden = open_hidden(path, placeholder.name, permissions) catch failure {
    watch.end()
    fail failure
  }

  Draft { hidden, watch, placeholder }
}

// Its errors are reported under `shown_name`.
fn open_hidden(path: Path, shown_name: Str, permissions: Permissions) -> HiddenFile {
  target = file_details.resolve_link(path)
  name = target.name() else fail io.error(path, :invalid)
  folder = match FileInfo.open_parent(target, :manage) {
    :ok(handle) => handle
    :failed(reason) => fail io.error(path, reason)
  }

  // A copy starts with mode 600. Any other file inherits the empty one's permissions.
  overwrite: Overwrite = if permissions is :usual { :writable } else { :any_file }
  match Disk.draft(folder, name.bytes, overwrite, 0o600) {
    :ok(handle) => HiddenFile { file: io.File.of(handle, shown_name), folder, target }
    :failed(reason) => fail io.error(path, reason)
  }
}

fn Draft.set_permissions(self, permissions: Permissions) {
  if permissions is :copied(original) {
    access.give(@hidden.file, original, access.of(@placeholder))
  }
}

// It stops soon after a signal.
fn Draft.write<E>(self, fill: fn(fn([u8]) fails io.Error) fails E | io.Error) {
  var next_check = 0
  file_changes.write_from(@hidden.file, 0, (edit writer) => fill(bytes => {
    if writer.position() >= next_check {
      if @watch.has_signal() { fail @hidden.file.error(:canceled) }
      next_check = writer.position() + bytes_between_checks
    }

    writer.add(bytes)
  }))
}

// Gives the file its name, and puts both on the disk.
pub fn Draft.publish(take self) {
  @publish_after(() => {})
}

// The same, once `announce` has succeeded. A signal cancels its waits.
pub fn Draft.publish_after(take self, announce: fn() fails io.Error) {
  claim never uses Disk.write_at

  @watch.cancel_at_signal(() => {
    announce()
    @hidden.file.sync()
    rename(@hidden.file)
  }) catch failure {
    @discard()
    fail failure
  }

  io.sync_parent(@hidden.target) catch failure {
    @finish()
    fail failure
  }

  @finish()
}

fn rename(hidden: io.File) {
  match Disk.publish(hidden.handle, even_if_canceled: false, stays_open: false) {
    :done => {}
    :failed(reason) => fail hidden.error(reason)
    :canceled => fail hidden.error(:canceled)
    else => fail hidden.error(:other)
  }
}

fn Draft.discard(take self) {
  _ = Disk.unlink(@hidden.file.handle)
  @finish()
}

// If a signal came, this fails with Interrupted, in place of any failure that the signal caused.
fn Draft.finish(take self) {
  Draft { hidden, watch, placeholder: _lock } = take self
  _ = take hidden
  watch.end()
}
