import system { FakeDisk }

with Fs, Disk, FileInfo, FileControl = FakeDisk.new()

test "commands still take turns where they can't take numbers" {
  other_program = io.open_to_write("db")
  if each(true, false) {
    expect Disk.lock(other_program.handle, 0, 1 << 61, each(:shared, :exclusive)) is :done
    expect Disk.lock(other_program.handle, 1 << 61, 1 << 61, :shared) is :done
  } else {
    Disk.lock.answer_next(:failed(each(:unsupported, :busy)))
  }

  holder = io.open_to_write("db")
  wait(holder, :writer)
  started = Clock.monotonic()
  _ = tasks.all(
    () => {
      wait(io.open_to_write("db"), each(Role.all))
      expect Clock.monotonic() - started >= 1s
    },
    () => {
      _ = tasks.sleep(1s)
      holder.unlock()
    },
  )
}
