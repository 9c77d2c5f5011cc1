// Helpers that run the real main on a simulated machine. The tests that use them are in commands/,
// which has a file for each command, and one for each subject that spans several.
import server/scenarios { CommandResult, run_command }

// Runs a test's commands on a machine that has only a short text file, "note".
pub fn with_machine(scene: fn()) {
  scenarios.run(main, autostart: false, files: [("note", "from\na file")], scene)
}

// That machine also has "db", a store of three pages, two of which are written. Its slots have
// 1,024 bytes each, and start at byte 4,096.
pub fn with_store(scene: fn()) {
  with_machine(() => {
    succeed("create db --pages 3 --page-size 600 --slots 2")
    succeed("put db -t 0=ann -t 1=bo")
    scene()
  })
}

pub fn printed(stdout: Str) -> CommandResult { CommandResult { stdout } }

pub fn failed(exit_code: Int, message: Str) -> CommandResult {
  CommandResult { exit_code, stderr: "ringstore: {message}\n" }
}

pub const damaged = failed(3, "the store is damaged: a committed version is missing")
pub const wrong_size = failed(3, "the store is damaged: its size isn't what its header says")
pub const no_header = failed(3, "the file isn't a store, or its header is damaged")

pub fn succeed(command: Str) { expect run_command(command) == printed("") }

pub const every_page: List<Text> = ["get db 0", "get db 1", "get db 2"]
pub const every_copied_page: List<Text> = ["get new 0", "get new 1", "get new 2"]

pub fn stored_pages() -> List<Text> { every_page.map(get => run_command(get).stdout) }

pub fn copied_pages() -> List<Text> { every_copied_page.map(get => run_command(get).stdout) }

pub fn has_no_copy() -> Bool { (scenarios.read_file_bytes("new") else []).is_empty() }

pub fn bytes_of(name: Str) -> List<u8> {
  scenarios.read_file_bytes(name) else panic("the test has made that file")
}

pub fn store_bytes() -> List<u8> { bytes_of("db") }

pub fn flip_byte(at: Size) {
  var bytes = store_bytes()
  bytes[at] ^= 1
  scenarios.write_file("db", bytes)
}

pub fn fill_bytes(at: Size, size: Size, byte: u8) {
  var bytes = store_bytes()
  bytes[at..at + size].fill(byte)
  scenarios.write_file("db", bytes)
}
