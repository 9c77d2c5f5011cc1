// A store's file, seen as numbered slots. It knows nothing of transactions.
import io
import ./layout { Layout, Mark, header_size, label_size }
import ./new_file
import ./recovery { Slot, slot_for }
import ./rings { Label }
import ./turns

const chunk_size = 1 << 20  // Whole files are read and written in pieces of about this size.

pub table BadFile | message: Str {
  no_header       | "the file isn't a store, or its header is damaged"
  wrong_size      | "the store is damaged: its size isn't what its header says"
}

pub data Place { page: Size, slot: Size }
pub type SlotFile { pub readonly file: io.File, pub readonly layout: Layout }

// Makes a file of blank slots.
pub fn create(path: Path, shape: Layout) {
  draft = new_file.draft(path, shape.file_size(), :usual, add => {
    add(shape.encode_header())

    // Every byte is really written, so that a commit never has to find room on the disk.
    blank = shape.encode_empty(committed: 0, shape.slot_size())
    var chunk = List<u8>()
    while chunk.size < min(chunk_size, shape.file_size()) { chunk.extend(blank) }
    for at in header_size..shape.file_size() by chunk.size {
      add(chunk.first_items(shape.file_size() - at))
    }
  })

  draft.publish()
}

// Waits for any writer that came first, and keeps writers out until the result is dropped.
pub fn open_to_read(path: Path) -> SlotFile {
  claim before read_header(file) { io.File.lock(file, _, _) returned _ }
  claim if succeeds { io.File.lock(result.file, _, _) returned _ }

  file = io.open(path)
  turns.wait(file, :reader)
  read_header(file)
}

// Waits for every other run, and keeps them out until the result is dropped.
pub fn open_to_write(path: Path) -> SlotFile {
  claim before read_header(file) { io.File.lock(file, shared: false) returned _ }
  claim if succeeds { io.File.lock(result.file, shared: false) returned _ }

  file = io.open_to_write(path, create: false)
  turns.wait(file, :writer)
  read_header(file)
}

fn read_header(take file: io.File) -> SlotFile {
  // An empty file only holds the name for a `create` that hasn't finished.
  if file.size() == 0 { fail file.error(:missing) }

  header = file.read_exact(0, header_size) else fail BadFile.no_header
  shape = layout.decode_header(header) else fail BadFile.no_header
  SlotFile { file, layout: shape }
}

pub fn SlotFile.has_right_size(self) -> Bool { @file.size() == @layout.file_size() }

// Reads and checks every slot of every page. It refuses a file of the wrong size.
pub fn SlotFile.scan(self) -> List<List<Slot>> {
  claim never uses files except [files.read]
  claim if succeeds { result.size == @layout.page_count }
  claim every bytes: List<u8> {
    if succeeds and io.holds(@file.name, bytes) { is_scan_of(@layout, bytes, result) }
  }

  if not @has_right_size() { fail BadFile.wrong_size }
  @scan_first(@layout.page_count)
}

// Scans as many slots as the file has. If it's cut short, the last page may have only some.
pub fn SlotFile.scan_remains(self) -> List<List<Slot>> {
  whole_slots = (min(@file.size(), @layout.file_size()) - header_size) / @layout.slot_size()
  if whole_slots <= 0 { return [] }

  page = whole_slots / @layout.slot_count
  var pages = @scan_first(page), last = List<Slot>()
  for slot in 0..whole_slots % @layout.slot_count {
    last.push(@layout.classify(page, slot, @read_slot(page, slot)))
  }

  if not last.is_empty() { pages.push(last) }
  pages
}

fn SlotFile.scan_first(self, page_count: Size) -> List<List<Slot>> {
  require page_count <= @layout.page_count
  claim if succeeds { result.size == page_count }
  claim every bytes: List<u8> {
    if succeeds and io.holds(@file.name, bytes) { is_scan_of(@layout, bytes, result) }
  }

  slot_size = @layout.slot_size()
  stride = slot_size * @layout.slot_count
  pages_per_read = min(chunk_size.ceil_div(stride), page_count)
  var pages = List<List<Slot>>(), buffer = List.filled(pages_per_read * stride, u8(0))
  while pages.size < page_count {
    invariant pages.size <= page_count
    invariant every bytes: List<u8> {
      if io.holds(@file.name, bytes) { is_scan_of(@layout, bytes, pages) }
    }

    buffer.truncate((page_count - pages.size) * stride)
    size_read = @file.read_at(@layout.offset(pages.size, 0), edit buffer)
    if size_read < buffer.size { fail BadFile.wrong_size }
    for bytes in buffer.chunks(stride) {
      page = pages.size
      pages.push(List.filled_by(@layout.slot_count, slot => {
        @layout.classify(page, slot, bytes[slot * slot_size..(slot + 1) * slot_size])
      }))
    }
  }

  pages
}

// `pages` has what each slot of the file's first pages holds.
pub spec fn is_scan_of(shape: Layout, file: List<u8>, pages: [List<Slot>]) -> Bool {
  every page, slots in pages {
    slots.size == shape.slot_count and every at, slot in slots {
      slot == shape.classify(page, at, shape.slot_bytes(file, page, at))
    }
  }
}

// The file has this version of this page, whole and in its own slot, with these contents.
pub spec fn has_version(
  shape: Layout,
  file: [u8],
  page: Size,
  version: Size,
  contents: [u8],
) -> Bool {
  slot = version % shape.slot_count
  any label: Label {
    label.version == version
      and shape.holds(page, slot, shape.slot_bytes(file, page, slot), label, contents)
  }
}

fn SlotFile.read_slot(self, page: Size, slot: Size) -> List<u8> {
  claim every bytes: List<u8> {
    if succeeds and io.holds(@file.name, bytes) { result == @layout.slot_bytes(bytes, page, slot) }
  }

  @file.read_exact(@layout.offset(page, slot), @layout.slot_size()) else fail BadFile.wrong_size
}

// Returns none if the version's slot holds anything else.
pub fn SlotFile.read_version(self, page: Size, version: Size) -> List<u8>? {
  claim never uses files except [files.read]
  claim every bytes: List<u8>, contents: List<u8> {
    if succeeds and io.holds(@file.name, bytes) {
      (result == contents) == has_version(@layout, bytes, page, version, contents)
    }
  }

  slot = slot_for(version, @layout.slot_count)
  bytes = @read_slot(page, slot)
  found = try @layout.decode_slot(page, slot, bytes)
  if found.label.version == version { found.contents } else { none }
}

// Writing these bytes at this offset makes the slot hold `value`, by `a_write_stays_in_its_slot`.
pub spec fn puts(shape: Layout, at: Int, bytes: List<u8>, place: Place, value: Slot) -> Bool {
  if place.page >= shape.page_count or place.slot >= shape.slot_count { return false }
  if at != shape.offset(place.page, place.slot) { return false }
  match value {
    :blank => bytes == shape.format.blank.bytes()
    :vacated(reached) =>
      0 < reached == shape.format.noted(reached) and bytes == shape.format.vacated(reached)
    :torn => bytes == Mark.spoiled.bytes()
    :intact(_) =>
      bytes.size == shape.slot_size() and shape.classify(place.page, place.slot, bytes) == value
  }
}

// These bytes make the slot hold `value`, which is empty, and they have only zeros after its mark.
pub spec fn erases(shape: Layout, at: Int, bytes: List<u8>, place: Place, value: Slot) -> Bool {
  value is :blank | :vacated(_)
    and label_size <= bytes.size <= shape.slot_size()
    and puts(shape, at, bytes[..label_size], place, value)
    and layout.is_zero_from(bytes, label_size)
}

// How a slot reads back, if it was emptied while its page was at this version.
pub spec fn empty_value(shape: Layout, committed: Size) -> Slot {
  if committed == 0 { :blank } else { :vacated(shape.format.noted(committed)) }
}

pub spec fn place_of(shape: Layout, label: Label) -> Place {
  Place { page: label.page, slot: label.version % shape.slot_count }
}

pub fn SlotFile.write_version(self, label: Label, contents: [u8]) {
  proved require label.version > 0
  claim before io.File.write_at(_, at, bytes) {
    puts(@layout, at, bytes, place_of(@layout, label), :intact(label))
      and layout.spells(bytes, label, contents)
      and layout.is_zero_from(bytes, label_size + contents.size)
  }

  claim if succeeds { is_one_write() }

  slot = slot_for(label.version, @layout.slot_count)
  @file.write_at(@layout.offset(label.page, slot), @layout.encode_slot(label, contents))
}

// Writes a version over itself, so that the next flush saves it.
pub fn SlotFile.rewrite(self, place: Place, label: Label) {
  // It writes the very bytes that it read there, so no tear can spoil the version.
  claim before io.File.write_at(_, at, bytes) {
    puts(@layout, at, bytes, place, :intact(label))
      and last io.File.read_exact(_, at, _) returned some(found)
      and found == bytes
  }

  claim if succeeds { is_one_write() }

  bytes = @read_slot(place.page, place.slot)
  if @layout.classify(place.page, place.slot, bytes) != :intact(label) {
    fail @file.error(:changed)
  }

  @file.write_at(@layout.offset(place.page, place.slot), bytes)
}

// Makes a slot read as torn. It leaves the contents alone, because a wipe that was itself torn
// could supply the very bytes that a torn version lacks.
pub fn SlotFile.spoil(self, place: Place) {
  claim before io.File.write_at(_, at, bytes) { puts(@layout, at, bytes, place, :torn) }
  claim if succeeds { is_one_write() }

  @file.write_at(@layout.offset(place.page, place.slot), Mark.spoiled.bytes())
}

// Makes a slot read as empty, which is the last step of a wipe. `committed` is its page's committed
// version.
pub fn SlotFile.mark_empty(self, place: Place, committed: Size) {
  claim before io.File.write_at(_, at, bytes) {
    puts(@layout, at, bytes, place, empty_value(@layout, committed))
  }

  claim if succeeds { is_one_write() }

  @file.write_at(@layout.offset(place.page, place.slot), @layout.format.empty_mark(committed))
}

// Makes a slot read as empty, and leaves only zeros in the rest of its first `size` bytes.
pub fn SlotFile.erase(self, place: Place, committed: Size, size: Size) {
  require label_size <= size <= @layout.slot_size()
  claim before io.File.write_at(_, at, bytes) {
    erases(@layout, at, bytes, place, empty_value(@layout, committed)) and bytes.size == size
  }

  claim if succeeds { is_one_write() }

  @file.write_at(@layout.offset(place.page, place.slot), @layout.encode_empty(committed, size))
}

spec fn is_one_write() -> Bool {
  io.File.write_at.calls.size == 1 and io.File.write_at returned _
}

// `before` and `after` are a whole file's bytes, and any of the write's bytes may have arrived.
pub proof fn a_write_stays_in_its_slot(
  shape: Layout,
  before: List<u8>,
  after: List<u8>,
  at: Int,
  bytes: List<u8>,
  place: Place,
  value: Slot,
) {
  require puts(shape, at, bytes, place, value) or erases(shape, at, bytes, place, value)
  require before.size == shape.file_size(), after.size == before.size
  require every i, byte in after { byte == before[i] or bytes.get(i - at) == byte }

  // The header and the other slots are left alone.
  claim after[..header_size] == before[..header_size]
  claim every other: Place {
    if other != place {
      shape.slot_bytes(after, other.page, other.slot)
        == shape.slot_bytes(before, other.page, other.slot)
    }
  }

  // If all of them arrived, the slot holds the value, whatever it held before.
  claim if appears_at(after, bytes, at) {
    shape.classify(place.page, place.slot, shape.slot_bytes(after, place.page, place.slot)) == value
  }
}
