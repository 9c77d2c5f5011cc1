// The bytes of a store's file: a header that's written once, and then each page's slots in order.
// Every number has 64 bits, lowest byte first.
//
//   header  the format's magic, checksum, page count, page size, slots per page, the format's
//           number, zeros up to 4,096 bytes
//   slot    checksum, page, version, next page, next version, total, size, that many bytes of
//           contents, zeros up to the slot's size
//
// A checksum is the XXH64 of the rest of its header or slot. A slot's seven numbers are its label.
// An empty slot, as recovery.Slot describes it, has a mark in place of its label. In the marked
// format, a vacated mark ends with its page's committed version, and then that number with its bits
// flipped.
import xxh
import ./recovery { Slot, slot_for }
import ./rings { Label, Link }

pub const header_size = 4096
pub const label_size = 56
const reached_at = label_size - 16
pub const sector_size = 512
const magic_size = 8

// A mark fills a label with one byte. The unmarked format has `zeros` for `blank`. A `spoiled` slot
// isn't empty, but reads as torn, which is the first step of a wipe.
pub table Mark | byte: u8 {
  zeros        | 0
  blank        | 0xfd
  vacated      | 0xfe
  spoiled      | 0xff
}

pub fn Mark.bytes(self) -> [u8; label_size] { [@byte; label_size] }

// The formats differ only in how they mark an empty slot. Stores are now made `marked`, since
// damage can leave zeros. The checksum doesn't cover the magic, so the number has to agree with it.
pub table Format | magic: Str | number: Size | blank: Mark {
  unmarked       | "RINGSTO1" | 0            | :zeros
  marked         | "RINGSTO2" | 1            | :blank
}

// The mark of a slot that's emptied while its page is at this version, which may be 0.
pub fn Format.empty_mark(self, committed: Size) -> [u8; label_size] {
  match recovery.empty_slot(committed) {
    :vacated(reached) => @vacated(reached)
    else => @blank.bytes()
  }
}

// That mark, for a page that has been written.
pub fn Format.vacated(self, reached: Size) -> [u8; label_size] {
  claim result.starts_with(Mark.vacated.bytes()[..reached_at])

  var label = Mark.vacated.bytes()
  if self is :marked {
    label.store_le64(reached_at, u64(reached))
    label.store_le64(reached_at + 8, ~u64(reached))
  }

  label
}

// The version that such a mark reads back as. The unmarked format notes only that there was one.
pub fn Format.noted(self, reached: Size) -> Size {
  if self is :marked { reached } else { min(reached, 1) }
}

// Returns none unless the bytes start with a vacated mark.
fn Format.decode_vacated(self, bytes: [u8]) -> Size? {
  claim if result is some(reached) { bytes.starts_with(@vacated(reached)) }
  claim if result is not none { bytes.starts_with(Mark.vacated.bytes()[..reached_at]) }
  claim every reached: Size {
    if reached > 0 and bytes.starts_with(@vacated(reached)) { result == @noted(reached) }
  }

  if self is :unmarked {
    return if bytes.starts_with(Mark.vacated.bytes()) { 1 } else { none }
  }

  if not bytes.starts_with(Mark.vacated.bytes()[..reached_at]) { return none }
  reached = try bytes.le64(reached_at)
  if bytes.le64(reached_at + 8) == ~reached { Size.of(reached) } else { none }
}

// These limits keep every offset in a file below 2^62.
pub const max_page_size = 1 << 24
pub type PageCount = Int where 1 <= it <= 1 << 32
pub type PageSize = Int where 1 <= it <= max_page_size

// A page needs two slots, to keep its committed version while the next is written.
pub type SlotCount = Int where 2 <= it <= 32

pub data Layout {
  page_count: PageCount,
  page_size: PageSize,
  slot_count: SlotCount,
  format: Format = :marked,
}

// No two slots share a sector.
pub fn Layout.slot_size(self) -> Size { (label_size + @page_size).round_up(sector_size) }

pub fn Layout.file_size(self) -> Int { header_size + @page_count * @slot_count * @slot_size() }

pub fn Layout.offset(self, page: Size, slot: Size) -> Int {
  require page < @page_count, slot < @slot_count

  header_size + (page * @slot_count + slot) * @slot_size()
}

// One slot's part of a whole file's bytes.
pub spec fn Layout.slot_bytes(self, file: [u8], page: Int, slot: Int) -> [u8] {
  if not (0 <= page < @page_count and 0 <= slot < @slot_count) { return [] }
  file.slice(@offset(page, slot), @offset(page, slot) + @slot_size()) else []
}

// A write to one slot can't touch the header or any other slot.
pub proof fn slots_are_apart(
  shape: Layout,
  page: Size,
  slot: Size,
  later_page: Size,
  later_slot: Size,
) {
  require later_page < shape.page_count, slot < shape.slot_count, later_slot < shape.slot_count
  require page < later_page or (page == later_page and slot < later_slot)
  claim header_size <= shape.offset(page, slot)
  claim shape.offset(page, slot) + shape.slot_size() <= shape.offset(later_page, later_slot)
  claim shape.offset(later_page, later_slot) + shape.slot_size() <= shape.file_size()
}

// Returns `size` bytes: a checksum, the numbers, the contents and then zeros.
fn sealed(numbers: [Size], contents: [u8], size: Size) -> List<u8> {
  claim result.size == size and has_checksum(result)
  claim every i, number in numbers { has_number(result, 8 + 8 * i, number) }
  claim appears_at(result, contents, 8 + 8 * numbers.size)
  claim is_zero_from(result, 8 + 8 * numbers.size + contents.size)

  start = 8 + 8 * numbers.size
  var bytes = List.filled(size, u8(0))
  for i, number in numbers { bytes.store_le64(8 + 8 * i, u64(number)) }

  bytes[start..start + contents.size].copy_from(contents)
  bytes.store_le64(0, xxh.xxh64(bytes[8..]))
  bytes
}

pub spec fn is_zero_from(bytes: [u8], start: Int) -> Bool {
  every at, byte in bytes { at < start or byte == 0 }
}

spec fn has_checksum(bytes: [u8]) -> Bool {
  bytes.size >= 8 and bytes.le64(0) == xxh.xxh64_spec(bytes[8..], 0)
}

spec fn has_number(bytes: [u8], at: Int, number: Int) -> Bool {
  bytes.le64(at) is some(found) and found == number
}

fn is_sealed(bytes: [u8]) -> Bool { bytes.size >= 8 and bytes.le64(0) == xxh.xxh64(bytes[8..]) }

fn number_at(bytes: [u8], index: u8) -> Size? { Size.of(try bytes.le64(8 + 8 * Int(index))) }

pub fn Layout.encode_header(self) -> List<u8> {
  numbers: [Size; 4] = [@page_count, @page_size, @slot_count, @format.number]
  concat([@format.magic, sealed(numbers, [], header_size - magic_size)])
}

pub fn decode_header(header: [u8]) -> Layout? {
  format = try Format.all.first_where(each => header.starts_with(each.magic))
  bytes = header[magic_size..]
  if not is_sealed(bytes) or number_at(bytes, 3) != format.number { return none }
  Layout {
    page_count: try PageCount.of(try number_at(bytes, 0)),
    page_size: try PageSize.of(try number_at(bytes, 1)),
    slot_count: try SlotCount.of(try number_at(bytes, 2)),
    format,
  }
}

pub proof fn a_header_reads_back(shape: Layout) {
  claim decode_header(shape.encode_header()) == shape
}

// The bytes are a slot with this label and these contents, as the top of this file describes it.
pub spec fn spells(bytes: [u8], label: Label, contents: [u8]) -> Bool {
  has_checksum(bytes)
    and has_number(bytes, 8, label.page)
    and has_number(bytes, 16, label.version)
    and has_number(bytes, 24, label.next.page)
    and has_number(bytes, 32, label.next.version)
    and has_number(bytes, 40, label.total)
    and has_number(bytes, 48, contents.size)
    and appears_at(bytes, contents, 56)
}

// The bytes are a whole version, which belongs in this slot of this page.
pub spec fn Layout.holds(
  self,
  page: Int,
  slot: Int,
  bytes: [u8],
  label: Label,
  contents: [u8],
) -> Bool {
  spells(bytes, label, contents)
    and label.page == page
    and label.version > 0
    and label.version % @slot_count == slot
    and contents.size <= @page_size
}

pub fn Layout.encode_slot(self, label: Label, contents: [u8]) -> List<u8> {
  require contents.size <= @page_size
  claim result.size == @slot_size() and spells(result, label, contents)

  // Nothing of a longer version that had the slot before is left behind it.
  claim is_zero_from(result, label_size + contents.size)

  sealed(
    [label.page, label.version, label.next.page, label.next.version, label.total, contents.size],
    contents,
    @slot_size(),
  )
}

// The first `size` bytes of an empty slot, whose page is at this version: a mark, and then zeros.
pub fn Layout.encode_empty(self, committed: Size, size: Size) -> List<u8> {
  require size >= label_size
  claim result.size == size and is_zero_from(result, label_size)
  claim if committed > 0 { result.starts_with(@format.vacated(committed)) }
  claim every page: Size, slot: Size {
    if committed == 0 { @classify(page, slot, result) is :blank }
  }

  var bytes = List.filled(size, u8(0))
  bytes[..label_size].copy_from(@format.empty_mark(committed))
  bytes
}

// One version of a page, whose contents are borrowed from its slot.
pub data Version { label: Label, contents: [u8] }

// Returns none unless the bytes are a whole version that belongs in this slot of this page.
pub fn Layout.decode_slot(self, page: Size, slot: Size, bytes: [u8]) -> Version? {
  claim if result is some(found) { @holds(page, slot, bytes, found.label, found.contents) }
  claim every label: Label, contents: List<u8> {
    if @holds(page, slot, bytes, label, contents) {
      result is some(found) and found.label == label and found.contents == contents
    }
  }

  if not is_sealed(bytes) { return none }
  label = Label {
    page: try number_at(bytes, 0),
    version: try number_at(bytes, 1),
    next: Link { page: try number_at(bytes, 2), version: try number_at(bytes, 3) },
    total: try number_at(bytes, 4),
  }

  size = try number_at(bytes, 5)
  is_in_place = label.page == page and slot_for(label.version, @slot_count) == slot
  if not is_in_place or label.version == 0 or size > @page_size { return none }
  Version { label, contents: try bytes.slice(label_size, label_size + size) }
}

pub fn Layout.classify(self, page: Size, slot: Size, bytes: [u8]) -> Slot {
  // A scan takes a slot for intact exactly if a read would accept it.
  claim if @decode_slot(page, slot, bytes) is some(found) {
    result == :intact(found.label)
  } else {
    result is not :intact(_)
  }

  claim (result is :blank) == bytes.starts_with(@format.blank.bytes())
  claim if result is :vacated(reached) { bytes.starts_with(@format.vacated(reached)) }
  claim every reached: Size {
    if reached > 0 and bytes.starts_with(@format.vacated(reached)) {
      result == :vacated(@format.noted(reached))
    }
  }

  claim if bytes.starts_with(Mark.spoiled.bytes()) { result is :torn }

  if bytes.starts_with(@format.blank.bytes()) { return :blank }
  if @format.decode_vacated(bytes) is some(reached) { return :vacated(reached) }
  if @decode_slot(page, slot, bytes) is some(version) { :intact(version.label) } else { :torn }
}

pub proof fn a_version_reads_back(shape: Layout, label: Label, contents: List<u8>, bytes: [u8]) {
  require label.version > 0, contents.size <= shape.page_size
  require shape.encode_slot(label, contents) returns _, shape.encode_slot(label, contents) == bytes
  claim shape.classify(label.page, label.version % shape.slot_count, bytes) == :intact(label)
  claim shape.decode_slot(label.page, label.version % shape.slot_count, bytes) is some(found)
    and found.label == label
    and found.contents == contents
}

// A failing disk leaves zeros, so they mustn't pass for an empty slot.
pub proof fn zeros_never_empty_a_slot(
  shape: Layout,
  page: Size,
  slot: Size,
  before: [u8],
  after: [u8],
) {
  require shape.format is :marked
  require after.size == before.size, every i, byte in after { byte == before[i] or byte == 0 }

  // Whichever bytes are zeroed, a slot that reads as empty was so before, or else had a vacated
  // mark whose numbers were damaged, and which the zeros happen to mend.
  claim if shape.classify(page, slot, after) is :blank | :vacated(_) {
    shape.classify(page, slot, before) == shape.classify(page, slot, after)
      or (shape.classify(page, slot, before) is :torn
        and before.starts_with(Mark.vacated.bytes()[..reached_at]))
  }

  // If all of them are, it reads as torn, whatever it held.
  claim if after.all(byte => byte == 0) { shape.classify(page, slot, after) is :torn }
}
