const small = Layout { page_count: 3, page_size: 600, slot_count: 2 }
const sample = Label { page: 2, version: 5, next: Link { page: 1, version: 7 }, total: 300 }

test "slots fill whole sectors, and follow one another" {
  expect Layout { ..small, page_size: 456 }.slot_size() == 512
  expect Layout { ..small, page_size: 457 }.slot_size() == 1024
  expect small.offset(0, 0) == 4096 and small.offset(0, 1) == 5120 and small.offset(1, 0) == 6144
  expect small.file_size() == 10_240
  expect Layout { page_count: 1 << 32, page_size: 1 << 24, slot_count: 32 }.file_size() < 1 << 62
}

test "a slot's bytes, worked by hand" {
  bytes = small.encode_slot(sample, "hi")
  expect bytes[8..56].load_le64s(number => number) == [2, 5, 1, 7, 300, 2]
  expect bytes[56..] == concat(["hi", List.filled(966, u8(0))])
  expect bytes.le64(0) == xxh.xxh64(bytes[8..])
}

test "a header reads back" (layout: Layout) {
  expect decode_header(layout.encode_header()) == layout
}

type Contents = List<u8> where it.size <= 600

test "a version reads back" (next: Link, total: Size, contents: Contents) {
  label = Label { ..sample, next, total }
  bytes = small.encode_slot(label, contents)
  expect small.decode_slot(2, 1, bytes) == Version { label, contents }
  expect small.classify(2, 1, bytes) == :intact(label)
}

test "a change to any byte is noticed" {
  var slot = small.encode_slot(sample, "hi"), header = small.encode_header()
  for at in 0..slot.size {
    slot[at] ^= 1
    expect small.classify(2, 1, slot) == :torn
    slot[at] ^= 1
  }

  for at in 0..header.size {
    header[at] ^= 1
    expect decode_header(header) is none
    header[at] ^= 1
    expect decode_header(header[..at]) is none
  }
}

test "a version that was written to the wrong place is torn" {
  bytes = small.encode_slot(sample, "hi")
  expect small.classify(1, 1, bytes) == :torn and small.classify(2, 0, bytes) == :torn
}

test "a slot with its own format's mark is blank, whatever follows" {
  (format, own, other) = each<(Format, u8, u8)>((:unmarked, 0, 0xfd), (:marked, 0xfd, 0))
  shape = Layout { ..small, format }
  expect shape.classify(0, 0, concat([List.filled(56, own), "left over"])) == :blank
  expect shape.classify(0, 0, concat([List.filled(56, other), "left over"])) == :torn
}

test "a vacated slot notes its page's version, and is torn if any byte of that label changes" {
  var label = Format.marked.vacated(300)
  expect label[..40] == [u8(0xfe); 40] and label[40..].load_le64s(n => n) == [300, ~u64(300)]
  expect small.classify(0, 0, label) == :vacated(300)
  label[each(0..56)] ^= 1
  expect small.classify(0, 0, label) == :torn
}

test "in the first format, it notes only that the page has been written" {
  label = Format.unmarked.vacated(300)
  expect label == [u8(0xfe); 56]
  expect Layout { ..small, format: :unmarked }.classify(0, 0, label) == :vacated(1)
}

test "a header can't be damaged into the other format's" {
  (format, other) = each((Format.unmarked, Format.marked), (Format.marked, Format.unmarked))
  var header = Layout { ..small, format }.encode_header()
  header[..8].copy_from(other.magic)
  expect decode_header(header) is none
}
