// Stores in the first format, which `create` no longer makes, so their bytes are spelled out here.
import server/scenarios { CommandResult, run_command }
import /src/main { failed, flip_byte, printed, store_bytes, succeed, with_machine }

// The seven numbers that start a header or a slot, as layout.stet lists them, and any contents.
pub data Sector { at: Size, numbers: [u64; 7], text: Text = "" }

// A file of the first format, which has zeros everywhere else.
pub fn older_file(size: Size, sectors: [Sector]) -> List<u8> {
  var bytes = List.filled(size, u8(0))
  for sector in sectors {
    for i, number in sector.numbers { bytes.store_le64(sector.at + 8 * i, number) }
    bytes[sector.at + 56..sector.at + 56 + sector.text.size].copy_from(sector.text)
  }

  bytes[..8].copy_from("RINGSTO1")
  bytes
}

pub fn header(checksum: u64, pages: u64, page_size: u64, slots: u64) -> Sector {
  Sector { at: 8, numbers: [checksum, pages, page_size, slots, 0, 0, 0] }
}

pub const three_pages = header(0x2547_7f4b_1057_331e, 3, 43, 2)
pub const five_pages = header(0x4559_7611_2400_3157, 5, 57, 2)

// The first version of a page, from a transaction of one write.
pub fn lone(at: Size, checksum: u64, page: u64, total: u64, text: Str) -> Sector {
  Sector { at, numbers: [checksum, page, 1, page, 1, total, u64(text.size)], text }
}

// What `put db -t 0=ann:333 -t 1=bo:134` wrote to a new store with two slots for each page.
const first_commit: List<Sector> = [
  Sector { at: 4608, numbers: [0x1e57_1b7e_5e14_4605, 0, 1, 1, 1, 2, 7], text: "ann:333" },
  Sector { at: 5632, numbers: [0x3328_6527_0871_2841, 1, 1, 0, 1, 2, 6], text: "bo:134" },
]

fn store_with_one_commit() -> List<u8> { older_file(7168, first_commit + [three_pages]) }

// Its second transaction has a write to page 1, and a torn one to page 2.
pub fn store_with_a_torn_write() -> List<u8> {
  var bytes = older_file(
    7168,
    first_commit + [
      three_pages,
      Sector { at: 5120, numbers: [0x3056_394b_0718_3e22, 1, 2, 2, 1, 4, 5], text: "cy:10" },
    ],
  )

  bytes[6656..6660].copy_from("junk")
  bytes
}

// Its last transaction has a write to page 2, and lacks the one to page 3.
pub fn store_with_a_lost_write() -> List<u8> {
  older_file(
    9216,
    first_commit + [
      five_pages,
      Sector { at: 4096, numbers: [0x3674_4908_2810_6711, 0, 2, 1, 2, 5, 6], text: "ann:82" },
      Sector { at: 5120, numbers: [0x4539_3135_3173_2b18, 1, 2, 0, 2, 5, 6], text: "bo:145" },
      Sector { at: 6144, numbers: [0x5045_6b75_4b5e_0422, 2, 2, 3, 2, 8, 5], text: "cy:58" },
      lone(6656, 0x2861_5933_6135_0412, 2, 3, "cy:233"),
      lone(7680, 0x395c_1033_5229_170a, 3, 6, "di:701"),
    ],
  )
}

test "a store in the first format opens and takes commits" with scenarios {
  with_machine(() => {
    scenarios.write_file("db", store_with_one_commit())
    expect run_command("run db", input: "get 0\nget 2\nput 2 cy:5\nput 0 ann:1\ncommit\n")
      == printed("ann:333\n\ncommitted\n")
    expect run_command("run db", input: "get 0\nget 1\nget 2\n") == printed("ann:1\nbo:134\ncy:5\n")
  })
}

test "a store in the first format is wiped with zeros, and keeps its header" with scenarios {
  with_machine(() => {
    scenarios.write_file("db", store_with_one_commit())
    flip_byte(6656)
    expect run_command("inspect db").stdout.contains("page 2 slot 1 at byte 6656: torn")
    succeed("run db")
    expect store_bytes() == store_with_one_commit()
  })
}

test "an older store with a torn write is sound, and every command treats it so" with scenarios {
  with_machine(() => {
    scenarios.write_file("db", store_with_a_torn_write())
    expect run_command("inspect db") == printed("""
      pages: 3, page size: 43, slots: 2
      page 0 slot 1 at byte 4608: version 1 -> page 1 version 1, committed, ring superseded
      page 1 slot 0 at byte 5120: version 2 -> page 2 version 1, unfinished
      page 1 slot 1 at byte 5632: version 1 -> page 0 version 1, committed
      page 2 slot 1 at byte 6656: torn

      """)
    expect run_command("salvage db 1 2")
      == failed(1, "the store isn't damaged, so read it with get")
    expect run_command("put db -t 1=x -f 1=note") == failed(2, "page 1 is given twice")
    succeed("put db -t 2=a=b -f 0=note")

    not_committed = failed(1, "line 5: the input ended before the last writes were committed")
    expect run_command("run db", input: "get 0\nget 1\nget 2\nput 1 5%25%0A\nget 1\n")
      == CommandResult { ..not_committed, stdout: "from%0Aa file\nbo:134\na=b\n5%25%0A\n" }
    expect run_command("copy db small --page-size 10")
      == failed(1, "page 0 has 11 bytes, which wouldn't fit")
  })
}
