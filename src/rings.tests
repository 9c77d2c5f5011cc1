// Makes the pages' heads from (version, next page, next version). Version 0 is an unwritten page.
fn heads_of(rows: [(Size, Size, Size)]) -> List<Label?> {
  List.filled_by(rows.size, page => {
    (version, next_page, next_version) = rows[page]
    next = Link { page: next_page, version: next_version }
    if version == 0 { none } else { Label { page, version, next, total: 0 } }
  })
}

test "each write names the next, and the last names the first" {
  var versions = Versions.of([4, 0, 7]) else panic("the total is small")
  expect versions.next_ring([2, 0]) == [
    Label { page: 2, version: 8, next: Link { page: 0, version: 5 }, total: 13 },
    Label { page: 0, version: 5, next: Link { page: 2, version: 8 }, total: 13 },
  ]
  expect versions.next_ring([1])
    == [Label { page: 1, version: 1, next: Link { page: 1, version: 1 }, total: 12 }]
  expect versions.next_ring([]).is_empty()

  versions.advance([2, 0])
  expect versions.by_page == [5, 0, 8] and versions.total == 13
}

expect Versions.of([1 << 56, 1]) is none

test "a ring with all of its writes is closed" {
  expect judge(heads_of([(1, 2, 3), (0, 0, 0), (3, 0, 1), (5, 3, 5)]))
    == [:closed, :unwritten, :closed, :closed]
}

test "a ring that reuse has broken is told from one that never closed" {
  // Pages 0 and 1 lead to version 2 of page 2, which is in neither store.
  expect judge(heads_of([(1, 1, 1), (1, 2, 2), (9, 2, 9)])) == [:superseded, :superseded, :closed]
  expect judge(heads_of([(1, 1, 1), (1, 2, 2), (1, 2, 1)])) == [:unfinished, :unfinished, :closed]
}

// Follows the links from one page, and remembers nothing.
fn plain_verdict(rows: [(Size, Size, Size)], start: Size) -> Verdict {
  if rows[start].0 == 0 { return :unwritten }
  var page = start
  for _ in 0..rows.size {
    (_, next_page, wanted) = rows[page]
    found = if next_page < rows.size { rows[next_page].0 } else { 0 }
    if found == 0 or found < wanted { return :unfinished }
    if found > wanted { return :superseded }
    page = next_page
  }

  :closed
}

type Small = Int where 0 <= it <= 3

test "any links at all are judged as a plain walk judges them" (
  small: List<(Small, Small, Small)>,
) {
  rows = small.map(row => (Size(row.0), Size(row.1), Size(row.2)))
  expect judge(heads_of(rows)) == List.filled_by(rows.size, page => plain_verdict(rows, page))
}
