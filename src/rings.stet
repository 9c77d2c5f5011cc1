// Rings: how a transaction's writes are linked, and how following the links shows whether it
// finished.
//
// Each page counts its versions from 1. The engine writes a version only when the one before it is
// committed and on the disk, and when nothing is left of any unfinished transaction. So a link to a
// version that has a successor is a link into a transaction that finished.

// Names one version of one page.
pub data Link { page: Size, version: Size }

// What a version says about itself.
pub data Label {
  page: Size,
  version: Size,
  next: Link,   // The next write of its transaction. The last one names the first.
  total: Size,  // The sum of all the pages' version numbers, once its transaction has committed.
}

// The committed version of each page, which is 0 if it has never been written.
pub type Versions { pub readonly by_page: List<Size>, pub readonly total: Size }
  claim @total == @by_page.sum()

// Returns none if the versions add up to more than a store can count.
pub fn Versions.of(take by_page: List<Size>) -> Versions? {
  var total: Size = 0
  for version in by_page { total = try Size.of(total + version) }
  Versions { by_page, total }
}

// Labels the writes of a transaction on these pages, no two of which may be the same.
pub fn Versions.next_ring(self, pages: [Size]) -> List<Label> {
  require every page in pages { page < @by_page.size }

  List.filled_by(pages.size, i => {
    next = pages[if i + 1 < pages.size { i + 1 } else { 0 }]
    Label {
      page: pages[i],
      version: @by_page[pages[i]] + 1,
      next: Link { page: next, version: @by_page[next] + 1 },
      total: @total + pages.size,
    }
  })
}

// Notes that a transaction on these pages has committed.
pub fn Versions.advance(edit self, pages: [Size]) {
  require every page in pages { page < @by_page.size }

  for page in pages {
    @by_page[page] += 1
    @total += 1
  }
}

// Where the links lead from a page's newest version, which is called its head.
pub type Verdict =
  | unwritten   // The page has no version.
  | closed      // They come back around, so every write is there.
  | superseded  // They reach a page that has been written again since, so the ring had closed.
  | unfinished  // They reach a write that never arrived.

type Step = on_to(Size) | stop(Verdict)

// Follows one link. It compares version numbers and never looks for the version that's named, so
// it doesn't matter whether that one's slot has been reused.
fn step(heads: [Label?], page: Size) -> Step {
  require page < heads.size

  head = heads[page] else return :stop(:unwritten)
  if head.next.page >= heads.size { return :stop(:unfinished) }
  found = heads[head.next.page] else return :stop(:unfinished)
  if found.version < head.next.version { return :stop(:unfinished) }
  if found.version > head.next.version { return :stop(:superseded) }
  :on_to(head.next.page)
}

// Gives the verdict on each page's head, and follows each link just once.
pub fn judge(heads: [Label?]) -> List<Verdict> {
  // A walk that comes back to a page of its own finds the `closed` that it started with. One that
  // joins an earlier walk finds that walk's verdict.
  var verdicts = List.filled(heads.size, Verdict.closed)
  var is_seen = List.filled(heads.size, false)
  for start in 0..heads.size {
    var walk = List<Size>(), next: Step = :on_to(start)
    while next is :on_to(page) and not is_seen[page] {
      is_seen[page] = true
      walk.push(page)
      next = step(heads, page)
    }

    verdict = match next {
      :on_to(page) => verdicts[page]
      :stop(reached) => reached
    }

    for page in walk { verdicts[page] = verdict }
  }

  verdicts
}
