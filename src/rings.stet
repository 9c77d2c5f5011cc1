// Rings: how a transaction's writes are linked, and how following the links shows whether it
// finished.
//
// Each page counts its versions from 1. The engine writes a version only when the one before it is
// committed and on the disk, and when nothing is left of any unfinished transaction. So a link to a
// version that has a successor is a link into a transaction that finished.

// Names one version of one page.
pub data Link { page: Size, version: Size }

// What a version says about itself.
pub data Label {
  page: Size,
  version: Size,
  next: Link,   // The next write of its transaction. The last one names the first.
  total: Size,  // The sum of all the pages' version numbers, once its transaction has committed.
}

// A version that `copy` wrote belongs to no ring. It names version 0, which no transaction writes.
pub fn Label.is_copied(self) -> Bool { @next.version == 0 }

// The committed version of each page, which is 0 if it has never been written.
pub type Versions { pub readonly by_page: List<Size>, pub readonly total: Size }
  claim @total == @by_page.sum()

// Returns none if the versions add up to more than a store can count.
pub fn Versions.of(take by_page: List<Size>) -> Versions? {
  claim (result is not none) == (old by_page.sum() <= 1 << 56)
  claim if result is some(versions) { versions.by_page == old by_page }

  var total: Size = 0
  for version in by_page { total = try Size.of(total + version) }
  Versions { by_page, total }
}

// Labels the writes of a transaction on these pages, no two of which may be the same.
pub fn Versions.next_ring(self, pages: [Size]) -> List<Label> {
  require every page in pages { page < @by_page.size }
  claim result.size == pages.size
  claim every i, label in result {
    label.page == pages[i]
      and label.version == @by_page[pages[i]] + 1
      and label.total == @total + pages.size
  }

  // Each write names the next, and the last names the first.
  claim every i, label in result {
    label.next.page == pages[if i + 1 < pages.size { i + 1 } else { 0 }]
      and label.next.version == @by_page[label.next.page] + 1
  }

  List.filled_by(pages.size, i => {
    next = pages[if i + 1 < pages.size { i + 1 } else { 0 }]
    Label {
      page: pages[i],
      version: @by_page[pages[i]] + 1,
      next: Link { page: next, version: @by_page[next] + 1 },
      total: @total + pages.size,
    }
  })
}

// Labels a page's version in a copy. Its link is to a version that it has itself superseded, so no
// other page's fate can undo it. Its total counts the whole copy, so it shows if another page is
// lost.
pub fn Versions.copied_label(self, page: Size) -> Label {
  require page < @by_page.size

  Label { page, version: @by_page[page], next: Link { page, version: 0 }, total: @total }
}

// Notes that a transaction on these pages has committed.
pub fn Versions.advance(edit self, pages: [Size]) {
  require every page in pages { page < @by_page.size }
  claim @total == old @total + pages.size and @by_page.size == old @by_page.size
  claim every page, version in @by_page {
    version == (old @by_page)[page] + pages.count(each => each == page)
  }

  for page in pages {
    @by_page[page] += 1
    @total += 1
  }
}

// Where the links lead from a page's newest version, which is called its head.
pub type Verdict =
  | unwritten   // The page has no version.
  | closed      // They come back around, so every write is there.
  | superseded  // They reach a page that has been written again since, so the ring had closed.
  | unfinished  // They reach a write that never arrived.

type Step = on_to(Size) | stop(Verdict)

// Follows one link. It compares version numbers and never looks for the version that's named, so
// it doesn't matter whether that one's slot has been reused.
fn step(heads: [Label?], page: Size) -> Step {
  require page < heads.size

  head = heads[page] else return :stop(:unwritten)
  if head.next.page >= heads.size { return :stop(:unfinished) }
  found = heads[head.next.page] else return :stop(:unfinished)
  if found.version < head.next.version { return :stop(:unfinished) }
  if found.version > head.next.version { return :stop(:superseded) }
  :on_to(head.next.page)
}

// Gives the verdict on each page's head, and follows each link just once.
pub fn judge(heads: [Label?]) -> List<Verdict> {
  claim result.size == heads.size

  // A head shares the verdict of the one that it names.
  claim every page in 0..heads.size { follows_link(heads, result, page) }

  // A head is unfinished only if its links lead to a missing write.
  claim every group: SpecSet<Int> {
    if has_no_gap(heads, group) {
      every page, verdict in result {
        if group.has(page) { verdict is not :unfinished }
      }
    }
  }

  // A walk that comes back to a page of its own finds the `closed` that it started with. One that
  // joins an earlier walk finds that walk's verdict.
  var verdicts = List.filled(heads.size, Verdict.closed)
  var is_seen = List.filled(heads.size, false)
  for start in 0..heads.size {
    invariant every page in 0..start { is_seen[page] }
    invariant every page in 0..heads.size {
      if is_seen[page] { follows_link(heads, verdicts, page) }
    }

    invariant every page in 0..heads.size {
      if is_seen[page] and step(heads, page) is :on_to(to) { is_seen[to] }
    }

    (walk, end) = walk_from(heads, start, edit is_seen)
    verdict = match end {
      :on_to(page) => verdicts[page]
      :stop(reached) => reached
    }

    spec earlier = verdicts
    for at, page in walk {
      invariant every other in 0..heads.size {
        verdicts[other] == if walk[..at].has(other) { verdict } else { earlier[other] }
      }

      verdicts[page] = verdict
    }
  }

  verdicts
}

// Follows links until they stop or reach a page that has been seen. Returns the pages that it
// passed, and the step that ended it.
fn walk_from(heads: [Label?], start: Size, edit is_seen: [Bool]) -> (List<Size>, Step) {
  require start < heads.size, is_seen.size == heads.size
  claim is_walk(heads, result.0, result.1, old is_seen, is_seen)
  claim is_seen[start] and if result.1 is :on_to(page) { is_seen[page] }

  var walk = List<Size>(), next: Step = :on_to(start)
  while next is :on_to(page) and not is_seen[page] {
    // What has been walked so far is a walk that ends at `next`.
    invariant is_walk(heads, walk, next, old is_seen, is_seen)
    invariant is_seen[start] or next == :on_to(start)
    decreases is_seen.count(seen => not seen)

    is_seen[page] = true
    walk.push(page)
    next = step(heads, page)
  }

  (walk, next)
}

pub spec fn follows_link(heads: [Label?], verdicts: [Verdict], page: Size) -> Bool {
  require page < heads.size, verdicts.size == heads.size

  match step(heads, page) {
    :on_to(next) => verdicts[page] == verdicts[next]
    :stop(verdict) => verdicts[page] == verdict
  }
}

spec fn stays_within(next: Step, group: SpecSet<Int>) -> Bool {
  match next {
    :on_to(page) => group.has(page)
    :stop(verdict) => verdict is not :unfinished
  }
}

// No link leads out of this group of pages, or to a missing write.
pub spec fn has_no_gap(heads: [Label?], group: SpecSet<Int>) -> Bool {
  every page in 0..heads.size {
    if group.has(page) { stays_within(step(heads, page), group) }
  }
}

// `walk` has the pages that were newly seen, and the links from any of them lead to `end`.
spec fn is_walk(
  heads: [Label?],
  walk: [Size],
  end: Step,
  was_seen: [Bool],
  is_seen: [Bool],
) -> Bool {
  was_seen.size == heads.size
    and is_seen.size == heads.size
    and (if end is :on_to(page) { page < heads.size })
    and (every page, seen in is_seen { seen == (was_seen[page] or walk.has(page)) })
    and (every page in walk {
      page < heads.size
        and not was_seen[page]
        and (step(heads, page) == end or (step(heads, page) is :on_to(next) and walk.has(next)))
    })
    and every group: SpecSet<Int> {
      if has_no_gap(heads, group) {
        every page in walk {
          if group.has(page) { stays_within(end, group) }
        }
      }
    }
}
