// The lemmas behind recovery's claims.
part of recovery

spec fn head_version(slots: List<Slot>) -> Int { head(slots)?.version else 0 }

// A page's head is its committed version, or else the next one, which leads to a missing write.
spec fn is_true_head(page: Int, found: Label?, truth: Truth) -> Bool {
  label = found else return truth.committed.get(page) == 0
  (is_committed(page, label, truth) and truth.committed.get(page) == label.version)
    or leads_to_gap(page, label, truth)
}

// The verdict at the gap passes back along the links.
proof fn gap_is_found(heads: [Label?], found: [Verdict], truth: Truth, page: Size) {
  require found.size == heads.size <= Size.max_items(),
    truth.committed.size == heads.size,
    truth.links_to_gap.size == heads.size
  require every each in 0..heads.size {
    is_true_head(each, heads[each], truth) and rings.follows_link(heads, found, each)
  }

  require page < heads.size, heads[page] is some(label) and leads_to_gap(page, label, truth)
  claim found[page] is :unfinished
  decreases truth.links_to_gap[page]

  if heads[page] is some(label)
      and heads[label.next.page] is some(next)
      and leads_to_gap(label.next.page, next, truth) {
    gap_is_found(heads, found, truth, label.next.page)
  }
}

proof fn verdicts_are_true(heads: [Label?], found: [Verdict], truth: Truth) {
  require truth.committed.size == heads.size, truth.links_to_gap.size == heads.size
  require every page in 0..heads.size { is_true_head(page, heads[page], truth) }
  require rings.judge(heads) returns _, rings.judge(heads) == found
  claim every page in 0..heads.size {
    (found[page] is :unfinished) == ((heads[page]?.version else 0) > truth.committed[page])
  }

  prove every page in 0..heads.size {
    if (heads[page]?.version else 0) > truth.committed[page] { found[page] is :unfinished }
  } by {
    gap_is_found(heads, found, truth, page)
  }

  // The committed heads link only to one another, or to versions that have been superseded.
  committed = SpecSet.of(
    range_list(0, heads.size).filter(page => (heads[page]?.version else 0) == truth.committed[page])
  )
  prove every page in 0..heads.size {
    committed.has(page) == ((heads[page]?.version else 0) == truth.committed[page])
  }

  prove rings.has_no_gap(heads, committed)
}
