// The lemmas behind recovery's claims.
part of recovery

spec fn head_version(slots: List<Slot>) -> Int { head(slots)?.version else 0 }

// A page's head is its committed version, or else the next one, which leads to a missing write.
spec fn is_true_head(page: Int, found: Label?, truth: Truth) -> Bool {
  label = found else return truth.committed.get(page) == 0
  (is_committed(page, label, truth) and truth.committed.get(page) == label.version)
    or leads_to_gap(page, label, truth)
}

pub spec fn has_true_label(page: Int, found: Label?, truth: Truth) -> Bool {
  label = found else return true
  is_committed(page, label, truth) or leads_to_gap(page, label, truth)
}

// The verdict at the gap passes back along the links.
proof fn gap_is_found(heads: [Label?], found: [Verdict], truth: Truth, page: Size) {
  require found.size == heads.size <= Size.max_items(),
    heads.size <= truth.committed.size == truth.links_to_gap.size
  require every each in 0..heads.size {
    has_true_label(each, heads[each], truth) and rings.follows_link(heads, found, each)
  }

  require page < heads.size, heads[page] is some(label) and leads_to_gap(page, label, truth)
  claim found[page] is :unfinished
  decreases truth.links_to_gap[page]

  if heads[page] is some(label)
      and label.next.page < heads.size
      and heads[label.next.page] is some(next)
      and leads_to_gap(label.next.page, next, truth) {
    gap_is_found(heads, found, truth, label.next.page)
  }
}

pub proof fn gaps_are_found(heads: [Label?], found: [Verdict], truth: Truth) {
  require heads.size <= truth.committed.size == truth.links_to_gap.size
  require every page in 0..heads.size { has_true_label(page, heads[page], truth) }
  require rings.judge(heads) returns _, rings.judge(heads) == found
  claim every page in 0..heads.size {
    if heads[page] is some(label) and label.version > truth.committed[page] {
      found[page] is :unfinished
    }
  } by {
    gap_is_found(heads, found, truth, page)
  }
}

proof fn verdicts_are_true(heads: [Label?], found: [Verdict], truth: Truth) {
  require truth.committed.size == heads.size, truth.links_to_gap.size == heads.size
  require every page in 0..heads.size { is_true_head(page, heads[page], truth) }
  require rings.judge(heads) returns _, rings.judge(heads) == found
  claim every page in 0..heads.size {
    (found[page] is :unfinished) == ((heads[page]?.version else 0) > truth.committed[page])
  }

  gaps_are_found(heads, found, truth)

  // The committed heads link only to one another, or to versions that have been superseded.
  committed = SpecSet.of(
    range_list(0, heads.size).filter(page => (heads[page]?.version else 0) == truth.committed[page])
  )
  prove every page in 0..heads.size {
    committed.has(page) == ((heads[page]?.version else 0) == truth.committed[page])
  }

  prove rings.has_no_gap(heads, committed)
}

proof fn whole_ring_is_found(heads: [Label?], found: [Verdict], ring: [Label]) {
  require rings.judge(heads) returns _, rings.judge(heads) == found
  require every label in ring {
    label.page < heads.size
      and heads[label.page] is some(newest)
      and (newest == label or newest.version > label.version)
      and is_linked_within(label, ring)
  }

  claim every label in ring {
    if heads[label.page] == label { found[label.page] is not :unfinished }
  }

  // The ring's heads link only to one another, or to versions that have been superseded.
  group = SpecSet.of(range_list(0, heads.size).filter(page => is_head_in(heads, page, ring)))
  prove every page in 0..heads.size { group.has(page) == is_head_in(heads, page, ring) }
  prove rings.has_no_gap(heads, group)
}

spec fn is_head_in(heads: [Label?], page: Int, ring: [Label]) -> Bool {
  0 <= page < heads.size and heads[page] is some(label) and ring.has(label)
}
