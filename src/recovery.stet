// Recovery: which slot a version goes in, and what a store's slots say has been committed.
import ./rings { Label, Verdict, Versions }

part recovery_proofs

// What a slot was found to hold. It's *empty* if it has a *mark* in place of a version, and the
// two marks are `blank` and `vacated`. Only a page is called *unwritten*, if it's at version 0.
//
// `create` and `copy` make empty slots, and two things empty a slot later:
//
//   a wipe     A writer that opens the store marks each slot that has debris. It leaves the bytes
//              behind the mark.
//   an erase   `forget` marks each slot but the current version's, and puts zeros behind the mark.
//
// All four get their mark from `empty_slot`.
pub type Slot =
  | blank          // Empty, and its page was unwritten when it was marked.
  | vacated(Size)  // Empty, and its page had committed this version when it was marked.
  | torn           // Something that fails its checksum.
  | intact(Label)

// A committed version is gone, which no crash can cause.
pub data Damaged {}

// A page's versions take its slots in turn, so a new one replaces the oldest.
pub fn slot_for(version: Size, slot_count: Size) -> Size {
  require slot_count > 0

  version % slot_count
}

// Returns the newest intact version in a page's slots.
pub fn head(slots: [Slot]) -> Label? {
  claim if result is some(label) { slots.has(:intact(label)) and label.version > 0 }
  claim every slot in slots {
    if slot is :intact(label) { label.version <= (result?.version else 0) }
  }

  var newest: Label? = none
  for slot in slots {
    if slot is :intact(label) and label.version > (newest?.version else 0) { newest = label }
  }

  newest
}

// Returns the verdict on each page's head.
pub fn verdicts(pages: [List<Slot>]) -> List<Verdict> {
  claim result.size == pages.size

  // A head is judged unfinished exactly if it wasn't committed.
  claim every truth: Truth {
    if stands_for(pages, truth) {
      every page in 0..pages.size {
        (result[page] is :unfinished) == (head_version(pages[page]) > truth.committed[page])
      }
    }
  }

  // Whatever else is lost, a head that wasn't committed is judged unfinished.
  claim every truth: Truth {
    if has_true_labels(pages, truth) {
      every page in 0..pages.size {
        if head_version(pages[page]) > truth.committed[page] { result[page] is :unfinished }
      }
    }
  }

  // And one whose ring is all there isn't.
  claim every ring: List<Label> {
    if is_all_there(pages, ring) {
      every label in ring {
        if head_version(pages[label.page]) == label.version {
          result[label.page] is not :unfinished
        }
      }
    }
  }

  heads = pages.map(slots => head(slots))
  found = rings.judge(heads)
  prove every truth: Truth {
    if stands_for(pages, truth) {
      every page in 0..pages.size {
        (found[page] is :unfinished) == (head_version(pages[page]) > truth.committed[page])
      }
    }
  } by {
    verdicts_are_true(heads, found, truth)
  }

  prove every truth: Truth {
    if has_true_labels(pages, truth) {
      every page in 0..pages.size {
        if head_version(pages[page]) > truth.committed[page] { found[page] is :unfinished }
      }
    }
  } by {
    gaps_are_found(heads, found, truth)
  }

  prove every ring: List<Label> {
    if is_all_there(pages, ring) {
      every label in ring {
        if head_version(pages[label.page]) == label.version { found[label.page] is not :unfinished }
      }
    }
  } by {
    whole_ring_is_found(heads, found, ring)
  }

  found
}

// Only a head can be unfinished, so the version before it is committed.
fn committed_version(slots: [Slot], verdict: Verdict) -> Size {
  newest = head(slots) else return 0
  if verdict is :unfinished { newest.version - 1 } else { newest.version }
}

// Works out each page's committed version from its slots.
pub fn recover(pages: [List<Slot>]) -> Versions fails Damaged {
  claim never panics
  claim terminates
  claim if succeeds { result.by_page.size == pages.size }

  // Recovery finds just what was committed, and never takes a crash for damage.
  claim every truth: Truth {
    if stands_for(pages, truth) { succeeds and result.by_page == truth.committed }
  }

  // Whatever has been lost, it shows no version that wasn't committed.
  claim every truth: Truth {
    if succeeds and has_true_labels(pages, truth) {
      every page, version in result.by_page { version <= truth.committed[page] }
    }
  }

  // It never goes back past a ring that's all there.
  claim every ring: List<Label> {
    if succeeds and is_all_there(pages, ring) {
      every label in ring { label.version <= result.by_page[label.page] }
    }
  }

  // Each version that it shows is there, and counted no more versions than it shows.
  claim if succeeds {
    every page, version in result.by_page {
      version == 0 or any slot in pages[page] {
        slot is :intact(label) and label.version == version and label.total <= result.total
      }
    }
  }

  // A page is shown as unwritten only if its first slot has never been used.
  claim if succeeds {
    every page, version in result.by_page {
      if version == 0 { pages[page].first() == :blank }
    }
  }

  // No page goes back by more than one version from where a vacated slot says that it had got.
  claim if succeeds {
    every page, slots in pages {
      every slot in slots {
        if slot is :vacated(reached) { result.by_page[page] >= reached - 1 }
      }
    }
  }

  // The versions that it hides all have one total.
  claim if succeeds {
    any total: Int { hides_only(pages, result, total) }
  }

  found = verdicts(pages)
  by_page = List.filled_by(pages.size, page => committed_version(pages[page], found[page]))
  prove every truth: Truth {
    if stands_for(pages, truth) { by_page == truth.committed }
  }

  versions = Versions.of(by_page) else fail Damaged {}
  for page, slots in pages {
    if not is_accounted_for(slots, versions.by_page[page], versions.total) { fail Damaged {} }
    if are_next_two_slots_lost(slots, versions.by_page[page]) { fail Damaged {} }
    if has_mark_two_ahead(slots, versions.by_page[page]) { fail Damaged {} }
  }

  prove every truth: Truth {
    if stands_for(pages, truth) { hides_only(pages, versions, truth.unfinished_total) }
  }

  if not is_one_crash(pages, versions) { fail Damaged {} }
  versions
}

// A crash leaves writes of just one transaction, which would have come next. So any other version
// that's about to be hidden shows that a commit has been lost.
fn is_one_crash(pages: [List<Slot>], versions: Versions) -> Bool {
  proved require versions.by_page.size == pages.size
  claim if result {
    any total: Int { hides_only(pages, versions, total) }
  }

  claim every total: Int {
    if hides_only(pages, versions, total) { result }
  }

  total = first_hidden(pages, versions)?.total else 0
  for page, slots in pages {
    for slot in slots {
      if slot is :intact(label) and label.version > versions.by_page[page] {
        if label.total != total or not could_come_next(label, versions) { return false }
      }
    }
  }

  prove hides_only(pages, versions, total)
  true
}

fn first_hidden(pages: [List<Slot>], versions: Versions) -> Label? {
  proved require versions.by_page.size == pages.size
  claim if result is some(label) {
    any page, slots in pages {
      slots.has(:intact(label)) and label.version > versions.by_page[page]
    }
  } else {
    every page, slots in pages {
      every slot in slots {
        if slot is :intact(label) { label.version <= versions.by_page[page] }
      }
    }
  }

  for page, slots in pages {
    for slot in slots {
      if slot is :intact(label) and label.version > versions.by_page[page] { return label }
    }
  }

  none
}

// It links to a page's next version, and its transaction has no more writes than there are pages.
fn could_come_next(label: Label, versions: Versions) -> Bool {
  versions.by_page.get(label.next.page) == label.next.version - 1
    and label.total - versions.total <= versions.by_page.size
}

// If the disk spoils a committed version, its ring looks unfinished. But the versions then add up
// to less than a later transaction counted, which gives the damage away.
fn is_accounted_for(slots: [Slot], version: Size, total: Size) -> Bool {
  if version == 0 { return looks_unwritten(slots) }
  slots.any(slot => slot is :intact(label) and label.version == version and label.total <= total)
}

// Version 1 goes in slot 1. So if slot 0 has been used, the page has had a committed version.
fn looks_unwritten(slots: [Slot]) -> Bool {
  slots.first() == :blank and not slots.any(slot => slot is :vacated(_))
}

// The slots of the page's next two versions both have debris, and the second is torn. A crash
// reaches only the first, so both may have held commits.
fn are_next_two_slots_lost(slots: [Slot], version: Size) -> Bool {
  slots.size > 0
    and slots[(version + 1) % slots.size].is_debris(version)
    and slots[(version + 2) % slots.size] is :torn
}

// A mark says that the page had committed two or more versions past this one. Losing just the
// latest commit looks like a crash, but that takes a page back by only one.
fn has_mark_two_ahead(slots: [Slot], version: Size) -> Bool {
  slots.any(slot => slot is :vacated(reached) and reached > version + 1)
}

// Debris is what an unfinished transaction leaves, and it has to be wiped before the next commit.
// That commit may use the version number that a broken link names, and so close the ring.
pub fn Slot.is_debris(self, committed: Size) -> Bool {
  match self {
    :blank | :vacated(_) => false
    :torn => true
    :intact(label) => label.version > committed
  }
}

// What a slot becomes if it's emptied while its page is at this version. It may have held an old
// version. If it went back to blank, a page that then lost its one other version would look
// unwritten.
pub fn empty_slot(committed: Size) -> Slot {
  if committed == 0 { :blank } else { :vacated(committed) }
}

// What `copy` puts in a slot. The marks around a version keep its page from passing for unwritten,
// so losing that version is damage, and never looks like a crash in the page's first write.
pub fn copied_slot(versions: Versions, page: Size, slot: Size, slot_count: Size) -> Slot {
  require slot_count > 0

  version = versions.by_page.get(page) else return :blank
  if version > 0 and slot == slot_for(version, slot_count) {
    :intact(versions.copied_label(page))
  } else {
    empty_slot(version)
  }
}

// What has really happened to a store, which recovery can't see. `committed` has each page's
// committed version. For each page of an unfinished transaction, `links_to_gap` says how far along
// the ring there's a write that never arrived. `unfinished_total` is that transaction's total.
pub spec data Truth { committed: List<Int>, links_to_gap: List<Int>, unfinished_total: Int }

// The slots are ones that the engine could have left, if this is the truth. guarantees.stet proves
// that it holds of a new store, and after every commit, crash and wipe.
pub spec fn stands_for(pages: [List<Slot>], truth: Truth) -> Bool {
  has_true_labels(pages, truth)
    and truth.committed.sum() <= 1 << 56
    and every page, slots in pages {
      slots.size >= 2
        and holds_version(slots, truth.committed[page])
        and has_debris_only_next(slots, truth.committed[page])
        and has_true_marks(slots, truth.committed[page])
    }
}

// This much is still so after damage.
pub spec fn has_true_labels(pages: [List<Slot>], truth: Truth) -> Bool {
  truth.committed.size == pages.size and has_true_remains(pages, truth)
}

// And this much even if the last pages are cut off.
pub spec fn has_true_remains(pages: [List<Slot>], truth: Truth) -> Bool {
  pages.size <= truth.committed.size == truth.links_to_gap.size
    and (every version in truth.committed { version >= 0 })
    and every page, slots in pages {
      every slot in slots {
        if slot is :intact(label) {
          is_committed(page, label, truth) or leads_to_gap(page, label, truth)
        }
      }
    }
}

pub spec fn holds_version(slots: [Slot], version: Int) -> Bool {
  (version == 0 and slots.first() == :blank)
    or (version > 0
      and slots.size > 0
      and slots[version % slots.size] is :intact(label)
      and label.version == version)
}

pub spec fn has_debris_only_next(slots: [Slot], version: Int) -> Bool {
  every at, slot in slots {
    if slot is :torn or (slot is :intact(label) and label.version > version) {
      at == (version + 1) % slots.size
    }
  }
}

pub spec fn has_true_marks(slots: [Slot], version: Int) -> Bool {
  every slot in slots {
    if slot is :vacated(reached) { 0 < reached <= version }
  }
}

pub spec fn is_committed(page: Int, label: Label, truth: Truth) -> Bool {
  own = truth.committed.get(page) else return false
  next = truth.committed.get(label.next.page) else return false
  label.version <= own
    and label.next.version <= next
    and (label.next.version > 0 or (label.next.page == page and label.version > 0))
    and label.total <= truth.committed.sum()
}

pub spec fn leads_to_gap(page: Int, label: Label, truth: Truth) -> Bool {
  own = truth.committed.get(page) else return false
  next = truth.committed.get(label.next.page) else return false
  from_here = truth.links_to_gap.get(page) else return false
  from_next = truth.links_to_gap.get(label.next.page) else return false
  label.version == own + 1
    and label.next.version == next + 1
    and 0 <= from_next < from_here
    and label.total == truth.unfinished_total
    and truth.committed.sum() < label.total <= truth.committed.sum() + truth.committed.size
}

// Every version that's later than the one shown has this total, and could have come next.
pub spec fn hides_only(pages: [List<Slot>], shown: Versions, total: Int) -> Bool {
  every page, slots in pages {
    every slot in slots {
      if slot is :intact(label) and label.version > (shown.by_page.get(page) else 0) {
        label.total == total and could_come_next(label, shown)
      }
    }
  }
}

// Each of these labels is its page's only one for that version, and links to another of them.
pub spec fn is_all_there(pages: [List<Slot>], ring: [Label]) -> Bool {
  every label in ring {
    label.page < pages.size
      and label.version > 0
      and pages[label.page].has(:intact(label))
      and (every slot in pages[label.page] {
        if slot is :intact(other) and other.version == label.version { other == label }
      })
      and is_linked_within(label, ring)
  }
}

pub spec fn is_linked_within(label: Label, ring: [Label]) -> Bool {
  any next in ring {
    next.page == label.next.page and next.version == label.next.version
  }
}
