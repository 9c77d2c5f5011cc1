// Rescue: what's known to have committed in a store that recovery refuses, and what may be lost.
//
// A transaction starts only once every unfinished write has been wiped, and its total is higher
// than that of any that committed. So only the versions with the highest total can be unfinished.
import ./recovery { Damaged, Slot, Truth, has_true_remains }
import ./rings { Label }

// The decisions on the pages that were scanned. The file was cut off before any others.
pub type Rescue { pub readonly page_count: Size, pub readonly kept: List<Size>, listed: List<Bool> }

// The version that the page gets, which is 0 if it's left unwritten.
pub fn Rescue.version(self, page: Size) -> Size { @kept.get(page) else 0 }

// The page may have lost a commit.
pub fn Rescue.is_listed(self, page: Size) -> Bool { @listed.get(page) else true }

// `pages` has what's left of a store of `page_count` pages, each of which had `slot_count` slots.
pub fn decide(
  pages: [List<Slot>],
  page_count: Size,
  slot_count: Size,
  has_right_size: Bool,
) -> Rescue {
  require pages.size <= page_count
  claim result.page_count == page_count and result.kept.size == pages.size
  claim every page, version in result.kept { is_there(pages[page], version) }

  // Whatever has been lost, it keeps no version that wasn't committed.
  claim every truth: Truth {
    if has_true_remains(pages, truth) {
      every page, version in result.kept { version <= truth.committed[page] }
    }
  }

  claim keeps_enough(pages, result.kept)

  // It lists just the pages that are suspect, or every page if a version is missing and none is.
  claim every page: Size {
    result.is_listed(page)
      == (is_suspect(pages, slot_count, has_right_size, result.kept, page)
        or (recovery.recover(pages) fails Damaged and every each in 0..page_count {
          not is_suspect(pages, slot_count, has_right_size, result.kept, each)
        }))
  }

  kept = newest_known(pages)
  var listed = find_losses(pages, slot_count, kept)
  if not has_right_size { listed[count_anchored(pages, slot_count)..].fill(true) }

  // If no slot shows whose version is missing, it may be any page's.
  lists_nothing = listed.size == page_count and not listed.has(true)
  if lists_nothing and lacks_a_version(pages) { listed.fill(true) }
  Rescue { page_count, kept, listed }
}

fn lacks_a_version(pages: [List<Slot>]) -> Bool {
  _ = recovery.recover(pages) catch Damaged(_) { return true }
  false
}

// Something in the file shows that this page may have lost a commit.
spec fn is_suspect(
  pages: [List<Slot>],
  slot_count: Int,
  has_right_size: Bool,
  kept: [Size],
  page: Int,
) -> Bool {
  slots = pages.get(page) else return true
  version = kept.get(page) else return true
  shows_loss(slots, slot_count, version)
    or has_later_link(pages, page, version)
    or not (has_right_size or is_anchored(pages, slot_count, page))
}

pub spec fn is_there(slots: [Slot], version: Int) -> Bool {
  version == 0 or any slot in slots { slot is :intact(label) and label.version == version }
}

// No page falls below a version that was copied, or that a later transaction's version vouches for.
spec fn keeps_enough(pages: [List<Slot>], kept: [Size]) -> Bool {
  kept.size == pages.size and every page, slots in pages {
    every slot in slots {
      if slot is :intact(label)
          and (label.next.version == 0 or has_total_above(pages, label.total))
          and not has_stranger(pages, label) {
        label.version <= kept[page]
      }
    }
  }
}

spec fn has_total_above(pages: [List<Slot>], total: Int) -> Bool {
  any slots in pages {
    any slot in slots { slot is :intact(label) and label.total > total }
  }
}

spec fn has_stranger(pages: [List<Slot>], label: Label) -> Bool {
  any slot in (pages.get(label.next.page) else []) {
    slot is :intact(named) and named.version == label.next.version and named.total != label.total
  }
}

// A slot is torn or cut off, or has a version or a mark that's later than the one kept.
pub spec fn shows_loss(slots: [Slot], slot_count: Int, kept: Int) -> Bool {
  slots.size < slot_count or any slot in slots {
    slot is :torn
      or (slot is :intact(label) and label.version > kept)
      or (slot is :vacated(reached) and reached > kept)
  }
}

pub spec fn has_later_link(pages: [List<Slot>], page: Int, kept: Int) -> Bool {
  any slots in pages { links_past(slots, page, kept) }
}

spec fn links_past(slots: [Slot], page: Int, kept: Int) -> Bool {
  any slot in slots {
    slot is :intact(label) and label.next.page == page and label.next.version > kept
  }
}

// The page has no slot after the file's last intact version. A version is intact only in its own
// slot, so it shows that nothing before it has moved. An empty slot could have come from anywhere.
pub spec fn is_anchored(pages: [List<Slot>], slot_count: Int, page: Int) -> Bool {
  any later, slots in pages {
    any at, slot in slots {
      slot is :intact(_) and (later > page or (later == page and at + 1 == slot_count))
    }
  }
}

fn count_anchored(pages: [List<Slot>], slot_count: Size) -> Size {
  claim result <= pages.size
  claim every page: Size { (page < result) == is_anchored(pages, slot_count, page) }

  page = pages.find_last_where(slots => slots.any(slot => slot is :intact(_))) else return 0
  if pages[page].get(slot_count - 1) is some(:intact(_)) { page + 1 } else { page }
}

// Returns each page's newest intact version that's known to have committed.
fn newest_known(pages: [List<Slot>]) -> List<Size> {
  claim keeps_enough(pages, result)
  claim every page, version in result { is_there(pages[page], version) }
  claim every truth: Truth {
    if has_true_remains(pages, truth) {
      every page, version in result { version <= truth.committed[page] }
    }
  }

  latest = latest_total(pages)
  heads = pages.map(slots => head_with_total(slots, latest))
  verdicts = rings.judge(heads)
  prove every truth: Truth {
    if has_true_remains(pages, truth) {
      every page in 0..pages.size {
        if heads[page] is some(label) and label.version > truth.committed[page] {
          verdicts[page] is :unfinished
        }
      }
    }
  } by {
    recovery.gaps_are_found(heads, verdicts, truth)
  }

  List.filled_by(pages.size, page => {
    in_ring = if verdicts[page] is :closed { heads[page] } else { none }
    newest_in(pages, pages[page], latest, in_ring)
  })
}

// `in_ring` is the page's version from the latest transaction, if all of that ring is intact.
fn newest_in(pages: [List<Slot>], slots: [Slot], latest: Size, in_ring: Label?) -> Size {
  claim result == 0 or any slot in slots {
    slot is :intact(label) and label.version == result and is_known(label, latest, in_ring)
  }

  claim every slot in slots {
    if slot is :intact(label) and is_known(label, latest, in_ring) {
      label.version <= result or has_stranger(pages, label)
    }
  }

  var newest: Size = 0
  for slot in slots {
    :intact(label) = slot else continue
    if is_known(label, latest, in_ring) and not names_a_stranger(pages, label) {
      newest = max(newest, label.version)
    }
  }

  newest
}

fn is_known(label: Label, latest: Size, in_ring: Label?) -> Bool {
  in_ring == label or label.total < latest or label.is_copied()
}

fn latest_total(pages: [List<Slot>]) -> Size {
  claim not has_total_above(pages, result)
  claim result == 0 or has_total_above(pages, result - 1)

  var latest: Size = 0
  for slots in pages {
    for slot in slots {
      if slot is :intact(label) { latest = max(latest, label.total) }
    }
  }

  latest
}

fn head_with_total(slots: [Slot], total: Size) -> Label? {
  head = try recovery.head(slots)
  if head.total == total { head } else { none }
}

// Another transaction wrote the version that this one links to. That happens only if the disk has
// undone a wipe, and then a later transaction doesn't show that this one finished.
fn names_a_stranger(pages: [List<Slot>], label: Label) -> Bool {
  slots = pages.get(label.next.page) else return false
  slots.any(slot => {
    slot is :intact(named) and named.version == label.next.version and named.total != label.total
  })
}

fn find_losses(pages: [List<Slot>], slot_count: Size, kept: [Size]) -> List<Bool> {
  require kept.size == pages.size
  claim result.size == pages.size
  claim every page, version in kept {
    result[page]
      == (shows_loss(pages[page], slot_count, version) or has_later_link(pages, page, version))
  }

  var has_loss = List.filled_by(pages.size, page => {
    pages[page].size < slot_count or pages[page].any(slot => may_be_later(slot, kept[page]))
  })

  for from, slots in pages {
    for at, slot in slots {
      invariant every page, version in kept {
        has_loss[page]
          == (shows_loss(pages[page], slot_count, version)
            or has_later_link(pages[..from], page, version)
            or links_past(slots[..at], page, version))
      }

      :intact(label) = slot else continue
      if kept.get(label.next.page) is some(version) and label.next.version > version {
        has_loss[label.next.page] = true
      }
    }
  }

  has_loss
}

// The slot has, or may have had, word of a later version of its page than this one.
fn may_be_later(slot: Slot, kept: Size) -> Bool {
  match slot {
    :blank => false
    :vacated(reached) => reached > kept
    :torn => true
    :intact(label) => label.version > kept
  }
}
