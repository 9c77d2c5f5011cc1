// Rescue: what's known to have committed in a store that recovery refuses, and what may be lost.
//
// A transaction starts only once every unfinished write has been wiped, and its total is higher
// than that of any that committed. So only the versions with the highest total can be unfinished.
import ./recovery { Slot }
import ./rings { Label }

// The decisions on the pages that were scanned. The file may have been cut off before the others.
pub type Rescue { pub readonly kept: List<Size>, is_in_doubt: List<Bool> }

// The version that the page gets, which is 0 if it's left unwritten.
pub fn Rescue.version(self, page: Size) -> Size { @kept.get(page) else 0 }

// The page may have lost a commit.
pub fn Rescue.is_listed(self, page: Size) -> Bool { @is_in_doubt.get(page) else true }

// A page with fewer slots than `slot_count` has had the rest cut off.
pub fn decide(pages: [List<Slot>], slot_count: Size) -> Rescue {
  kept = newest_known(pages)
  Rescue { kept, is_in_doubt: find_doubts(pages, slot_count, kept) }
}

// Returns each page's newest intact version that's known to have committed.
fn newest_known(pages: [List<Slot>]) -> List<Size> {
  latest = latest_total(pages)
  heads = pages.map(slots => head_with_total(slots, latest))
  verdicts = rings.judge(heads)
  List.filled_by(pages.size, page => {
    var newest: Size = 0
    for slot in pages[page] {
      :intact(label) = slot else continue
      has_whole_ring = heads[page] == label and verdicts[page] is :closed
      is_known = label.is_copied() or label.total < latest or has_whole_ring
      if is_known and not names_a_stranger(pages, label) { newest = max(newest, label.version) }
    }

    newest
  })
}

fn latest_total(pages: [List<Slot>]) -> Size {
  var latest: Size = 0
  for slots in pages {
    for slot in slots {
      if slot is :intact(label) { latest = max(latest, label.total) }
    }
  }

  latest
}

fn head_with_total(slots: [Slot], total: Size) -> Label? {
  head = try recovery.head(slots)
  if head.total == total { head } else { none }
}

// Another transaction wrote the version that this one links to. That happens only if the disk has
// undone a wipe, and then a later transaction doesn't show that this one finished.
fn names_a_stranger(pages: [List<Slot>], label: Label) -> Bool {
  slots = pages.get(label.next.page) else return false
  slots.any(slot => {
    slot is :intact(named) and named.version == label.next.version and named.total != label.total
  })
}

fn find_doubts(pages: [List<Slot>], slot_count: Size, kept: [Size]) -> List<Bool> {
  require kept.size == pages.size

  var is_in_doubt = List.filled_by(pages.size, page => {
    pages[page].size < slot_count or pages[page].any(slot => may_be_later(slot, kept[page]))
  })

  for slots in pages {
    for slot in slots {
      :intact(label) = slot else continue
      if kept.get(label.next.page) is some(version) and label.next.version > version {
        is_in_doubt[label.next.page] = true
      }
    }
  }

  is_in_doubt
}

// The slot has, or may have had, word of a later version of its page than this one.
fn may_be_later(slot: Slot, kept: Size) -> Bool {
  match slot {
    :blank => false
    :vacated(reached) => reached > kept
    :torn => true
    :intact(label) => label.version > kept
  }
}
