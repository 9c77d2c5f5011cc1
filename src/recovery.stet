// Recovery: which slot a version goes in, and what a store's slots say has been committed.
import ./rings { Label, Verdict, Versions }

// What a slot was found to hold. A torn slot is one that fails its checksum.
pub type Slot = blank | torn | intact(Label)

// A committed version is gone, which no crash can cause.
pub data Damaged {}

// A page's versions take its slots in turn, so a new one replaces the oldest.
pub fn slot_for(version: Size, slot_count: Size) -> Size {
  require slot_count > 0

  version % slot_count
}

// Returns the newest intact version in a page's slots.
pub fn head(slots: [Slot]) -> Label? {
  var newest: Label? = none
  for slot in slots {
    if slot is :intact(label) and label.version > (newest?.version else 0) { newest = label }
  }

  newest
}

// Returns the verdict on each page's head.
pub fn verdicts(pages: [List<Slot>]) -> List<Verdict> {
  rings.judge(pages.map(slots => head(slots)))
}

// Only a head can be unfinished, so the version before it is committed.
fn committed_version(slots: [Slot], verdict: Verdict) -> Size {
  newest = head(slots) else return 0
  if verdict is :unfinished { newest.version - 1 } else { newest.version }
}

// Works out each page's committed version from its slots.
pub fn recover(pages: [List<Slot>]) -> Versions fails Damaged {
  found = verdicts(pages)
  by_page = List.filled_by(pages.size, page => committed_version(pages[page], found[page]))
  versions = Versions.of(by_page) else fail Damaged {}
  for page, slots in pages {
    if not is_accounted_for(slots, versions.by_page[page], versions.total) { fail Damaged {} }
  }

  versions
}

// If the disk spoils a committed version, its ring looks unfinished. But the versions then add up
// to less than a later transaction counted, which gives the damage away.
fn is_accounted_for(slots: [Slot], version: Size, total: Size) -> Bool {
  version == 0
    or slots.any(
      slot => slot is :intact(label) and label.version == version and label.total <= total
    )
}

// Debris is what an unfinished transaction leaves, and it has to be wiped before the next commit.
// That commit may use the version number that a broken link names, and so close the ring.
pub fn Slot.is_debris(self, committed: Size) -> Bool {
  match self {
    :blank => false
    :torn => true
    :intact(label) => label.version > committed
  }
}
