// What a store's file holds even if it's damaged, and the one test of whether it is.
import ./layout { Layout }
import ./recovery { Damaged, Slot }
import ./rings { Versions }
import ./slot_file { BadFile, SlotFile }

pub data Survey { shape: Layout, pages: List<List<Slot>>, has_right_size: Bool }

pub fn of(slots: SlotFile) -> Survey {
  Survey {
    shape: slots.layout,
    pages: slots.scan_remains(),
    has_right_size: slots.has_right_size(),
  }
}

// Returns the committed versions. If the store is damaged, it fails just as opening it would.
pub fn Survey.check(self) -> Versions fails BadFile | Damaged {
  if not @has_right_size { fail BadFile.wrong_size }
  recovery.recover(@pages)
}

// Returns none if the store is damaged.
pub fn Survey.sound_versions(self) -> Versions? {
  @check() catch _ { none }
}

// A wrong size is answer enough, so such a file isn't read. It may be large, or have a bad block.
pub fn is_damaged(slots: SlotFile) -> Bool {
  not slots.has_right_size() or of(slots).sound_versions() is none
}
