// Looks at a store's slots without changing them, even if the store is damaged.
import io
import ./layout { Layout }
import ./recovery { Damaged, Slot }
import ./rings { Label, Verdict }
import ./slot_file { BadFile, SlotFile }
import ./store { Refusal }

pub data NotDamaged {}

table describe_verdict(verdict: Verdict) -> Str {
  :unwritten  => "unwritten"
  :closed     => "committed, ring closed"
  :superseded => "committed, ring superseded"
  :unfinished => "unfinished"
}

fn describe_version(label: Label, is_head: Bool, verdict: Verdict) -> Text {
  state = if is_head { describe_verdict(verdict) } else { "committed" }
  "version {label.version} -> page {label.next.page} version {label.next.version}, {state}"
}

data Scan { shape: Layout, pages: List<List<Slot>>, has_right_size: Bool }

// The lock ends when this returns, so that a pager doesn't hold up writers.
fn scan(path: Path) -> Scan {
  slots = slot_file.open_to_read(path)
  Scan { shape: slots.layout, pages: slots.scan_remains(), has_right_size: slots.has_right_size() }
}

// Prints a line for each slot that isn't empty, and then fails if the store is damaged.
pub fn print_slots(path: Path) {
  Scan { shape, pages, has_right_size } = scan(path)
  verdicts = recovery.verdicts(pages)
  io.with_stdout(add => {
    add("pages: {shape.page_count}, page size: {shape.page_size}, slots: {shape.slot_count}\n")
    for page, slots in pages {
      head = recovery.head(slots)
      for at, slot in slots {
        description: Text = match slot {
          :blank | :vacated(_) => continue
          :torn => "torn"
          :intact(label) => describe_version(label, head == label, verdicts[page])
        }

        add("page {page} slot {at} at byte {shape.offset(page, at)}: {description}\n")
      }
    }
  })

  if not has_right_size { fail BadFile.wrong_size }
  _ = recovery.recover(pages)
}

// Returns any intact version from a damaged store, where there's no telling what had committed. A
// sound store is refused, so that its unfinished transaction stays invisible.
pub fn salvage(path: Path, page: Size, version: Size) -> List<u8> {
  slots = slot_file.open_to_read(path)
  if page >= slots.layout.page_count { fail Refusal.no_such_page(page, slots.layout.page_count) }
  if not is_damaged(slots) { fail NotDamaged {} }
  slots.read_version(page, version) else fail Refusal.version_not_kept(page, version)
}

fn is_damaged(slots: SlotFile) -> Bool {
  if not slots.has_right_size() { return true }
  _ = recovery.recover(slots.scan()) catch Damaged(_) { return true }
  false
}
