// Looks at a store's slots without changing them, even if the store is damaged.
import io
import ./recovery
import ./rings { Label, Verdict }
import ./slot_file
import ./store { Refusal }
import ./survey { Survey }

pub data NotDamaged {}

table describe_verdict(verdict: Verdict) -> Str {
  :unwritten  => "unwritten"
  :closed     => "committed, ring closed"
  :superseded => "committed, ring superseded"
  :unfinished => "unfinished"
}

fn describe_version(label: Label, is_head: Bool, verdict: Verdict) -> Text {
  state = if is_head { describe_verdict(verdict) } else { "committed" }
  "version {label.version} -> page {label.next.page} version {label.next.version}, {state}"
}

// The lock ends when this returns, so that a pager doesn't hold up writers.
fn survey_store(path: Path) -> Survey { survey.of(slot_file.open_to_read(path)) }

// Prints a line for each slot that isn't empty, and then fails if the store is damaged.
pub fn print_slots(path: Path) {
  found = survey_store(path)
  Survey { shape, pages, .. } = found
  verdicts = recovery.verdicts(pages)
  io.with_stdout(add => {
    add("pages: {shape.page_count}, page size: {shape.page_size}, slots: {shape.slot_count}\n")
    for page, slots in pages {
      head = recovery.head(slots)
      for at, slot in slots {
        description: Text = match slot {
          :blank | :vacated(_) => continue
          :torn => "torn"
          :intact(label) => describe_version(label, head == label, verdicts[page])
        }

        add("page {page} slot {at} at byte {shape.offset(page, at)}: {description}\n")
      }
    }
  })

  _ = found.check()
}

// Returns any intact version from a damaged store, where there's no telling what had committed. A
// sound store is refused, so that its unfinished transaction stays invisible.
pub fn salvage(path: Path, page: Size, version: Size) -> List<u8> {
  slots = slot_file.open_to_read(path)
  if page >= slots.layout.page_count { fail Refusal.no_such_page(page, slots.layout.page_count) }
  if not survey.is_damaged(slots) { fail NotDamaged {} }
  slots.read_version(page, version) else fail Refusal.version_not_kept(page, version)
}
