// Copies a store's committed pages into a new store, one page at a time.
import io
import ./layout { Format, Layout }
import ./recovery { Damaged }
import ./rings { Versions }
import ./slot_file { SlotFile }
import ./store

// A store that's being copied, and the version to take of each page. It keeps writers out.
type Source { slots: SlotFile, versions: Versions }

fn open_source(path: Path) -> Source {
  slots = store.open_flushed(path)
  versions = recovery.recover(slots.scan())
  Source { slots, versions }
}

fn Source.read(self, page: Size) -> List<u8> {
  @slots.read_version(page, @versions.by_page[page]) else fail Damaged {}
}

// The bytes of one slot of the copy.
fn Source.slot_bytes(self, shape: Layout, page: Size, slot: Size) -> List<u8> {
  match recovery.copied_slot(@versions, page, slot, shape.slot_count) {
    :intact(label) => shape.encode_slot(label, @read(page))
    :vacated(reached) => shape.vacated_slot(reached)
    else => shape.blank_slot()
  }
}

// Makes a store at `to` with the committed version of each page of the one at `from`.
pub fn copy_store(from: Path, to: Path) {
  source = open_source(from)
  shape = Layout { ..source.slots.layout, format: Format.marked }

  // Waiting for another store's lock could take forever while the source is locked, since that
  // store may be the source itself, or one that's being copied the other way.
  if io.stat(to) is some(found) and found.size > 0 { fail io.error(to, :exists) }

  slot_file.create_with(to, shape, add => {
    for page in 0..shape.page_count {
      for slot in 0..shape.slot_count { add(source.slot_bytes(shape, page, slot)) }
    }
  })
}
