// The storage engine. Open a Reader to read pages, or a Writer to commit transactions as well.
//
//     var writer = store.open_to_write(path)
//     writer.commit(Map.of_pairs([(0, debit), (7, credit)]))
//     balance = writer.reader.read(7)
import file_details
import io
import ./guarantees { is_ring, is_spare, may_forget, may_settle }
import ./layout { Layout, sector_size }
import ./recovery { Damaged, Slot, slot_for }
import ./rings { Label, Versions }
import ./slot_file { BadFile, Place, SlotFile, erases, place_of, puts }
import ./turns

// The new contents of each page that a transaction writes.
pub type Transaction = Map<Size, List<u8>>

// A request that's refused changes nothing.
pub type Refusal =
  | no_such_page(page: Size, page_count: Size)
  | too_large(page: Size, page_size: Size)
  | version_not_kept(page: Size, version: Size)
  | must_reopen

pub Refusal is Shown {
  fn text(self) -> Text {
    match self {
      :no_such_page(page, count) => "there's no page {page}: the pages are 0 to {count - 1}"
      :too_large(page, size) => "page {page} can't hold more than {size.with_noun("byte", "bytes")}"
      :version_not_kept(page, version) => "the store doesn't have version {version} of page {page}"
      :must_reopen => "an earlier commit failed, so the store has to be opened again"
    }
  }
}

// The disk failed during a commit. The next opening finds either all of it or none of it.
pub data InDoubt { cause: io.Error }

pub type Reader { slots: SlotFile, pub readonly versions: Versions }
pub type Writer { pub readonly reader: Reader, is_in_doubt: Bool = false }

// Writes nothing, and so leaves any debris for the next writer.
pub fn open_to_read(path: Path) -> Reader {
  claim never uses files except [files.read, turns.wait, io.File.sync]

  // It shows what recovery finds in a scan, which comes after the lock and the flush.
  claim before SlotFile.scan(slots) {
    io.File.lock(slots.file, _, _) returned _ and io.File.sync called
  }

  claim if succeeds {
    any SlotFile.scan(_) returned scanned { recovery.recover(scanned) returned result.versions }
  }

  slots = open_flushed(path)
  versions = recovery.recover(slots.scan())
  Reader { slots, versions }
}

// Takes a reader's turn at the store's file.
pub fn open_flushed(path: Path) -> SlotFile {
  slots = slot_file.open_to_read(path)

  // A writer that was killed may have closed a ring that a power cut could still break. A
  // read-only disk has nothing to flush, and may refuse to try.
  slots.file.sync() catch io.Error { reason: :invalid | :read_only, .. } {}
  slots
}

pub fn open_to_write(path: Path) -> Writer {
  // No commit can start before the store is settled, and a damaged store is left as it is.
  claim if succeeds {
    any settle(_, scanned, settled) returned _ {
      SlotFile.scan returned scanned
        and recovery.recover(scanned) returned settled
        and settled == result.reader.versions
    }
  }

  claim before io.File.write_at(_, _, _) { recovery.recover returned _ }
  claim never uses files except [files.read, slot_file.open_to_write, io.sync_parent, settle]

  // No other run can change the store once it has been scanned.
  claim before SlotFile.scan(slots) { io.File.lock(slots.file, shared: false) returned _ }

  // The file's name is on the disk before the first commit.
  claim if succeeds and result.reader.versions.total == 0 { io.sync_parent returned _ }
  claim if succeeds {
    io.sync_parent returned _ or any SlotFile.scan(_) returned scanned { was_written_to(scanned) }
  }

  slots = slot_file.open_to_write(path)
  pages = slots.scan()
  versions = recovery.recover(pages)

  // Whoever made the file may have been killed before its name was on the disk. If the path is
  // a link, the file has a name of its own, which may be in another folder.
  if not has_commit(pages, versions) {
    io.sync_parent(path)
    io.sync_parent(file_details.resolve_link(path))
  }

  settle(slots, pages, versions)
  Writer { reader: Reader { slots, versions } }
}

// A store from `copy` has versions before its first commit.
fn has_commit(pages: [List<Slot>], versions: Versions) -> Bool {
  claim if result { versions.total > 0 and was_written_to(pages) }

  versions.total > 0 and pages.any(slots => {
    slots.any(slot => slot is :intact(label) and is_latest(label, versions))
  })
}

spec fn was_written_to(pages: [List<Slot>]) -> Bool {
  any slots in pages {
    any slot in slots { slot is :intact(label) and label.next.version > 0 }
  }
}

// The latest commit wrote it. A copied version has the store's total too, until the first commit,
// but it was on the disk before the file had its name.
fn is_latest(label: Label, versions: Versions) -> Bool {
  label.total == versions.total and not label.is_copied()
}

// Puts recovery's decisions on the disk, so that later commits can build on them.
fn settle(slots: SlotFile, pages: [List<Slot>], versions: Versions) {
  proved require versions.by_page.size == pages.size
  claim if succeeds { io.File.sync.calls.size == 1 and io.File.sync returned _ }

  // Every write is one that the model in guarantees.stet allows.
  claim never uses files except [
    SlotFile.rewrite,
    SlotFile.spoil,
    SlotFile.mark_empty,
    io.File.sync,
  ]
  claim before io.File.write_at(_, at, bytes) {
    any place: Place, value: Slot {
      puts(slots.layout, at, bytes, place, value) and is_settling(pages, versions, place, value)
    }
  }

  // All of the latest commit is written again before the flush, and no other version is.
  claim before io.File.sync(_) {
    every place: Place {
      if is_latest_at(pages, versions, place) { SlotFile.rewrite(_, place, _) returned _ }
    }
  }

  claim before SlotFile.rewrite(_, place, _) {
    is_latest_at(pages, versions, place) and io.File.sync never called
  }

  // All the debris is wiped, and nothing else is.
  claim before io.File.sync(_) {
    every place: Place {
      if is_debris_at(pages, versions, place) { SlotFile.spoil(_, place) returned _ }
    }
  }

  claim before SlotFile.spoil(_, place) { is_debris_at(pages, versions, place) }

  // Debris looks empty only once it's gone from the disk. If it were marked at once and the flush
  // failed, the next run would see nothing to wipe, and a restart would bring the debris back.
  claim before SlotFile.mark_empty(_, place, committed) {
    is_debris_at(pages, versions, place)
      and committed == versions.by_page[place.page]
      and io.File.sync returned _
  }

  debris = find_debris(pages, versions)
  rewrite_latest_commit(slots, pages, versions)
  for at, place in debris {
    invariant every done in debris[..at] { SlotFile.spoil(_, done) returned _ }

    slots.spoil(place)
  }

  slots.file.sync()
  for place in debris { slots.mark_empty(place, versions.by_page[place.page]) }
}

// The latest commit's flush may have failed. Its bytes would then still read back, but no later
// flush would save them.
fn rewrite_latest_commit(slots: SlotFile, pages: [List<Slot>], versions: Versions) {
  claim if succeeds {
    every place: Place {
      if is_latest_at(pages, versions, place) { SlotFile.rewrite(_, place, _) returned _ }
    }
  }

  for page, found in pages {
    for slot in 0..found.size {
      invariant every place: Place {
        if is_before(place, page, slot) and is_latest_at(pages, versions, place) {
          SlotFile.rewrite(_, place, _) returned _
        }
      }

      if found[slot] is :intact(label) and is_latest(label, versions) {
        slots.rewrite(Place { page, slot }, label)
      }
    }
  }
}

fn find_debris(pages: [List<Slot>], versions: Versions) -> List<Place> {
  claim every place: Place { result.has(place) == is_debris_at(pages, versions, place) }

  var debris = List<Place>()
  for page, found in pages {
    for slot in 0..found.size {
      invariant every place: Place {
        debris.has(place) == (is_before(place, page, slot) and is_debris_at(pages, versions, place))
      }

      if found[slot].is_debris(versions.by_page[page]) { debris.push(Place { page, slot }) }
    }
  }

  debris
}

spec fn is_before(place: Place, page: Int, slot: Int) -> Bool {
  place.page < page or (place.page == page and place.slot < slot)
}

spec fn slot_at(pages: [List<Slot>], place: Place) -> Slot? {
  (try pages.get(place.page)).get(place.slot)
}

spec fn is_debris_at(pages: [List<Slot>], versions: Versions, place: Place) -> Bool {
  versions.by_page.get(place.page) is some(committed)
    and slot_at(pages, place) is some(slot)
    and slot.is_debris(committed)
}

spec fn is_latest_at(pages: [List<Slot>], versions: Versions, place: Place) -> Bool {
  slot_at(pages, place) is some(:intact(label))
    and label.total == versions.total
    and label.next.version > 0
}

spec fn is_settling(pages: [List<Slot>], versions: Versions, place: Place, value: Slot) -> Bool {
  versions.by_page.get(place.page) is some(committed)
    and slot_at(pages, place) is some(was)
    and may_settle(was, committed, versions.total, value)
}

pub fn Reader.layout(self) -> Layout { @slots.layout }

// Returns the page's committed version, which is 0 if it has never been written.
pub fn Reader.version(self, page: Size) -> Size {
  @versions.by_page.get(page) else fail Refusal.no_such_page(page, @layout().page_count)
}

// Returns the page's committed contents.
pub fn Reader.read(self, page: Size) -> List<u8> {
  claim never uses files except [files.read]
  claim every file: List<u8> {
    if succeeds and io.holds(@slots.file.name, file) {
      @versions.by_page.get(page) is some(version) and @has_version(file, page, version, result)
    }
  }

  @read_version(page, @version(page))
}

spec fn Reader.has_version(self, file: [u8], page: Size, version: Size, contents: [u8]) -> Bool {
  if version == 0 { return contents.is_empty() }
  slot_file.has_version(@slots.layout, file, page, version, contents)
}

// Returns a committed version whose slot hasn't been reused yet. Version 0 is empty.
pub fn Reader.read_version(self, page: Size, version: Size) -> List<u8> {
  claim if succeeds {
    @versions.by_page.get(page) is some(newest) and version <= newest
  }

  // It returns the version that was asked for.
  claim never uses files except [files.read]
  claim every file: List<u8> {
    if succeeds and io.holds(@slots.file.name, file) { @has_version(file, page, version, result) }
  }

  // It refuses no committed version that's there, and says so if a page's newest isn't.
  claim every file: List<u8>, contents: List<u8> {
    if io.holds(@slots.file.name, file)
        and @has_version(file, page, version, contents)
        and @versions.by_page.get(page) is some(newest)
        and version <= newest {
      succeeds or fails io.Error or fails BadFile
    }
  }

  claim if @versions.by_page.get(page) == version { never fails Refusal }

  committed = @version(page)
  if version == 0 { return [] }
  if version <= committed and @slots.read_version(page, version) is some(contents) {
    return contents
  }

  if version == committed { fail Damaged {} }
  fail Refusal.version_not_kept(page, version)
}

// Fails if a commit would refuse to write this many bytes to this page.
pub fn Writer.check_write(self, page: Size, size: Size) {
  shape = @reader.layout()
  if page >= shape.page_count { fail Refusal.no_such_page(page, shape.page_count) }
  if size > shape.page_size { fail Refusal.too_large(page, shape.page_size) }
}

// Makes all of the transaction durable. After InDoubt, the store has to be opened again.
pub fn Writer.commit(edit self, transaction: Transaction) fails Refusal | InDoubt {
  // A commit costs one write for each page, and then one flush.
  claim if succeeds and transaction.size > 0 {
    io.File.sync.calls.size == 1 and io.File.sync returned _
  }

  claim if succeeds {
    io.File.write_at.calls.size == transaction.size and io.File.write_at never failed
  }

  claim before io.File.write_at(_, _, _) { io.File.sync never called }
  claim never uses files except [io.File.write_at, io.File.sync]

  // It writes only the next version of each page, with the contents that it was given.
  claim before SlotFile.write_version(_, label, contents) {
    (old @reader.versions.by_page).get(label.page) == label.version - 1
      and transaction.get(label.page) == contents
  }

  spec shape = (old @reader).layout()

  // Those are the writes of the model in guarantees.stet. Each puts a label of the transaction's
  // ring, with its link and its total, in that version's slot.
  claim before io.File.write_at(_, at, bytes) {
    any Versions.next_ring(_, _) returned ring {
      is_ring(old @reader.versions, transaction.keys(), ring) and any label in ring {
        puts(shape, at, bytes, place_of(shape, label), :intact(label))
          and layout.spells(bytes, label, transaction[label.page])
      }
    }
  }

  // The ring is closed before the flush.
  claim before io.File.sync(_) {
    any Versions.next_ring(_, _) returned ring {
      is_ring(old @reader.versions, transaction.keys(), ring)
        and every label in ring { SlotFile.write_version(_, label, _) returned _ }
    }
  }

  // It refuses only what it has to.
  claim (fails Refusal) == (old @is_in_doubt or not fits(shape, transaction))

  // Its pages move on by one version, and the others stay.
  claim if succeeds {
    every page, version in @reader.versions.by_page {
      (old @reader.versions.by_page).get(page)
        == version - if transaction.has(page) { 1 } else { 0 }
    }
  }

  // A failed commit isn't shown, and nothing is written on top of what it left.
  claim if fails { @reader.versions == old @reader.versions }
  claim if fails and io.File.write_at called { fails InDoubt and @is_in_doubt }
  claim if old @is_in_doubt { @is_in_doubt and io.File.write_at never called }

  if @is_in_doubt { fail Refusal.must_reopen }
  for page, contents in transaction { @check_write(page, contents.size) }
  if transaction.is_empty() { return }

  pages = transaction.keys()
  @is_in_doubt = true
  {
    // allow(slow-guard): checking the page numbers once more costs nothing beside writing them.
    ring = @reader.versions.next_ring(pages)
    prove is_ring(@reader.versions, pages, ring)
    for at, label in ring {
      invariant every done in ring[..at] { SlotFile.write_version(_, done, _) returned _ }

      @reader.slots.write_version(label, transaction[label.page])
    }

    @reader.slots.file.sync()
  } catch cause {
    fail InDoubt { cause }
  }

  @reader.versions.advance(pages)
  @is_in_doubt = false
}

spec fn fits(shape: Layout, transaction: Transaction) -> Bool {
  every page, contents in transaction {
    page < shape.page_count and contents.size <= shape.page_size
  }
}

// Erases all that the page has held but its committed version, which is already on the disk.
pub fn Writer.forget(self, page: Size) {
  spec shape = @reader.layout()

  // Every write is one that the model in guarantees.stet allows, in one of this page's slots.
  claim never uses files except [SlotFile.erase, io.File.sync]
  claim before io.File.write_at(_, at, bytes) {
    @reader.versions.by_page.get(page) is some(version) and any slot: Size, value: Slot {
      erases(shape, at, bytes, Place { page, slot }, value)
        and may_forget(slot, shape.slot_count, version, value)
    }
  }

  // Whatever the model allows, none of them reaches the version that the page shows.
  claim before io.File.write_at(_, at, bytes) {
    if @reader.versions.by_page.get(page) is some(version) and version > 0 {
      kept = shape.offset(page, version % shape.slot_count)
      at + bytes.size <= kept or kept + shape.slot_size() <= at
    }
  }

  // No write could tear until all the marks are on the disk.
  claim before io.File.write_at(_, at, bytes) {
    (at % 512 == 0 and bytes.size == 512)
      or erase_others(_, page, @reader.version(page), 512) returned _
  }

  // It succeeds only once all of every other slot has been erased and flushed.
  claim if succeeds {
    erase_others(@reader.slots, page, @reader.version(page), shape.slot_size()) returned _
  }

  // It refuses only what it has to, and then writes nothing.
  claim (fails Refusal) == (@is_in_doubt or page >= @reader.versions.by_page.size)
  claim if fails Refusal(_) { io.File.write_at never called }

  if @is_in_doubt { fail Refusal.must_reopen }
  committed = @reader.version(page)

  // The marks reach the disk first, since a write of one sector can't tear. If whole slots went at
  // once, a power cut could leave two of them torn, and that's taken for damage.
  erase_others(@reader.slots, page, committed, sector_size)
  erase_others(@reader.slots, page, committed, @reader.layout().slot_size())
}

// Erases the first `size` bytes of each slot but the committed version's, and flushes. It skips
// none that looks empty: a wipe or a torn write leaves contents behind a mark, and after a failed
// flush the disk may have bytes that no read shows.
fn erase_others(slots: SlotFile, page: Size, committed: Size, size: Size) {
  claim if succeeds { io.File.sync.calls.size == 1 and io.File.sync returned _ }
  claim before io.File.write_at(_, _, _) { io.File.sync never called }
  claim before io.File.sync(_) {
    every slot: Size {
      if is_spare(slot, slots.layout.slot_count, committed) {
        SlotFile.erase(_, Place { page, slot }, committed, size) returned _
      }
    }
  }

  for slot in 0..slots.layout.slot_count {
    invariant every done: Size {
      if done < slot and is_spare(done, slots.layout.slot_count, committed) {
        SlotFile.erase(_, Place { page, slot: done }, committed, size) returned _
      }
    }

    if committed > 0 and slot == slot_for(committed, slots.layout.slot_count) { continue }
    slots.erase(Place { page, slot }, committed, size)
  }

  slots.file.sync()
}
