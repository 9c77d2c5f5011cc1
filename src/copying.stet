// Copies a store's committed pages into a new store, one page at a time.
import cli
import io
import ./access
import ./layout { Layout, PageCount, PageSize, SlotCount }
import ./new_file { Draft }
import ./recovery { Damaged }
import ./rescue { Rescue }
import ./rings { Versions }
import ./slot_file { SlotFile }
import ./store
import ./survey
import ./turns

// With its last line, a piece is under the 4,096 bytes that a pipe takes whole or not at all. So a
// signal needn't wait for the rest of one.
const list_piece_size = 4000

pub data Options {
  pages: PageCount? = none,  // how many pages it has, if not as many as STORE
  page_size: PageSize? = none,  // the most bytes that a page holds, if not as in STORE
  slots: SlotCount? = none,  // how many versions a page keeps, if not as in STORE
  rescue: Bool = false,  // copy a damaged STORE too, and list the pages that may have lost a commit
}

Options is cli.Cli

fn Options.layout(self, source: Layout) -> Layout {
  claim result.format is :marked

  Layout {
    page_count: @pages else source.page_count,
    page_size: @page_size else source.page_size,
    slot_count: @slots else source.slot_count,
  }
}

// The lowest written page that the copy has no room for.
pub type Misfit = left_out(page: Size) | too_large(page: Size, size: Size)

pub Misfit is Shown {
  fn text(self) -> Text {
    match self {
      :left_out(page) => "page {page} has been written, so it can't be left out"
      :too_large(page, size) => "page {page} has {size} bytes, which wouldn't fit"
    }
  }
}

// A store that's being copied, and the version to take of each page. It keeps writers out.
// Only a damaged one has a `rescue`.
type Source { slots: SlotFile, versions: Versions, rescue: Rescue? = none }

fn open_source(path: Path, may_rescue: Bool) -> Source {
  claim never uses files except [files.read, turns.wait, io.File.sync]
  claim before io.File.read_at(file, _, _) {
    io.File.lock(file, _, _) returned _ and io.File.sync called
  }

  // It takes the versions that recovery finds, or else, if it may, those that a rescue keeps.
  claim if succeeds {
    if result.rescue is some(rescued) {
      may_rescue and rescue.decide returned rescued and result.versions.by_page == rescued.kept
    } else {
      recovery.recover returned result.versions
    }
  }

  // If recovery finds that a committed version is missing, the list isn't empty.
  claim every SlotFile.scan_remains(_) returned pages {
    if succeeds and recovery.recover(pages) fails Damaged(_) {
      result.rescue is some(decided)
        and decided.page_count == result.slots.layout.page_count
        and any page in 0..decided.page_count { decided.is_listed(page) }
    }
  }

  slots = store.open_flushed(path)
  if not may_rescue {
    versions = recovery.recover(slots.scan())
    return Source { slots, versions }
  }

  found = survey.of(slots)
  if found.sound_versions() is some(versions) { return Source { slots, versions } }

  decided =
    rescue.decide(found.pages, found.shape.page_count, found.shape.slot_count, found.has_right_size)
  Source { slots, versions: Versions.of(decided.kept) else fail Damaged {}, rescue: decided }
}

fn Source.read(self, page: Size) -> List<u8> {
  @slots.read_version(page, @versions.by_page[page]) else fail Damaged {}
}

fn Source.check_fit(self, shape: Layout) {
  claim if succeeds {
    every page, version in @versions.by_page { version == 0 or page < shape.page_count }
  }

  has_smaller_pages = shape.page_size < @slots.layout.page_size
  for page, version in @versions.by_page {
    if version == 0 { continue }
    if page >= shape.page_count { fail Misfit.left_out(page) }
    if has_smaller_pages {
      size = @read(page).size
      if size > shape.page_size { fail Misfit.too_large(page, size) }
    }
  }
}

// The bytes of one slot of the copy.
fn Source.encode_copied_slot(self, shape: Layout, page: Size, slot: Size) -> List<u8> {
  require shape.format is :marked

  // They read back as the slot that the model in guarantees.stet starts from.
  claim if succeeds {
    result.size == shape.slot_size()
      and shape.classify(page, slot, result)
        == recovery.copied_slot(@versions, page, slot, shape.slot_count)
  }

  // A version has the contents that it has in the source.
  claim never uses files except [files.read]
  claim every file: List<u8> {
    if succeeds
        and io.holds(@slots.file.name, file)
        and shape.decode_slot(page, slot, result) is some(found)
        and shape.classify(page, slot, result) is :intact(_) {
      slot_file.has_version(@slots.layout, file, page, found.label.version, found.contents)
    }
  }

  match recovery.copied_slot(@versions, page, slot, shape.slot_count) {
    :intact(label) => shape.encode_slot(label, @read(page))
    :vacated(reached) => shape.encode_empty(reached, shape.slot_size())
    else => shape.encode_empty(committed: 0, shape.slot_size())
  }
}

// Adds all the bytes of the copy.
fn Source.write_copy(self, shape: Layout, add: fn([u8]) fails io.Error) {
  add(shape.encode_header())
  for page in 0..shape.page_count {
    for slot in 0..shape.slot_count { add(@encode_copied_slot(shape, page, slot)) }
  }
}

// It doesn't use `io.with_stdout`, which would choose the exit code if the output were lost.
fn print_list(decided: Rescue) {
  var lines = ""
  for page in 0..decided.page_count {
    if decided.is_listed(page) {
      lines.add("page {page}: kept version {decided.version(page)}\n")
    }

    if lines.size >= list_piece_size {
      io.write_stdout(lines)
      lines.clear()
    }
  }

  if not lines.is_empty() { io.write_stdout(lines) }
}

// Makes a store at `to` with the committed version of each page of the one at `from`.
pub fn copy_store(from: Path, to: Path, options: Options = Options {}) {
  // It changes no file but by making the new store, which has room for every written page's number.
  claim never uses files except [
    files.read,
    turns.wait,
    io.File.sync,
    new_file.draft,
    Draft.publish_after,
  ]

  claim before new_file.draft(path, size, _, _) {
    path == to and any Source.check_fit(_, shape) returned _ { size == shape.file_size() }
  }

  claim before Source.write_copy(_, shape, _) {
    shape.format is :marked and Source.check_fit(_, shape) returned _
  }

  // The new store's permissions come from the old one's.
  claim before new_file.draft(_, _, permissions, _) {
    permissions is :copied(original)
      and any open_source(_, _) returned opened { access.of(opened.slots.file) returned original }
  }

  source = open_source(from, options.rescue)
  shape = options.layout(source.slots.layout)
  source.check_fit(shape)

  // Waiting for another store's lock could take forever while the source is locked, since that
  // store may be the source itself, or one that's being copied the other way.
  if io.stat(to) is some(found) and found.size > 0 { fail io.error(to, :exists) }

  permissions = new_file.Permissions.copied(access.of(source.slots.file))
  draft = new_file.draft(to, shape.file_size(), permissions, add => source.write_copy(shape, add))
  Source { slots, rescue: decided, .. } = take source
  rescued = decided else return draft.publish()

  // Close the store first. Whoever reads the list could otherwise wait for it forever, behind a
  // writer. No writer changes a damaged store.
  _ = take slots
  draft.publish_after(() => print_list(rescued))
}
