// These tests rescue slots in memory, and know what really happened to them.
import random
import ./recovery { Fate, World }
import ./rings { Link }

// `order` says when each label was written, and `copied` has those that came from a copy.
data History { world: World, order: Map<Label, Int>, copied: Set<Label> }

fn intact_labels(pages: [List<Slot>]) -> List<Label> {
  pages.flat_map(slots => slots.filter_map(slot => if slot is :intact(label) {
    label
  } else {
    none
  }))
}

fn random_history(edit rng: random.Rng, slot_count: Size) -> History {
  is_copy = rng.below(2) == 0
  versions = List.filled_by(4, _ => Size(if is_copy { rng.below(4) } else { 0 }))
  var world = World.copy_of(versions, slot_count)
  copied = intact_labels(world.pages)
  var order = Map.of(copied, label => (label, 0))
  for turn in 1..=rng.below(9) {
    var written = [Size(0), 1, 2, 3].filter(_ => rng.below(2) == 0)
    rng.shuffle(edit written)
    writes = written.map(page => (page, if rng.below(5) == 0 { Fate.lost } else { :lands }))
    for label in world.attempt(writes) {
      if world.pages[label.page].has(:intact(label)) { order[label] = turn }
    }
  }

  History { world, order, copied: Set.of(copied) }
}

// Cuts the file off after this many slots.
fn cut(pages: [List<Slot>], slots_left: Size) -> List<List<Slot>> {
  slots = pages.flat_map(each => each)
  slots.first_items(slots_left).chunks(pages[0].size).map(each => copy each)
}

// A plain model, from the words of the requirements. It never looks at a total.
fn History.is_known(self, label: Label, labels: [Label]) -> Bool {
  if @copied.has(label) or labels.any(other => @order[other] > @order[label]) { return true }
  var at = label
  for _ in labels {
    link = at.next
    at = labels.first_where(next => Link { page: next.page, version: next.version } == link)
      else return false
    if at == label { return true }
  }

  false
}

// Returns each page's kept version, and whether it's listed.
fn History.model(self, damaged: [List<Slot>], has_right_size: Bool) -> List<(Size, Bool)> {
  answers = List.filled_by(@world.pages.size, page => @model_page(damaged, has_right_size, page))
  if answers.any(((_, is_listed)) => is_listed) { return answers }
  _ = recovery.recover(damaged) catch Damaged(_) { return answers.map(((kept, _)) => (kept, true)) }
  answers
}

fn History.model_page(
  self,
  damaged: [List<Slot>],
  has_right_size: Bool,
  page: Size,
) -> (Size, Bool) {
  labels = intact_labels(damaged)
  own = labels.filter(label => label.page == page)
  kept = own.filter(label => @is_known(label, labels)).map(label => label.version).max() else 0
  slots = damaged.get(page) else []
  last_intact = damaged.flat_map(each => each).find_last_where(slot => slot is :intact(_)) else -1
  is_listed = slots.has(:torn)
    or (not has_right_size and (page + 1) * @world.pages[page].size - 1 > last_intact)
    or slots.size < @world.pages[page].size
    or own.any(label => label.version > kept)
    or labels.any(label => label.next.page == page and label.next.version > kept)
    or slots.any(slot => slot is :vacated(reached) and reached > kept)
  (kept, is_listed)
}

test "a rescue agrees with a plain model, keeps nothing unfinished, and lists each loss" (
  seed: u64,
) {
  var rng = random.new(seed)
  for _ in 0..50 {
    slot_count = 2 + rng.below(3)
    history = random_history(edit rng, slot_count)

    // A slot that goes blank is one of an older store that's zeroed, or one whose bytes are put
    // back.
    may_go_blank = rng.below(3) == 0
    var damaged = copy history.world.pages
    for _ in 0..rng.below(6) {
      loss: Slot = if may_go_blank and rng.below(2) == 0 { :blank } else { :torn }
      damaged[rng.below(4)][rng.below(slot_count)] = loss
    }

    // A file that's too long has all of its slots.
    has_right_size = rng.below(2) == 0
    if not has_right_size and rng.below(3) > 0 { damaged = cut(damaged, rng.below(4 * slot_count)) }
    rescue = decide(damaged, 4, slot_count, has_right_size)
    expected = history.model(damaged, has_right_size)
    for page, committed in history.world.committed {
      expect (rescue.version(page), rescue.is_listed(page)) == expected[page]
      expect rescue.version(page) <= committed
      expect may_go_blank or rescue.is_listed(page) or rescue.version(page) == committed
    }
  }
}

fn listed(rescue: Rescue) -> List<Size> { [Size(0), 1, 2].filter(page => rescue.is_listed(page)) }

test "an unfinished transaction vouches for the one before it, but isn't kept" {
  var world = World(3, 2)
  world.attempt([(0, :lands), (1, :lands)])
  world.attempt([(2, :lands), (1, :lost)])
  world.pages[1][1] = :torn
  rescue = decide(world.pages, 3, 2, has_right_size: true)
  expect rescue.kept == [1, 0, 0] and listed(rescue) == [1, 2]
}

test "a backup with one spoiled page loses only that page" {
  var world = World.copy_of([3, 1, 2], 2)
  world.pages[1][1] = each(Slot.torn, :blank)
  rescue = decide(world.pages, 3, 2, has_right_size: true)
  expect rescue.kept == [3, 0, 2] and listed(rescue) == [1]
}

test "an unfinished write that the disk brings back isn't kept, if its link gives it away" {
  var world = World(3, 2)
  world.attempt([(0, :lands), (1, :lost)])
  unfinished = world.pages[0][1]
  world.attempt([(1, :lands)])
  for _ in 0..each(0..4) { world.attempt([(2, :lands)]) }
  world.pages[0][1] = unfinished
  rescue = decide(world.pages, 3, 2, has_right_size: true)
  expect rescue.kept == world.committed and listed(rescue) == [0]
}

test "a link to a page that doesn't exist closes no ring" {
  stray = Label { page: 0, version: 1, next: Link { page: 1 << 40, version: 1 }, total: 1 }
  rescue = decide([[:blank, :intact(stray)]], 1, 2, has_right_size: true)
  expect rescue.kept == [0] and rescue.is_listed(0)
}
