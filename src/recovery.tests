// These tests run the commit protocol on slots in memory, where each write's fate can be chosen.
// Those of a rescue use the same World.

pub type Fate = lost | tears | lands

// `committed` is the model: it counts a transaction only if all of its writes landed.
// `states` has each value that it has had.
pub data World { pages: List<List<Slot>>, committed: List<Size>, states: List<List<Size>> }

pub fn World.new(page_count: Size, slot_count: Size) -> World {
  committed = List.filled(page_count, Size(0))
  World {
    pages: List.filled(page_count, List.filled(slot_count, Slot.blank)),
    committed,
    states: [committed],
  }
}

// A copy of a store with these versions. If they're all 0, it's a new store.
pub fn World.copy_of(committed: List<Size>, slot_count: Size) -> World {
  versions = Versions.of(committed) else panic("the total is small")
  pages = List.filled_by(committed.size, page => {
    List.filled_by(slot_count, slot => copied_slot(versions, page, slot, slot_count))
  })

  World { pages, committed, states: [committed] }
}

fn World.wipe(edit self) {
  versions = recover(@pages)
  for page, version in versions.by_page {
    for edit slot in @pages[page] {
      if slot.is_debris(version) { slot = empty_slot(version) }
    }
  }
}

// Wipes any debris, and then tries a transaction. Returns its ring.
pub fn World.attempt(edit self, writes: [(Size, Fate)]) -> ignorable List<Label> {
  @wipe()
  ring = recover(@pages).next_ring(writes.map(write => write.0))
  for i, label in ring {
    edit slots = @pages[label.page]
    at = slot_for(label.version, slots.size)
    match writes[i].1 {
      :lost => {}
      :tears => slots[at] = :torn
      :lands => slots[at] = :intact(label)
    }
  }

  if writes.all(write => write.1 is :lands) {
    for (page, _) in writes { @committed[page] += 1 }
    @states.push_unique(@committed)
  }

  ring
}

// Every transaction on three pages, in both directions, with every fate for each write.
fn every_attempt() -> List<List<(Size, Fate)>> {
  var attempts: List<List<(Size, Fate)>> = [[]]
  for page in 0..3 {
    for shorter in copy attempts {
      for fate in Fate.all { attempts.push(shorter + [(Size(page), fate)]) }
    }
  }

  attempts + attempts.filter(writes => writes.size == 3).map(writes => writes.reversed())
}

test "every history of three transactions on three pages recovers to what finished" {
  set_time_limit(120s)
  attempts = every_attempt()
  var worlds = Set.of([World(3, each(2, 3))])
  for _ in 0..3 {
    for start in worlds.keys() {
      for writes in attempts {
        var world = copy start
        world.attempt(writes)
        expect recover(world.pages).by_page == world.committed
        worlds.add(world)
      }
    }
  }
}

test "a longer history recovers to what finished" (history: List<[Fate?; 4]>, has_spare: Bool) {
  var world = World(4, if has_spare { 3 } else { 2 })
  for fates in history {
    var writes = List<(Size, Fate)>()
    for page, fate in fates {
      if fate is some(chosen) { writes.push((page, chosen)) }
    }

    world.attempt(writes)
    expect recover(world.pages).by_page == world.committed
  }
}

test "a version stays committed when the rest of its ring has been overwritten" {
  var world = World(3, 2)
  world.attempt([(0, :lands), (1, :lands), (2, :lands)])
  for _ in 0..5 { world.attempt([(1, :lands), (2, :lands)]) }
  world.attempt([(1, :lands), (2, :tears)])
  expect verdicts(world.pages) == [:superseded, :unfinished, :superseded]
  expect recover(world.pages).by_page == [1, 6, 6]
}

test "losing a member of an earlier ring is damage, and not a crash" {
  var world = World(3, 2)
  world.attempt([(0, :lands), (1, :lands)])
  world.attempt([(each(1, 2), :lands)])
  world.pages[0][1] = each(Slot.torn, Slot.blank)
  expect recover(world.pages) fails Damaged {}
}

test "losing the version under an unfinished one is damage" {
  var world = World(2, 2)
  world.attempt([(0, :lands)])
  world.attempt([(0, :lands), (1, :lost)])
  world.pages[0][1] = :torn
  expect recover(world.pages) fails Damaged {}
}

test "a page whose every slot is torn isn't taken for an unwritten one" {
  var world = World(1, 2)
  for _ in 0..3 { world.attempt([(0, :lands)]) }
  world.pages[0] = [:torn, :torn]
  expect recover(world.pages) fails Damaged {}
}

// Zeros make a slot blank only in the unmarked format. In the marked one they make it torn.
test "zeroing a page's only version looks like a crash in its first write, until a wipe" {
  var world = World(1, 2)
  for fate in [Fate.lands, :lands, :tears] { world.attempt([(0, fate)]) }
  var wiped = copy world
  wiped.wipe()
  world.pages[0][0] = :blank
  wiped.pages[0][0] = :blank
  expect world.pages == [[:blank, :torn]]  // See README.md's limit on older stores.
  expect recover(wiped.pages) fails Damaged {}
}

// Returns none if the store is reported as damaged.
fn World.shown(self) -> List<Size>? {
  recover(@pages).by_page catch Damaged(_) { none }
}

// Tries each kind of damage on each slot.
fn World.check_one_loss(self, is_wiped: Bool) {
  for page, slots in @pages {
    for at, slot in slots {
      is_latest = slot is :intact(label) and label.total == @committed.sum()
      for loss in [Slot.torn, :blank] {
        // This is the case in the test above, which no recovery could tell from a crash.
        if not is_wiped and loss is :blank and at == 0 and slots[1..] == [:torn] { continue }

        var damaged = copy self
        damaged.pages[page][at] = loss
        shown = damaged.shown() else continue
        expect shown == if is_latest { @states[@states.size - 2] } else { @committed }
      }
    }
  }
}

test "after any five transactions on two pages, a lost slot is reported or undoes just the latest" {
  set_time_limit(120s)
  attempts = every_attempt().filter(writes => writes.all(write => write.0 < 2))
  var worlds = Set.of([World(2, each(2, 3))])
  for _ in 0..5 {
    for start in worlds.keys() {
      for writes in attempts {
        var world = copy start
        world.attempt(writes)
        worlds.add(world)
      }
    }
  }

  for world in worlds {
    world.check_one_loss(is_wiped: false)
    var wiped = copy world
    wiped.wipe()
    wiped.check_one_loss(is_wiped: true)
  }
}

// Every choice of pages out of three, in every order.
fn every_order() -> List<List<Size>> {
  var orders: List<List<Size>> = [[]]
  for _ in 0..3 {
    for shorter in copy orders {
      for page in [Size(0), 1, 2] {
        if not shorter.has(page) { orders.push_unique(shorter + [page]) }
      }
    }
  }

  orders
}

// The versions that are in the slots, and later than those that recovery shows.
fn World.hidden(self, shown: Versions) -> List<Label> {
  @pages.flat_map(slots => slots.filter_map(slot => {
    if slot is :intact(label) and label.version > shown.by_page[label.page] { label } else { none }
  }))
}

test "whichever slots are zeroed, recovery hides only writes that one crash could have left" {
  set_time_limit(120s)
  orders = every_order()
  var worlds = Set.of([World(3, 2)])
  for _ in 0..4 {
    for start in worlds.keys() {
      for pages in orders.filter(pages => pages.is_sorted()) {
        var world = copy start
        world.attempt(pages.map(page => (page, Fate.lands)))
        worlds.add(world)
      }
    }
  }

  for world in worlds {
    for zeroed in 0..1 << 6 {
      var damaged = copy world
      for at in 0..6 {
        if (zeroed >> at) % 2 == 1 { damaged.pages[at / 2][at % 2] = :blank }
      }

      shown = recover(damaged.pages) catch Damaged(_) { continue }
      hidden = damaged.hidden(shown)
      expect orders.any(pages => hidden.all(label => shown.next_ring(pages).has(label)))
    }
  }
}

test "however many slots are torn, no page silently goes back by more than one version" {
  slot_count = each(2..=5)
  var world = World(2, slot_count)
  for _ in 0..each(1..=11) { world.attempt([(0, :lands)]) }

  // The last attempt is a commit, or any kind of crash.
  world.attempt([(0, each(Fate.all)), (1, each(Fate.lands, :lost))])
  if each(false, true) { world.wipe() }

  for torn in 0..1 << slot_count {
    var damaged = copy world
    for at in 0..slot_count {
      if (torn >> at) % 2 == 1 { damaged.pages[0][at] = :torn }
    }

    shown = damaged.shown() else continue
    expect shown[0] >= world.committed[0] - 1
  }
}

// Returns the world with these slots of page 0 torn, a bit for each, unless that's reported.
fn World.after_tearing(self, torn: Int) -> World? {
  var damaged = copy self
  for at in 0..@pages[0].size {
    if (torn >> at) % 2 == 1 { damaged.pages[0][at] = :torn }
  }

  damaged.committed = try damaged.shown()
  damaged
}

test "nor does it after any mix of commits, crashes, wipes and earlier damage" {
  set_time_limit(120s)
  slot_count = each(2..=5)
  var worlds = Set.of([World(2, slot_count)])
  for _ in 0..9 {
    for start in worlds.keys() {
      for writes in [
        List<(Size, Fate)>(),
        [(0, :lands)],
        [(0, :tears)],
        [(0, :lands), (1, :lost)],
      ] {
        var world = copy start
        world.attempt(writes)
        expect world.shown() == world.committed
        worlds.add(World { ..world, states: [] })
      }

      for torn in 0..1 << slot_count {
        damaged = start.after_tearing(torn) else continue
        expect damaged.committed[0] >= start.committed[0] - 1
        worlds.add(damaged)
      }
    }
  }
}

test "losing earlier versions isn't reported, while a later one can't have been among them" {
  var world = World(1, 4)
  for _ in 0..8 { world.attempt([(0, :lands)]) }
  for at in each<List<Int>>([1], [2], [3], [1, 3], [2, 3]) { world.pages[0][at] = :torn }
  expect world.shown() == [8]
}

// A transaction, whose writes all land unless there's a crash. One with no writes is just a wipe.
data Attempt { is_written: [Bool; 4], crash: [Fate; 4]? }

fn World.make(edit self, attempt: Attempt) {
  fates = attempt.crash else [Fate.lands; 4]
  pages = [Size(0), 1, 2, 3].filter(page => attempt.is_written[page])
  @attempt(pages.map(page => (page, fates[page])))
}

fn World.after(history: [Attempt], slot_count: Size) -> World {
  var world = World(4, slot_count)
  for attempt in history { world.make(attempt) }
  world
}

type Quarter = Int where 0 <= it < 4

test "damage never shows part of a transaction" (
  history: List<Attempt>,
  has_spare: Bool,
  damage: List<(Quarter, u8)>,
) {
  slot_count = if has_spare { 3 } else { 2 }
  var world = World.after(history, slot_count)

  // Each slot that's lost is either reported, or costs at most the latest transaction that's left.
  for earlier_losses, (page, slot) in damage {
    world.pages[page][Int(slot) % slot_count] = :torn
    shown = world.shown() else continue
    expect world.states.last_items(earlier_losses + 2).has(shown)
  }
}

// The proofs end at the damage, and a store that isn't reported goes on being used.
test "after damage that isn't reported, later commits and crashes recover to what finished" (
  history: List<Attempt>,
  damage: List<(Quarter, Quarter, Bool)>,
  later: List<Attempt>,
) {
  slot_count = each(2, 3, 4)
  var world = World.after(history, slot_count)
  for (page, slot, is_zeroed) in damage {
    var damaged = copy world
    damaged.pages[page][slot % slot_count] = if is_zeroed { :blank } else { :torn }
    damaged.committed = damaged.shown() else continue
    world = damaged
  }

  for attempt in later {
    world.make(attempt)
    expect recover(world.pages).by_page == world.committed
  }
}

fn World.copied(self, slot_count: Size) -> World {
  expect @shown() == @committed
  World.copy_of(@committed, slot_count)
}

test "a copy recovers to what was copied, and then to what finished" (
  history: List<Attempt>,
  later: List<Attempt>,
) {
  var world = World.after(history, 3).copied(each(2, 3, 4))
  expect world.shown() == world.committed
  for attempt in later {
    world.make(attempt)
    expect world.shown() == world.committed
  }
}

test "losing a copied version that's its page's newest is damage, whatever else is lost" (
  history: List<Attempt>,
  later: List<Attempt>,
  damage: List<(Quarter, Quarter)>,
) {
  slot_count = each(2, 3, 4)
  var world = World.after(history, 3).copied(slot_count)
  copied = copy world.committed
  for attempt in later.first_items(each(0, 1, 3)) { world.make(attempt) }
  for (page, slot) in damage.first_items(each(0, 4)) {
    world.pages[page][slot % slot_count] = :torn
  }

  for page, version in copied {
    if version == 0 or world.committed[page] != version { continue }
    var damaged = copy world
    damaged.pages[page][version % slot_count] = :torn
    expect damaged.shown() is none
  }
}

test "a copied page whose slots all look new is missed by the other pages' totals" {
  var world = World(2, 2)
  world.attempt([(0, :lands), (1, :lands)])
  world = world.copied(2)
  world.pages[each(0, 1)] = [:blank, :blank]
  expect world.shown() is none
}
