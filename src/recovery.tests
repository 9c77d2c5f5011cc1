// These tests run the commit protocol on slots in memory, where each write's fate can be chosen.

type Fate = lost | tears | lands

// `committed` is the model: it counts a transaction only if all of its writes landed.
data World { pages: List<List<Slot>>, committed: List<Size> }

fn World.new(page_count: Size, slot_count: Size) -> World {
  World {
    pages: List.filled(page_count, List.filled(slot_count, Slot.blank)),
    committed: List.filled(page_count, Size(0)),
  }
}

fn World.wipe(edit self) {
  versions = recover(@pages)
  for page, version in versions.by_page {
    for edit slot in @pages[page] {
      if slot.is_debris(version) { slot = wiped_slot(version) }
    }
  }
}

fn World.attempt(edit self, writes: [(Size, Fate)]) {
  @wipe()
  for i, label in recover(@pages).next_ring(writes.map(write => write.0)) {
    edit slots = @pages[label.page]
    at = slot_for(label.version, slots.size)
    match writes[i].1 {
      :lost => {}
      :tears => slots[at] = :torn
      :lands => slots[at] = :intact(label)
    }
  }

  if writes.all(write => write.1 is :lands) {
    for (page, _) in writes { @committed[page] += 1 }
  }
}

// Every transaction on three pages, in both directions, with every fate for each write.
fn every_attempt() -> List<List<(Size, Fate)>> {
  var attempts: List<List<(Size, Fate)>> = [[]]
  for page in 0..3 {
    for shorter in copy attempts {
      for fate in Fate.all { attempts.push(shorter + [(Size(page), fate)]) }
    }
  }

  attempts + attempts.filter(writes => writes.size == 3).map(writes => writes.reversed())
}

test "every history of three transactions on three pages recovers to what finished" {
  set_time_limit(120s)
  attempts = every_attempt()
  var worlds = Set.of([World(3, each(2, 3))])
  for _ in 0..3 {
    for start in worlds.keys() {
      for writes in attempts {
        var world = copy start
        world.attempt(writes)
        expect recover(world.pages).by_page == world.committed
        worlds.add(world)
      }
    }
  }
}

test "a longer history recovers to what finished" (history: List<[Fate?; 4]>, has_spare: Bool) {
  var world = World(4, if has_spare { 3 } else { 2 })
  for fates in history {
    var writes = List<(Size, Fate)>()
    for page, fate in fates {
      if fate is some(chosen) { writes.push((page, chosen)) }
    }

    world.attempt(writes)
    expect recover(world.pages).by_page == world.committed
  }
}

test "a version stays committed when the rest of its ring has been overwritten" {
  var world = World(3, 2)
  world.attempt([(0, :lands), (1, :lands), (2, :lands)])
  for _ in 0..5 { world.attempt([(1, :lands), (2, :lands)]) }
  world.attempt([(1, :lands), (2, :tears)])
  expect verdicts(world.pages) == [:superseded, :unfinished, :superseded]
  expect recover(world.pages).by_page == [1, 6, 6]
}

test "losing a member of an earlier ring is damage, and not a crash" {
  var world = World(3, 2)
  world.attempt([(0, :lands), (1, :lands)])
  world.attempt([(each(1, 2), :lands)])
  world.pages[0][1] = each(Slot.torn, Slot.blank)
  expect recover(world.pages) fails Damaged {}
}

test "losing the version under an unfinished one is damage" {
  var world = World(2, 2)
  world.attempt([(0, :lands)])
  world.attempt([(0, :lands), (1, :lost)])
  world.pages[0][1] = :torn
  expect recover(world.pages) fails Damaged {}
}

test "a page whose every slot is torn isn't taken for an unwritten one" {
  var world = World(1, 2)
  for _ in 0..3 { world.attempt([(0, :lands)]) }
  world.pages[0] = [:torn, :torn]
  expect recover(world.pages) fails Damaged {}
}

type Quarter = Int where 0 <= it < 4

test "damage never shows part of a transaction" (
  history: List<[Bool; 4]>,
  damage: List<(Quarter, Bool)>,
) {
  var world = World(4, 2)
  var states: List<List<Size>> = [world.committed]
  for is_written in history {
    pages = [Size(0), 1, 2, 3].filter(page => is_written[page])
    world.attempt(pages.map(page => (page, Fate.lands)))
    states.push_unique(world.committed)
  }

  // Each slot that's lost is either reported, or costs at most the latest transaction that's left.
  for earlier_losses, (page, slot) in damage {
    world.pages[page][Int(slot)] = :torn
    versions = recover(world.pages) catch Damaged(_) { continue }
    expect states.last_items(earlier_losses + 2).has(versions.by_page)
  }
}
