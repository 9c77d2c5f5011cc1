// The proof that the commit protocol is right, for every history of commits, crashes, wipes and
// forgets.
//
// It uses the engine's own copied_slot, next_ring, slot_for, is_debris, empty_slot and recover.
// What it assumes of the disk and of the code that writes to it is all in `can_follow`. The claims
// in store.stet hold that code to `is_ring`, `may_settle` and `may_forget`.
import ./recovery { Slot, Truth, copied_slot, recover, slot_for, stands_for, empty_slot }
import ./rescue { Rescue }
import ./rings { Label, Versions }
import ./slot_file { Place }

part guarantees_proofs, damage_proofs

// A store as `copy` makes it, with these versions. If they're all 0, that's as `create` makes it.
pub data Start { versions: Versions, pages: List<List<Slot>> }

// An attempt to commit the pages in `written`, or a wipe or a forget if there are none. `versions`
// are those that the engine starts from, and `after` is what the slots hold once it's over, however
// it ended.
pub data Event {
  versions: Versions,
  written: List<Size>,
  ring: List<Label>,
  after: List<List<Slot>>,
}

// After any history, recovery succeeds, and each page has moved on by just the transactions whose
// writes all landed. So one that's missing a write never shows, and one that finished always does.
pub proof fn recovery_finds_what_finished(start: Start, history: [Event]) {
  require is_new(start), is_history(start, history)
  claim recover(slots_after(start, history)) succeeds
  claim is_tally(recover(slots_after(start, history)).by_page, start, history)

  history_is_true(start, history)
}

// The versions that a writer saves again, which are those with the store's total, include all of
// the latest transaction that finished.
pub proof fn the_latest_commit_has_the_total(start: Start, history: [Event], latest: Size) {
  require is_new(start), is_history(start, history), is_latest_commit(history, latest)
  claim every label in history[latest].ring {
    has_landed(label, history[history.size - 1].after)
      and label.total == recover(history[history.size - 1].after).total
  }

  history_is_true(start, history)
  latest_commit_is_kept(start, history, latest)
}

// After any history and then any damage, recovery either fails, or shows the store just as it was
// at some point in that history. So it never shows part of a transaction, or an unfinished one.
// And it never goes back past a finished transaction whose writes are all still there.
pub proof fn damage_never_shows_part_of_a_transaction(
  start: Start,
  history: [Event],
  damaged: List<List<Slot>>,
  shown: Versions,
) {
  require is_new(start), is_history(start, history), is_damage(start, history, damaged)
  require recover(damaged) returns _, recover(damaged) == shown
  claim is_rollback(shown.by_page, start, history, damaged)

  damage_is_a_rollback(start, history, damaged, shown)
}

// Nor does it take a run of damaged transactions for one crash. If it succeeds, then of all the
// finished transactions that it undoes, at most one has any write left in the slots.
pub proof fn damage_never_hides_two_transactions(
  start: Start,
  history: [Event],
  damaged: List<List<Slot>>,
  shown: Versions,
  first: Label,
  second: Label,
) {
  require is_new(start), is_history(start, history)
  require recover(damaged) returns _, recover(damaged) == shown
  require was_committed(history, first), is_hidden(first, damaged, shown)
  require was_committed(history, second), is_hidden(second, damaged, shown)
  claim is_one_transaction(history, first, second)

  a_total_names_one_transaction(start, history, first, second)
}

// If it succeeds, each page shows its copied version or a later one, and that version is intact. So
// losing a copied version that's its page's newest is always reported.
pub proof fn damage_never_loses_a_copied_version(
  start: Start,
  history: [Event],
  damaged: List<List<Slot>>,
  shown: Versions,
) {
  require is_new(start), is_history(start, history), is_damage(start, history, damaged)
  require recover(damaged) returns _, recover(damaged) == shown
  claim every page, copied in start.versions.by_page {
    copied == 0 or any slot in damaged[page] {
      slot is :intact(label) and copied <= label.version == shown.by_page[page]
    }
  }

  damage_is_a_rollback(start, history, damaged, shown)
}

// After any history and then any damage, which may also cut the file short, each version that a
// rescue keeps is one that was committed. So it never keeps a write of an unfinished transaction.
pub proof fn a_rescue_keeps_only_commits(
  start: Start,
  history: [Event],
  remains: List<List<Slot>>,
  slot_count: Size,
  has_right_size: Bool,
  decided: Rescue,
) {
  require is_new(start), is_history(start, history), is_remains(start, history, remains)
  require rescue.decide(remains, start.pages.size, slot_count, has_right_size) returns _,
    rescue.decide(remains, start.pages.size, slot_count, has_right_size) == decided
  claim every page, version in decided.kept {
    version <= version_after(start, history, page) and rescue.is_there(remains[page], version)
  }

  claim every page, slots in remains {
    every slot in slots {
      if slot is :intact(label) and label.version == decided.kept[page] {
        was_shown(start, history, label)
      }
    }
  }

  remains_are_true(start, history, remains)
}

// And a page that it doesn't list keeps its latest commit, unless one of that page's slots has been
// changed into something that doesn't read as torn.
pub proof fn a_rescue_lists_every_loss(
  start: Start,
  history: [Event],
  remains: List<List<Slot>>,
  slot_count: Size,
  has_right_size: Bool,
  decided: Rescue,
  page: Size,
) {
  require is_new(start), is_history(start, history), is_remains(start, history, remains)
  require rescue.decide(remains, start.pages.size, slot_count, has_right_size) returns _,
    rescue.decide(remains, start.pages.size, slot_count, has_right_size) == decided
  require slots_after(start, history).get(page) is some(sound)
    and sound.size == slot_count
    and every at, slot in (remains.get(page) else []) { slot is :torn or sound.get(at) == slot }
  claim decided.is_listed(page) or decided.version(page) == version_after(start, history, page)

  history_is_true(start, history)
  remains_are_true(start, history, remains)
}

// It also does if bytes were dropped or added in one place, whatever the slots after that now read
// as, unless one passes for a version. `moved` is the first slot that's not as it was.
pub proof fn a_rescue_lists_every_shift(
  start: Start,
  history: [Event],
  remains: List<List<Slot>>,
  slot_count: Size,
  moved: Place,
  decided: Rescue,
  page: Size,
) {
  require is_new(start), is_history(start, history), is_remains(start, history, remains)
  require rescue.decide(remains, start.pages.size, slot_count, false) returns _,
    rescue.decide(remains, start.pages.size, slot_count, false) == decided
  require slots_after(start, history).get(page) is some(sound) and sound.size == slot_count
  require every each, slots in remains {
    every at, slot in slots {
      if each < moved.page or (each == moved.page and at < moved.slot) {
        slot == slots_after(start, history)[each][at]
      } else {
        slot is not :intact(_)
      }
    }
  }

  claim decided.is_listed(page) or decided.version(page) == version_after(start, history, page)

  if not decided.is_listed(page) {
    a_rescue_lists_every_loss(start, history, remains, slot_count, false, decided, page)
  }
}

// The claims above cover every store that `create` makes.
pub proof fn a_blank_store_is_new(start: Start) {
  require start.versions.by_page.size == start.pages.size
  require every version in start.versions.by_page { version == 0 }
  require every slots in start.pages {
    slots.size >= 2 and every slot in slots { slot is :blank }
  }

  claim is_new(start) and start.versions.total == 0
}

// The claims above aren't empty: a crash that tears one of two writes is such a history, and
// it can be damaged.
pub proof fn a_torn_commit_is_a_history(start: Start, versions: Versions, event: Event) {
  require start.versions == versions, start.pages == [[:blank, :blank], [:blank, :blank]]
  require versions.by_page == [0, 0], event.versions == versions, event.written == [0, 1]
  require versions.next_ring(event.written) returns _,
    event.ring == versions.next_ring(event.written)
  require event.after == [[:blank, :intact(event.ring[0])], [:blank, :torn]]
  claim is_new(start) and is_history(start, [event]) and not has_finished(event)
  claim is_damage(start, [event], [[:torn, :torn], [:blank, :blank]])
}

spec fn is_latest_commit(history: [Event], latest: Int) -> Bool {
  0 <= latest < history.size
    and has_finished(history[latest])
    and every later in latest + 1..history.size {
      history[later].ring.is_empty() or not has_finished(history[later])
    }
}

// Any slot may have lost what it held, or have gone back to a committed version that it once held.
// But a copy hasn't had the first slot of every page turned into `create`'s mark.
spec fn is_damage(start: Start, history: [Event], damaged: [List<Slot>]) -> Bool {
  sound = slots_after(start, history)
  damaged.size == sound.size
    and (start.versions.total == 0 or any slots in damaged { slots.first() != :blank })
    and every page, slots in damaged {
      slots.size == sound[page].size and every at, slot in slots {
        if slot is :intact(label) and slot != sound[page][at] {
          is_in_place(label, page, at, slots.size) and was_shown(start, history, label)
        }
      }
    }
}

// The same damage with no exception, and any of the slots at the end may have been cut off.
spec fn is_remains(start: Start, history: [Event], remains: [List<Slot>]) -> Bool {
  sound = slots_after(start, history)
  remains.size <= sound.size and every page, slots in remains {
    slots.size <= sound[page].size and every at, slot in slots {
      if slot is :intact(label) and slot != sound[page][at] {
        is_in_place(label, page, at, sound[page].size) and was_shown(start, history, label)
      }
    }
  }
}

// The store has had this version as a committed one.
spec fn was_shown(start: Start, history: [Event], label: Label) -> Bool {
  was_committed(history, label) or was_copied(start, label)
}

spec fn was_copied(start: Start, label: Label) -> Bool {
  label.version > 0
    and label.page < start.versions.by_page.size
    and label == start.versions.copied_label(label.page)
}

spec fn is_in_place(label: Label, page: Int, at: Int, slot_count: Int) -> Bool {
  label.page == page and slot_count > 0 and label.version % slot_count == at
}

spec fn was_committed(history: [Event], label: Label) -> Bool {
  event = history.last() else return false
  (has_finished(event) and event.ring.has(label))
    or was_committed(history[..history.size - 1], label)
}

spec fn is_hidden(label: Label, pages: [List<Slot>], shown: Versions) -> Bool {
  has_landed(label, pages) and shown.by_page.get(label.page) is some(own) and own < label.version
}

spec fn is_one_transaction(history: [Event], first: Label, second: Label) -> Bool {
  any event in history {
    has_finished(event) and event.ring.has(first) and event.ring.has(second)
  }
}

// The versions are those after the first `count` events, and no later commit is still all there.
spec fn is_rollback(by_page: [Size], start: Start, history: [Event], pages: [List<Slot>]) -> Bool {
  any count in 0..=history.size {
    is_tally(by_page, start, history[..count])
      and every later in count..history.size { not has_survived(history[later], pages) }
  }
}

spec fn has_survived(event: Event, pages: [List<Slot>]) -> Bool {
  event.ring.size > 0
    and has_finished(event)
    and every label in event.ring { has_landed(label, pages) }
}

spec fn is_new(start: Start) -> Bool {
  start.versions.by_page.size == start.pages.size and every page, slots in start.pages {
    slots.size >= 2
      and every at, slot in slots { slot == copied_slot(start.versions, page, at, slots.size) }
  }
}

// Each event starts from the versions that have finished so far. The engine gets those from
// recovery, by the claim above, or from its last commit, by the claims of `Versions.advance`.
spec fn is_history(start: Start, history: [Event]) -> Bool {
  event = history.last() else return true
  earlier = history[..history.size - 1]
  is_history(start, earlier)
    and is_tally(event.versions.by_page, start, earlier)
    and can_follow(slots_after(start, earlier), event)
}

spec fn slots_after(start: Start, history: [Event]) -> [List<Slot>] {
  if history.last() is some(event) { event.after } else { start.pages }
}

spec fn is_tally(by_page: [Size], start: Start, history: [Event]) -> Bool {
  by_page.size == start.pages.size
    and every page, version in by_page { version == version_after(start, history, page) }
}

spec fn version_after(start: Start, history: [Event], page: Int) -> Int {
  (start.versions.by_page.get(page) else 0) + commit_count(history, page)
}

spec fn commit_count(history: [Event], page: Int) -> Int {
  history.count(event => has_finished(event) and writes(event, page))
}

spec fn writes(event: Event, page: Int) -> Bool {
  any each in event.written { each == page }
}

spec fn has_finished(event: Event) -> Bool {
  every label in event.ring { has_landed(label, event.after) }
}

spec fn has_landed(label: Label, pages: [List<Slot>]) -> Bool {
  label.page < pages.size and pages[label.page].has(:intact(label))
}

spec fn can_follow(before: [List<Slot>], event: Event) -> Bool {
  event.after.size == before.size
    and event.versions.by_page.size == before.size
    and is_ring(event.versions, event.written, event.ring)
    and (every page, slots in before { event.after[page].size == slots.size })
    and every page, slots in before {
      every at, was in slots { can_become(was, event, page, at) }
    }
}

// The ring is the one that the engine makes for these pages, which are all different.
pub spec fn is_ring(versions: Versions, written: List<Size>, ring: List<Label>) -> Bool {
  (every page in written { page < versions.by_page.size })
    and (every j in 0..written.size {
      every i in 0..j { written[i] != written[j] }
    })
    and versions.next_ring(written) returns _
    and versions.next_ring(written) == ring
}

// What one event can do to one slot.
spec fn can_become(was: Slot, event: Event, page: Int, at: Int) -> Bool {
  committed = event.versions.by_page.get(page) else return false
  slots = event.after.get(page) else return false
  now = slots.get(at) else return false

  // A commit starts only when a wipe has removed every unfinished version.
  if event.written.size > 0 and was is :intact(_) and was.is_debris(committed) { return false }

  // Any write may be lost, and a wipe may stop anywhere.
  if now == was { return true }

  // A wipe doesn't flush its last step, so the slot that had debris may go back to being torn.
  if was is :blank | :vacated(_) and now is :torn and at == (committed + 1) % slots.size {
    return true
  }

  // A forget's mark is in one sector, so it lands or is lost, and can't tear.
  if event.written.size == 0 and may_forget(at, slots.size, committed, now) { return true }

  (any value: Slot {
    may_settle(was, committed, event.versions.total, value) and can_leave(was, value, now)
  })
    or any label in event.ring {
      label.page == page
        and slot_for(label.version, slots.size) == at
        and can_leave(was, :intact(label), now)
    }
}

// What a writer that's opening the store may put in a slot. It wipes debris, and writes the latest
// commit over itself. In the unmarked format, a wipe notes only that the page has had a version.
pub spec fn may_settle(was: Slot, committed: Size, total: Size, value: Slot) -> Bool {
  (was.is_debris(committed)
      and (value is :torn
        or value == empty_slot(committed)
        or value == empty_slot(min(committed, 1))))
    or (was is :intact(label) and label.total == total and value == was)
}

// What `forget` may put in a slot: a mark, anywhere but over its page's committed version.
pub spec fn may_forget(at: Int, slot_count: Int, committed: Size, value: Slot) -> Bool {
  is_spare(at, slot_count, committed)
    and (value == empty_slot(committed) or value == empty_slot(min(committed, 1)))
}

// It's one of a page's slots, and isn't that of its committed version.
pub spec fn is_spare(at: Int, slot_count: Int, committed: Int) -> Bool {
  0 <= at < slot_count and (committed == 0 or at != committed % slot_count)
}

// A write that isn't lost either lands, or destroys what the slot held. But a power cut leaves each
// sector old or new, so it can't destroy a version that's being written over itself.
spec fn can_leave(was: Slot, value: Slot, now: Slot) -> Bool {
  now == value or (value != was and now is :blank | :torn)
}
