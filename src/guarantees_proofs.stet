// The induction behind guarantees.stet: after each event, the slots stand for what has happened.
part of guarantees

spec fn advanced(committed: [Int], written: [Size]) -> [Int] {
  claim result.size == committed.size
  claim if every page in written { page < committed.size } {
    result.sum() == committed.sum() + written.size
  }

  claim if every j in 0..written.size {
    every i in 0..j { written[i] != written[j] }
  } {
    every page, version in result {
      version == committed[page] + if any each in written { each == page } { 1 } else { 0 }
    }
  }

  page = written.last() else return committed
  earlier = advanced(committed, written[..written.size - 1])
  if page < earlier.size { earlier.with_item_at(page, earlier[page] + 1) } else { earlier }
}

// How many links lead from a page's write to the one at position `gap` in the ring.
spec fn links_between(written: [Size], page: Int, gap: Int) -> Int {
  at = written.find_where(each => each == page) else return 0
  if at <= gap { gap - at } else { gap + written.size - at }
}

spec fn next_truth(truth: Truth, event: Event) -> Truth {
  gap = event.ring.find_where(label => not has_landed(label, event.after))
    else return Truth { ..truth, committed: advanced(truth.committed, event.written) }
  Truth {
    ..truth,
    links_to_gap: range_list(0, truth.committed.size)
      .map(page => links_between(event.written, page, gap)),
    unfinished_total: event.ring[gap].total,
  }
}

spec fn truth_after(start: Start, history: [Event]) -> Truth {
  event = history.last() else return Truth {
    committed: start.versions.by_page,
    links_to_gap: start.pages.map(_ => 0),
    unfinished_total: 0,
  }

  next_truth(truth_after(start, history[..history.size - 1]), event)
}

spec fn is_next(before: [List<Slot>], truth: Truth, event: Event) -> Bool {
  stands_for(before, truth)
    and can_follow(before, event)
    and event.versions.by_page == truth.committed
}

// No write and no wipe touches the slot of a committed version.
proof fn committed_slots_are_kept(before: [List<Slot>], truth: Truth, event: Event) {
  require is_next(before, truth, event)
  claim every page, slots in event.after { recovery.holds_version(slots, truth.committed[page]) }
}

proof fn wipe_is_true(before: [List<Slot>], truth: Truth, event: Event) {
  require is_next(before, truth, event), event.written.size == 0
  claim stands_for(event.after, next_truth(truth, event))
}

proof fn landed_in_its_slot(before: [List<Slot>], truth: Truth, event: Event, i: Int) {
  require is_next(before, truth, event),
    0 <= i < event.ring.size,
    has_landed(event.ring[i], event.after)
  claim recovery.holds_version(event.after[event.ring[i].page], event.ring[i].version)
}

proof fn commit_is_true(before: [List<Slot>], truth: Truth, event: Event) {
  require is_next(before, truth, event), event.written.size > 0, has_finished(event)
  claim stands_for(event.after, next_truth(truth, event))

  next = next_truth(truth, event)
  prove next.committed == advanced(truth.committed, event.written)
  prove next.committed.sum() == event.ring[0].total
  prove every label in event.ring { recovery.is_committed(label.page, label, next) }
  prove every page, slots in event.after {
    recovery.holds_version(slots, next.committed[page])
  } by {
    if event.written.find_where(each => each == page) is some(i) {
      landed_in_its_slot(before, truth, event, i)
    }
  }
}

proof fn crash_is_true(before: [List<Slot>], truth: Truth, event: Event) {
  require is_next(before, truth, event), not has_finished(event)
  claim stands_for(event.after, next_truth(truth, event))

  committed_slots_are_kept(before, truth, event)
  pigeonhole_in_range(event.written, page => page, 0, before.size)
  next = next_truth(truth, event)
  prove every label in event.ring {
    if has_landed(label, event.after) { recovery.leads_to_gap(label.page, label, next) }
  }
}

proof fn history_is_true(start: Start, history: [Event]) {
  require is_new(start), is_history(start, history)
  claim stands_for(slots_after(start, history), truth_after(start, history))
  claim truth_after(start, history).committed.size == start.pages.size
  claim every page, version in truth_after(start, history).committed {
    version == version_after(start, history, page)
  }

  if history.last() is some(event) {
    earlier = history[..history.size - 1]
    history_is_true(start, earlier)
    before = slots_after(start, earlier)
    truth = truth_after(start, earlier)
    if event.written.size == 0 {
      wipe_is_true(before, truth, event)
    } else if has_finished(event) {
      commit_is_true(before, truth, event)
    } else {
      crash_is_true(before, truth, event)
    }
  }
}

proof fn latest_commit_is_kept(start: Start, history: [Event], latest: Int) {
  require is_new(start), is_history(start, history), is_latest_commit(history, latest)
  claim every label in history[latest].ring {
    is_current(label, slots_after(start, history), truth_after(start, history))
  }

  event = history[history.size - 1]
  earlier = history[..history.size - 1]
  history_is_true(start, earlier)
  before = slots_after(start, earlier)
  truth = truth_after(start, earlier)
  prove is_next(before, truth, event)
  if latest < earlier.size {
    latest_commit_is_kept(start, earlier, latest)
    prove truth_after(start, history).committed == truth.committed
  } else {
    prove next_truth(truth, event).committed == advanced(truth.committed, event.written)
    prove every label in event.ring { label.total == next_truth(truth, event).committed.sum() }
    prove every i, label in event.ring {
      is_current(label, event.after, next_truth(truth, event))
    } by {
      landed_in_its_slot(before, truth, event, i)
    }
  }
}

spec fn is_current(label: Label, pages: [List<Slot>], truth: Truth) -> Bool {
  slots = pages.get(label.page) else return false
  slots.size > 0
    and slots[label.version % slots.size] == :intact(label)
    and truth.committed.get(label.page) == label.version
    and label.total == truth.committed.sum()
}
