// The proof that damage can only roll a store back to a state that it has been in.
//
// Take the last transaction that any version that's shown belongs to. No page shows a later version
// than it had after that one. But their sum is at least that transaction's total, so each page
// shows just that version.
part of guarantees

// Each version is in its own slot, and came from the copy or a finished transaction unless it's
// debris.
spec fn has_known_labels(pages: [List<Slot>], start: Start, history: [Event]) -> Bool {
  every page, slots in pages {
    every at, slot in slots {
      if slot is :intact(label) {
        is_in_place(label, page, at, slots.size)
          and (label.version > version_after(start, history, page)
            or was_shown(start, history, label))
      }
    }
  }
}

proof fn labels_are_known(start: Start, history: [Event]) {
  require is_new(start), is_history(start, history)
  claim has_known_labels(slots_after(start, history), start, history)

  if history.last() is some(event) {
    earlier = history[..history.size - 1]
    labels_are_known(start, earlier)
    labels_stay_known(slots_after(start, earlier), start, history)
  }
}

proof fn labels_stay_known(before: [List<Slot>], start: Start, history: [Event]) {
  require history.size > 0

  spec event = history[history.size - 1]
  spec earlier = history[..history.size - 1]

  require has_known_labels(before, start, earlier), can_follow(before, event)
  require is_tally(event.versions.by_page, start, earlier)

  claim has_known_labels(event.after, start, history)
}

proof fn committed_label_is_true(start: Start, history: [Event], label: Label) {
  require is_new(start), is_history(start, history), was_shown(start, history, label)
  claim recovery.is_committed(label.page, label, truth_after(start, history))

  if history.last() is some(event) {
    earlier = history[..history.size - 1]
    history_is_true(start, earlier)
    if was_shown(start, earlier, label) { committed_label_is_true(start, earlier, label) }
  }
}

// Each finished transaction has a higher total than those before it.
proof fn a_total_names_one_transaction(
  start: Start,
  history: [Event],
  first: Label,
  second: Label,
) {
  require is_new(start), is_history(start, history)
  require was_committed(history, first), was_committed(history, second)
  claim if first.total == second.total { is_one_transaction(history, first, second) }

  earlier = history[..history.size - 1]
  history_is_true(start, earlier)
  if was_committed(earlier, first) { committed_label_is_true(start, earlier, first) }
  if was_committed(earlier, second) { committed_label_is_true(start, earlier, second) }
  if was_committed(earlier, first) and was_committed(earlier, second) {
    a_total_names_one_transaction(start, earlier, first, second)
  }
}

// Each page shows a committed version, whose transaction's total is no more than their sum.
spec fn is_vouched_for(by_page: [Size], start: Start, history: [Event]) -> Bool {
  every page, version in by_page { version == 0 or has_voucher(by_page, start, history, page) }
}

spec fn has_voucher(by_page: [Size], start: Start, history: [Event], page: Int) -> Bool {
  any label: Label {
    was_shown(start, history, label)
      and label.page == page
      and by_page.get(page) == label.version
      and label.total <= by_page.sum()
  }
}

spec fn shows_survivors(by_page: [Size], history: [Event], pages: [List<Slot>]) -> Bool {
  every event in history {
    if has_survived(event, pages) {
      every label in event.ring {
        by_page.get(label.page) is some(shown) and label.version <= shown
      }
    }
  }
}

// A copied version's total counts the whole copy, so if one is shown they all are.
proof fn vouched_is_the_copy(start: Start, by_page: [Size]) {
  require is_new(start), by_page.size == start.pages.size, is_vouched_for(by_page, start, [])
  require start.versions.total == 0 or any version in by_page { version > 0 }
  claim is_tally(by_page, start, [])
}

proof fn vouched_is_a_rollback(
  start: Start,
  history: [Event],
  by_page: [Size],
  pages: [List<Slot>],
) {
  require is_new(start), is_history(start, history), by_page.size == start.pages.size
  require is_vouched_for(by_page, start, history), shows_survivors(by_page, history, pages)
  require start.versions.total == 0 or any version in by_page { version > 0 }
  claim is_rollback(by_page, start, history, pages)

  if history.is_empty() {
    vouched_is_the_copy(start, by_page)
    return
  }

  event = history[history.size - 1]
  earlier = history[..history.size - 1]
  history_is_true(start, history)
  history_is_true(start, earlier)
  now = truth_after(start, history).committed
  prove every label: Label {
    if was_shown(start, history, label) {
      label.page < now.size and label.version <= now[label.page]
    }
  } by {
    committed_label_is_true(start, history, label)
  }

  prove every page in 0..now.size { by_page[page] <= now[page] }
  if has_finished(event) and any label in event.ring { by_page[label.page] >= label.version } {
    prove every label: Label {
      if was_shown(start, earlier, label) {
        label.page < now.size and label.version <= event.versions.by_page[label.page]
      }
    }

    prove now.sum() == event.ring[0].total
    prove event.ring[0].total <= by_page.sum()
    prove is_tally(by_page, start, history[..history.size])
  } else {
    // Nothing of the last event is shown, so the history before it accounts for every page.
    prove is_vouched_for(by_page, start, earlier)
    vouched_is_a_rollback(start, earlier, by_page, pages)
  }
}

proof fn rings_are_linked(start: Start, history: [Event]) {
  require is_history(start, history)
  claim every event in history {
    every label in event.ring {
      label.version > 0 and recovery.is_linked_within(label, event.ring)
    }
  }

  if history.last() is some(event) { rings_are_linked(start, history[..history.size - 1]) }
}

proof fn damage_is_a_rollback(
  start: Start,
  history: [Event],
  damaged: List<List<Slot>>,
  shown: Versions,
) {
  require is_new(start), is_history(start, history), is_damage(start, history, damaged)
  require recover(damaged) returns _, recover(damaged) == shown
  claim is_rollback(shown.by_page, start, history, damaged)

  history_is_true(start, history)
  labels_are_known(start, history)
  rings_are_linked(start, history)
  truth = truth_after(start, history)
  prove every label: Label {
    if was_shown(start, history, label) { recovery.is_committed(label.page, label, truth) }
  } by {
    committed_label_is_true(start, history, label)
  }

  prove recovery.has_true_labels(damaged, truth)
  prove has_known_labels(damaged, start, history)
  prove every event in history {
    if has_survived(event, damaged) { recovery.is_all_there(damaged, event.ring) }
  }

  // These two are all that the induction needs to know about recovery.
  prove is_vouched_for(shown.by_page, start, history)

  // So it goes back no further than it must.
  prove shows_survivors(shown.by_page, history, damaged)
  vouched_is_a_rollback(start, history, shown.by_page, damaged)
}

proof fn remains_are_true(start: Start, history: [Event], remains: List<List<Slot>>) {
  require is_new(start), is_history(start, history), is_remains(start, history, remains)
  claim recovery.has_true_remains(remains, truth_after(start, history))
  claim every page, version in truth_after(start, history).committed {
    version == version_after(start, history, page)
  }

  claim every page, slots in remains {
    every slot in slots {
      if slot is :intact(label) {
        label.version > version_after(start, history, page) or was_shown(start, history, label)
      }
    }
  }

  history_is_true(start, history)
  labels_are_known(start, history)
  truth = truth_after(start, history)
  prove every label: Label {
    if was_shown(start, history, label) { recovery.is_committed(label.page, label, truth) }
  } by {
    committed_label_is_true(start, history, label)
  }
}
