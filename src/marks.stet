// Finds the sudden changes in a whole ring's readings at once, for an outbox with new settings.
// Giving them to `record` would do the same, but after one stray time it would search the ring for
// each of them, and a long ring would take minutes to restore.

must only panic explicitly

import sorted { SortedMap }
import ./reading { Seconds, Time }
import ./ring { Entry, Neighbors }
import ./schedule
import ./settings { Settings }

// Whether the entries are as they were, apart from any marks that they've gained.
pub spec fn are_kept(were: [Entry], entries: [Entry]) -> Bool {
  entries.size == were.size and every position, entry in entries { is_kept(were[position], entry) }
}

pub spec fn is_kept(was: Entry, entry: Entry) -> Bool {
  entry == was or entry == Entry { ..was, is_sudden: true }
}

spec fn has_valid_times(entries: [Entry], interval: Seconds) -> Bool {
  every later in 0..entries.size {
    entries[later].reading.time % interval == 0
      and every earlier in 0..later { entries[earlier].reading.time != entries[later].reading.time }
  }
}

// Whether two readings are an interval apart, with a sudden change between them.
spec fn is_step(a: Entry, b: Entry, settings: Settings) -> Bool {
  (Int(a.reading.time) - b.reading.time).abs() == settings.interval
    and (Int(a.reading.level) - b.reading.level).abs() >= settings.sudden_change
}

// Adds the marks that these readings would get if they were recorded, in order, in a new outbox.
// Returns how many more readings that outbox would count as part of its last sudden change.
pub fn add(edit entries: [Entry], settings: Settings) -> Size {
  proved require has_valid_times(entries, settings.interval)

  claim schedule.are_marked(entries, settings.interval, settings.sudden_change)
  claim are_kept(old entries, entries)

  is_end = change_ends(entries, settings)

  var margin_left: Size = 0
  for position in reverse 0..entries.size {
    if is_end[position] { margin_left = settings.sudden_margin }
    spend_margin(edit margin_left, edit entries[position])
  }

  margin_left = 0
  for position in 0..entries.size {
    invariant are_kept(old entries, entries)
    invariant every done in 0..position { entries[done].is_sudden or not is_end[done] }

    if is_end[position] { margin_left = settings.sudden_margin }
    spend_margin(edit margin_left, edit entries[position])
  }

  margin_left
}

fn spend_margin(edit margin_left: Size, edit entry: Entry) {
  if margin_left == 0 { return }
  entry.is_sudden = true
  margin_left -= 1
}

// Returns whether each reading is at either end of a sudden change.
fn change_ends(entries: [Entry], settings: Settings) -> List<Bool> {
  proved require has_valid_times(entries, settings.interval)

  claim result.size == entries.size
  claim every later in 0..entries.size {
    every earlier in 0..later {
      if is_step(entries[earlier], entries[later], settings) { result[earlier] and result[later] }
    }
  }

  var is_end = List.filled(entries.size, false), positions = SortedMap<Time, Size>.new()
  for position, entry in entries {
    invariant every held in positions.entries() {
      held.value < position and entries[held.value].reading.time == held.key
    }

    invariant every at in 0..position { positions.has(entries[at].reading.time) }
    invariant every later in 0..position {
      every earlier in 0..later {
        if is_step(entries[earlier], entries[later], settings) { is_end[earlier] and is_end[later] }
      }
    }

    near = neighbors(positions, entry.reading.time)
    prove every earlier in 0..position {
      if is_step(entries[earlier], entry, settings) {
        (near.earlier == earlier or near.later == earlier)
          and schedule.is_sudden(entries[earlier].reading, entry.reading, settings)
      }
    }

    for side in [near.earlier, near.later] {
      neighbor = side else continue
      if schedule.is_sudden(entries[neighbor].reading, entry.reading, settings) {
        is_end[neighbor] = true
        is_end[position] = true
      }
    }

    _ = positions.put(entry.reading.time, position)
  }

  is_end
}

fn neighbors(positions: SortedMap<Time, Size>, time: Time) -> Neighbors {
  proved require positions.is_valid()

  claim if result.earlier is some(at) {
    any near in positions.entries() {
      near.value == at
        and near.key < time
        and every held in positions.entries() { not (near.key < held.key < time) }
    }
  } else {
    every held in positions.entries() { held.key >= time }
  }

  claim if result.later is some(at) {
    any near in positions.entries() {
      near.value == at
        and near.key > time
        and every held in positions.entries() { not (time < held.key < near.key) }
    }
  } else {
    every held in positions.entries() { held.key <= time }
  }

  Neighbors {
    earlier: positions.iter().less_than(time).descending().first()?.value,
    later: positions.iter().greater_than(time).first()?.value,
  }
}
