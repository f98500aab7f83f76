// Marks the readings that are part of a sudden change. `record` does that for each new reading, and
// `restore` for a whole ring at once if its settings have changed.

must only panic explicitly

import sorted { SortedMap }
import ./reading { Reading, Seconds, Time }
import ./ring { Entry, Neighbors, Ring }
import ./settings { Settings }
import ./sudden { are_steps_marked, is_step, is_sudden }

// The entry, with a mark if it had one or gains one, and nothing else changed.
pub spec fn marked_if(gains_mark: Bool, entry: Entry) -> Entry {
  Entry { ..entry, is_sudden: entry.is_sudden or gains_mark }
}

// Whether the entries are as they were, apart from any marks that they've gained.
pub spec fn are_kept(were: [Entry], entries: [Entry]) -> Bool {
  entries.size == were.size
    and every position, entry in entries { entry == marked_if(entry.is_sudden, were[position]) }
}

// ## One new reading

// Whether a new reading is next in time to the one at this position, with a sudden change between.
pub spec fn is_change(neighbor: Int, ring: Ring, reading: Reading, settings: Settings) -> Bool {
  ring.is_next_to(neighbor, reading.time)
    and is_sudden(ring.at(neighbor).reading, reading, settings)
}

pub spec fn makes_change(ring: Ring, reading: Reading, settings: Settings) -> Bool {
  any neighbor in 0..ring.size { is_change(neighbor, ring, reading, settings) }
}

// Whether a position is near either end of a sudden change that a new reading makes.
pub spec fn is_in_margin(position: Int, ring: Ring, reading: Reading, settings: Settings) -> Bool {
  any neighbor in 0..ring.size {
    is_change(neighbor, ring, reading, settings)
      and min((position - neighbor).abs(), ring.size - position) < settings.sudden_margin
  }
}

// Marks the margins of any sudden change between a reading that's about to join the ring and this
// neighbor of it. If there is one, it returns the first position in those margins.
pub fn add_for_new(edit ring: Ring, neighbor: Size, reading: Reading, settings: Settings) -> Size? {
  proved require neighbor < ring.size

  if not is_sudden(ring.at(neighbor).reading, reading, settings) { return none }
  _ = mark_around(ring.size, edit ring, settings)
  mark_around(neighbor, edit ring, settings)
}

// Returns the position that the margin starts from.
fn mark_around(center: Size, edit ring: Ring, settings: Settings) -> Size {
  claim ring.size == old ring.size and ring.capacity() == (old ring).capacity()
  claim result == max(center + 1 - settings.sudden_margin, 0)
  claim every position in 0..ring.size {
    gains_mark = (position - center).abs() < settings.sudden_margin
    ring.at(position) == marked_if(gains_mark, (old ring).at(position))
  }

  start = max(center + 1 - settings.sudden_margin, 0)
  end = min(center + settings.sudden_margin, ring.size)
  for position in start..end {
    // Without this, the proof is only sometimes found, and a user's `stet add` may miss it.
    invariant every at in 0..ring.size {
      ring.at(at) == marked_if(start <= at < position, (old ring).at(at))
    }

    ring.at(position).is_sudden = true
  }

  start
}

// ## A whole ring

spec fn has_valid_times(entries: [Entry], interval: Seconds) -> Bool {
  every later in 0..entries.size {
    entries[later].reading.time % interval == 0
      and every earlier in 0..later { entries[earlier].reading.time != entries[later].reading.time }
  }
}

// Adds the marks that these readings would get if they were recorded, in order, in a new outbox.
// Returns how many more readings that outbox would count as part of its last sudden change.
//
// Recording them would do the same, but after one stray time it would search the ring for each of
// them, and a long ring would take minutes to restore.
pub fn add_for_all(edit entries: [Entry], settings: Settings) -> Size {
  proved require has_valid_times(entries, settings.interval)

  claim are_steps_marked(entries, settings.interval, settings.sudden_change)
  claim are_kept(old entries, entries)

  is_end = change_ends(entries, settings)

  var margin_left: Size = 0
  for position in reverse 0..entries.size {
    if is_end[position] { margin_left = settings.sudden_margin }
    spend_margin(edit margin_left, edit entries[position])
  }

  margin_left = 0
  for position in 0..entries.size {
    invariant are_kept(old entries, entries)
    invariant every done in 0..position { entries[done].is_sudden or not is_end[done] }

    if is_end[position] { margin_left = settings.sudden_margin }
    spend_margin(edit margin_left, edit entries[position])
  }

  margin_left
}

fn spend_margin(edit margin_left: Size, edit entry: Entry) {
  if margin_left == 0 { return }
  entry.is_sudden = true
  margin_left -= 1
}

// Returns whether each reading is at either end of a sudden change.
fn change_ends(entries: [Entry], settings: Settings) -> List<Bool> {
  proved require has_valid_times(entries, settings.interval)

  spec interval = settings.interval
  spec sudden_change = settings.sudden_change

  claim result.size == entries.size
  claim every later in 0..entries.size {
    every earlier in 0..later {
      if is_step(entries[earlier].reading, entries[later].reading, interval, sudden_change) {
        result[earlier] and result[later]
      }
    }
  }

  var is_end = List.filled(entries.size, false), positions = SortedMap<Time, Size>.new()
  for position, entry in entries {
    invariant every held in positions.entries() {
      held.value < position and entries[held.value].reading.time == held.key
    }

    invariant every at in 0..position { positions.has(entries[at].reading.time) }
    invariant every later in 0..position {
      every earlier in 0..later {
        if is_step(entries[earlier].reading, entries[later].reading, interval, sudden_change) {
          is_end[earlier] and is_end[later]
        }
      }
    }

    near = neighbors(positions, entry.reading.time)
    prove every earlier in 0..position {
      if is_step(entries[earlier].reading, entry.reading, interval, sudden_change) {
        (near.earlier == earlier or near.later == earlier)
          and is_sudden(entries[earlier].reading, entry.reading, settings)
      }
    }

    for side in [near.earlier, near.later] {
      neighbor = side else continue
      if is_sudden(entries[neighbor].reading, entry.reading, settings) {
        is_end[neighbor] = true
        is_end[position] = true
      }
    }

    _ = positions.put(entry.reading.time, position)
  }

  is_end
}

fn neighbors(positions: SortedMap<Time, Size>, time: Time) -> Neighbors {
  proved require positions.is_valid()

  claim if result.earlier is some(at) {
    any near in positions.entries() {
      near.value == at
        and near.key < time
        and every held in positions.entries() { not (near.key < held.key < time) }
    }
  } else {
    every held in positions.entries() { held.key >= time }
  }

  claim if result.later is some(at) {
    any near in positions.entries() {
      near.value == at
        and near.key > time
        and every held in positions.entries() { not (time < held.key < near.key) }
    }
  } else {
    every held in positions.entries() { held.key <= time }
  }

  Neighbors {
    earlier: positions.iter().less_than(time).descending().first()?.value,
    later: positions.iter().greater_than(time).first()?.value,
  }
}
