// Finds the sudden changes in a whole ring's readings at once, for an outbox with new settings.
// Giving them to `record` would do the same, but after one stray time it would search the ring for
// each of them, and a long ring would take minutes to restore.

must not panic

import sorted { SortedMap }
import ./reading { Time }
import ./ring { Entry, Neighbors }
import ./schedule
import ./settings { Settings }

// Adds the marks that these readings would get if they were recorded, in order, in a new outbox.
// Returns how many more readings that outbox would count as part of its last sudden change.
pub fn add(edit entries: [Entry], settings: Settings) -> Size {
  is_end = change_ends(entries, settings)

  var margin_left: Size = 0
  for position in reverse 0..entries.size {
    if is_end[position] { margin_left = settings.sudden_margin }
    spend_margin(edit margin_left, edit entries[position])
  }

  margin_left = 0
  for position in 0..entries.size {
    if is_end[position] { margin_left = settings.sudden_margin }
    spend_margin(edit margin_left, edit entries[position])
  }

  margin_left
}

fn spend_margin(edit margin_left: Size, edit entry: Entry) {
  if margin_left == 0 { return }
  entry.is_sudden = true
  margin_left -= 1
}

// Returns whether each reading is at either end of a sudden change.
fn change_ends(entries: [Entry], settings: Settings) -> List<Bool> {
  var is_end = List.filled(entries.size, false), positions = SortedMap<Time, Size>.new()
  for position, entry in entries {
    near = neighbors(positions, entry.reading.time)
    for side in [near.earlier, near.later] {
      neighbor = side else continue
      if schedule.is_sudden(entries[neighbor].reading, entry.reading, settings) {
        is_end[neighbor] = true
        is_end[position] = true
      }
    }

    _ = positions.put(entry.reading.time, position)
  }

  is_end
}

fn neighbors(positions: SortedMap<Time, Size>, time: Time) -> Neighbors {
  Neighbors {
    earlier: positions.iter().less_than(time).descending().first()?.value,
    later: positions.iter().greater_than(time).first()?.value,
  }
}
