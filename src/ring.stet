// A fixed ring of the latest readings, each with the history of its transmissions.

import ./reading { Reading, Time }

pub type Capacity = Size where it > 0

pub data Entry {
  reading: Reading,
  is_sudden: Bool = false,  // It's within the margin of a sudden change.
  sends: u32 = 0,

  // These two mean nothing until the reading has been sent.
  first_sent: Time = 0,
  last_sent: Time = 0,
}

// A position counts from the oldest entry, so each one falls by 1 when an entry is overwritten.
pub type Ring { entries: List<Entry>, oldest: Size = 0, pub readonly size: Size = 0 }
  where oldest < entries.size and size <= entries.size

pub fn Ring.new(capacity: Capacity) -> Ring {
  claim result.size == 0 and result.capacity() == capacity

  Ring { entries: List.filled(capacity, Entry { reading: Reading { time: 0, level: 0 } }) }
}

pub spec fn Ring.capacity(self) -> Int { @entries.size }

pub spec fn Ring.has(self, reading: Reading) -> Bool {
  any position in 0..@size { @at(position).reading == reading }
}

// The entries, from the oldest.
pub spec fn Ring.list(self) -> [Entry] {
  claim result.size == @size and every position in 0..@size { result[position] == @at(position) }

  (@entries[@oldest..] + @entries[..@oldest])[..@size]
}

// The readings at the positions in `from..to`.
pub spec fn Ring.readings(self, from: Int, to: Int) -> [Reading] {
  if 0 <= from < to <= @size { @readings(from, to - 1) + [@at(to - 1).reading] } else { [] }
}

pub fn Ring.at(self, position: Size) -> edit Entry {
  require position < @size

  @entries[@index(position)]
}

// Whether no other reading comes between this time and the reading at this position.
pub spec fn Ring.is_next_to(self, position: Int, time: Time) -> Bool {
  if not (0 <= position < @size) { return false }
  own = @at(position).reading.time
  every other in 0..@size {
    not (min(own, time) < @at(other).reading.time < max(own, time))
  }
}

// The positions of the readings that are nearest to a time, on each side of it.
pub data Neighbors { earlier: Size? = none, later: Size? = none }

pub fn Ring.neighbors(self, time: Time) -> Neighbors {
  claim if result.earlier is some(at) { @is_next_to(at, time) and @at(at).reading.time < time }
  claim if result.later is some(at) { @is_next_to(at, time) and @at(at).reading.time > time }
  claim (result.earlier is none) == every at in 0..@size { @at(at).reading.time >= time }
  claim (result.later is none) == every at in 0..@size { @at(at).reading.time <= time }

  var found = Neighbors {}
  for position in 0..@size {
    held = @at(position).reading.time
    if held < time {
      if found.earlier is some(best) and @at(best).reading.time > held { continue }
      found.earlier = position
    } else if held > time {
      if found.later is some(best) and @at(best).reading.time < held { continue }
      found.later = position
    }
  }

  found
}

// Returns the entry that was overwritten, if the ring was full.
pub fn Ring.push(edit self, entry: Entry) -> Entry? {
  spec shift = Int(result is not none)

  claim @capacity() == (old self).capacity() and (shift == 1) == (old @size == @capacity())
  claim @size == old @size + 1 - shift and @at(@size - 1) == entry
  claim if result is some(oldest) { oldest == (old self).at(0) }
  claim every position in 0..@size - 1 { @at(position) == (old self).at(position + shift) }

  if @size < @entries.size {
    @entries[@index(@size)] = entry
    @size += 1
    return none
  }

  overwritten = replace(edit @entries[@oldest], entry)
  @oldest = @index(1)
  overwritten
}

fn Ring.index(self, position: Size) -> Int {
  unwrapped = @oldest + position
  if unwrapped < @entries.size { unwrapped } else { unwrapped - @entries.size }
}
