// The format of a saved outbox. Every number has its lowest byte first, and only a level is signed.
//
//   8 bytes   "tidering", in ASCII
//   1 byte    0. A message has its interval here, so neither can be taken for the other
//   1 byte    the format's version, which is 1
//   8 bytes   the number of the save, which is one more than that of the save before, modulo 2^64
//   8 bytes   how many readings there are
//   4 bytes   the setting `interval`
//   4 bytes   the setting `sudden_change`
//   8 bytes   the setting `sudden_margin`
//   8 bytes   how many of the next readings are still part of a sudden change
//   8 bytes   the position of the reading that the sweep goes on from, where the oldest is 0
//   8 bytes   `cut_short`
//   21 bytes  for each reading, in the order that they were recorded:
//     4 bytes   its time
//     4 bytes   its level, in two's complement
//     4 bytes   how often it was sent
//     4 bytes   when it was first sent
//     4 bytes   when it was last sent
//     1 byte    1 if it's marked as sudden, or else 0
//   8 bytes   the CRC-64/XZ of all of the above
//   8 bytes   the number of the save again, so that a write that stops short of the end shows

must not panic

part proofs/image

import crc
import ./message
import ./reading { Reading, Seconds }
import ./ring { Entry, Ring }
import ./settings { LevelChange, Margin }
import ./sudden { are_steps_marked }

const format_name = "tidering".bytes.load_le64(0)
const format_version: u8 = 1

const zero_offset = 8
const version_offset = 9
const number_offset = 10
const count_offset = 18
const state_offset = 26
const entries_offset = 66
const entry_size = 21
const trailer_size = 16

// What an image keeps of an outbox, apart from its readings.
pub data State {
  interval: Seconds,
  sudden_change: LevelChange,
  sudden_margin: Margin,
  margin_left: Size,
  sweep_position: Size,
  cut_short: u64,
}

pub data Image { number: u64, state: State, entries: List<Entry> }

// The numbers go round, so there's no last one after which a newer save would look older.
pub fn Image.is_after(self, other: Image) -> Bool { 0 < @number -% other.number < u64(1) << 63 }

// Returns the size of an image that has this many readings.
pub fn size_for(count: Size) -> Int { entry_offset(count) + trailer_size }

fn entry_offset(position: Size) -> Int { entries_offset + entry_size * position }

// ## The format, for the proofs

// Whether the store starts with the image of this state and these readings.
pub spec fn has_image(store: [u8], number: u64, state: State, entries: [Entry]) -> Bool {
  is_whole(store, entries.size)
    and store.load_le64(number_offset) == number
    and has_state(store, state)
    and every position, entry in entries { has_entry(store, position, entry) }
}

// Whether the store starts with all of an undamaged image that has this many readings.
pub spec fn is_whole(store: [u8], count: Int) -> Bool {
  end = entries_offset + entry_size * count
  count >= 0
    and end + trailer_size <= store.size
    and has_heading(store, store.load_le64(end + 8), count)
    and store.load_le64(end) == crc.crc64_of(0, store[..end])
}

spec fn has_heading(store: [u8], number: u64, count: Int) -> Bool {
  state_offset <= store.size
    and store.load_le64(0) == format_name
    and store[zero_offset] == 0
    and store[version_offset] == format_version
    and store.load_le64(number_offset) == number
    and store.load_le64(count_offset) == count
}

spec fn has_state(store: [u8], state: State) -> Bool {
  entries_offset <= store.size
    and store.load_le32(state_offset) == state.interval
    and store.load_le32(state_offset + 4) == state.sudden_change
    and store.load_le64(state_offset + 8) == state.sudden_margin
    and store.load_le64(state_offset + 16) == state.margin_left
    and store.load_le64(state_offset + 24) == state.sweep_position
    and store.load_le64(state_offset + 32) == state.cut_short
}

spec fn has_entry(store: [u8], position: Int, entry: Entry) -> Bool {
  at = entries_offset + entry_size * position
  position >= 0
    and at + entry_size <= store.size
    and store.load_le32(at) == entry.reading.time
    and i32.wrap(store.load_le32(at + 4)) == entry.reading.level
    and store.load_le32(at + 8) == entry.sends
    and store.load_le32(at + 12) == entry.first_sent
    and store.load_le32(at + 16) == entry.last_sent
    and store[at + 20] == Int(entry.is_sudden)
}

// ## Writing

// Writes an image at the start of the store, and returns its size.
pub fn write(number: u64, state: State, ring: Ring, edit store: [u8]) -> Size {
  require size_for(ring.size) <= store.size

  claim result == size_for(ring.size) and has_image(store, number, state, ring.list())
  claim every at in result..store.size { store[at] == (old store)[at] }

  store.store_le64(0, format_name)
  store[zero_offset] = 0
  store[version_offset] = format_version
  store.store_le64(number_offset, number)
  store.store_le64(count_offset, u64(ring.size))
  write_state(state, edit store)
  for position in 0..ring.size {
    invariant has_heading(store, number, ring.size) and has_state(store, state)
    invariant every done in 0..position { has_entry(store, done, ring.at(done)) }

    write_entry(ring.at(position), position, edit store)
  }

  end = entry_offset(ring.size)
  store.store_le64(end, crc.crc64(0, store[..end]))
  store.store_le64(end + 8, number)
  end + trailer_size
}

fn write_state(state: State, edit store: [u8]) {
  require entries_offset <= store.size

  store.store_le32(state_offset, state.interval)
  store.store_le32(state_offset + 4, state.sudden_change)
  store.store_le64(state_offset + 8, u64(state.sudden_margin))
  store.store_le64(state_offset + 16, u64(state.margin_left))
  store.store_le64(state_offset + 24, u64(state.sweep_position))
  store.store_le64(state_offset + 32, state.cut_short)
}

fn write_entry(entry: Entry, position: Size, edit store: [u8]) {
  require entry_offset(position) + entry_size <= store.size

  at = entry_offset(position)
  store.store_le32(at, entry.reading.time)
  store.store_le32(at + 4, u32.wrap(entry.reading.level))
  store.store_le32(at + 8, entry.sends)
  store.store_le32(at + 12, entry.first_sent)
  store.store_le32(at + 16, entry.last_sent)
  store[at + 20] = u8(entry.is_sudden)
}

// ## Reading

pub spec fn is_sound(store: [u8], saved: Image) -> Bool {
  has_image(store, saved.number, saved.state, saved.entries)
    and is_lawful(saved.state, saved.entries)
    and has_counts_left(saved.state, saved.entries)
}

// Returns the image at the start of the store, if it's sound.
pub fn load(store: [u8]) -> Image? {
  claim terminates
  claim if result is some(found) { is_sound(store, found) }

  // Whatever was written reads back exactly, whatever comes after it.
  claim every saved: Image {
    if is_sound(store, saved) { result == saved }
  }

  count = try whole_count(store)
  state = try read_state(store)
  var entries = List<Entry>()
  entries.reserve(count)
  for position in 0..count {
    invariant entries.size == position
    invariant every done, entry in entries { has_entry(store, done, entry) }

    entries.push(try read_entry(store, position))
  }

  prove every saved: Image {
    if is_sound(store, saved) { saved.state == state and saved.entries == entries }
  }

  if not follows_rules(state, entries) { return none }
  Image { number: store.load_le64(number_offset), state, entries }
}

// Returns how many readings the store's image has, if all of it is there and undamaged.
fn whole_count(store: [u8]) -> Size? {
  claim every count: Size { (result == count) == is_whole(store, count) }

  if store.size < size_for(0) or store.load_le64(0) != format_name { return none }
  if store[zero_offset] != 0 or store[version_offset] != format_version { return none }
  count = try Size.of(store.load_le64(count_offset))
  if size_for(count) > store.size { return none }

  end = entry_offset(count)
  if store.load_le64(end + 8) != store.load_le64(number_offset) { return none }
  if store.load_le64(end) != crc.crc64(0, store[..end]) { return none }
  count
}

fn read_state(store: [u8]) -> State? {
  require entries_offset <= store.size

  State {
    interval: try Seconds.of(store.load_le32(state_offset)),
    sudden_change: try LevelChange.of(store.load_le32(state_offset + 4)),
    sudden_margin: try Margin.of(store.load_le64(state_offset + 8)),
    margin_left: try Size.of(store.load_le64(state_offset + 16)),
    sweep_position: try Size.of(store.load_le64(state_offset + 24)),
    cut_short: store.load_le64(state_offset + 32),
  }
}

fn read_entry(store: [u8], position: Size) -> Entry? {
  require entry_offset(position) + entry_size <= store.size

  claim every entry: Entry { (result == entry) == has_entry(store, position, entry) }

  at = entry_offset(position)
  if store[at + 20] > 1 { return none }
  Entry {
    reading: Reading { time: store.load_le32(at), level: i32.wrap(store.load_le32(at + 4)) },
    sends: store.load_le32(at + 8),
    first_sent: store.load_le32(at + 12),
    last_sent: store.load_le32(at + 16),
    is_sudden: store[at + 20] == 1,
  }
}

// ## The outbox's rules

// Whether an outbox may be in this state.
pub spec fn is_lawful(state: State, entries: [Entry]) -> Bool {
  (state.sweep_position == 0 or state.sweep_position < entries.size)
    and (every entry in entries {
      entry.reading.time % state.interval == 0
        and entry.first_sent <= entry.last_sent
        and (entry.sends > 1 or entry.first_sent == entry.last_sent)
    })
    and (every later in 0..entries.size {
      every earlier in 0..later {
        entries[earlier].reading.time != entries[later].reading.time
          and (entries[earlier].sends > 0 or entries[later].sends == 0)
      }
    })
    and are_steps_marked(entries, state.interval, state.sudden_change)
}

pub spec fn has_counts_left(state: State, entries: [Entry]) -> Bool {
  state.cut_short + entries.size <= u64.max_value()
    and every entry in entries { entry.sends < u32.max_value() }
}

// A checksum only catches accidents, so this tests all that an outbox takes for granted.
fn follows_rules(state: State, entries: [Entry]) -> Bool {
  claim result == (is_lawful(state, entries) and has_counts_left(state, entries))

  if state.sweep_position > 0 and state.sweep_position >= entries.size { return false }

  // Any of the readings may yet be cut short, and the count mustn't wrap.
  if state.cut_short > u64.max_value() - u64(entries.size) { return false }

  var positions = Map<Int, Size>(), has_unsent = false
  for position, entry in entries {
    invariant every time, at in positions { at < position and entries[at].reading.time == time }
    invariant every at in 0..position {
      is_possible(entries[at], state) and positions.get(entries[at].reading.time) == at
    }

    invariant has_unsent == (position > 0 and entries[position - 1].sends == 0)
    invariant every later in 0..position {
      every earlier in 0..later { entries[earlier].sends > 0 or entries[later].sends == 0 }
    }

    if not is_possible(entry, state) or (has_unsent and entry.sends > 0) { return false }
    if positions.put(entry.reading.time, position) is not none { return false }
    has_unsent = entry.sends == 0
  }

  for from in entries {
    next = positions.get(Int(from.reading.time) + state.interval) else continue
    if is_unmarked_change(from, entries[next], state) { return false }
  }

  true
}

// One transmission at two times could pass for cover against an outage. And `fill` has to be able
// to count another.
fn is_possible(entry: Entry, state: State) -> Bool {
  entry.reading.time % state.interval == 0
    and entry.first_sent <= entry.last_sent
    and (entry.sends > 1 or entry.first_sent == entry.last_sent)
    and entry.sends < u32.max_value()
}

// These two readings are an interval apart.
fn is_unmarked_change(from: Entry, to: Entry, state: State) -> Bool {
  (Int(to.reading.level) - from.reading.level).abs() >= state.sudden_change
    and not (from.is_sudden and to.is_sudden)
}
