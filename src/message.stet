// The format of one transmission:
//
//   4 bytes   the CRC-32C of `format_name` and then the rest of the message, lowest byte first
//   4 bytes   the time of the first reading, lowest byte first
//   varint    the interval between readings, in seconds
//   the rest  one or more readings, each of which is
//     0, varint  only where a new run starts: the zigzag of how many intervals it's after the
//                reading before. Within a run, each reading is one interval after the one before
//     varint     1 + the zigzag of its level less the level before, or less 0 for the first
//
// A varint is LEB128, and zigzag turns 0, -1, 1, -2… into 0, 1, 2, 3… So in a run, a change of up
// to 63 either way takes one byte. A message never ends with a 0, so a link may pad it with zeros.

must not panic

import crc
import leb128
import ./reading { Level, Reading, Seconds, Time }

// The name isn't sent, but it makes the checksum fail for any other format or version.
const format_name = "tidegauge 1"
const checksum_seed = crc.crc32c(0, format_name)

const time_offset = 4
const interval_offset = 8

// The most that an interval, a jump in time or a change in level can take.
const max_varint_size = 5

// The smallest slot that holds any one reading.
pub const min_slot_size = interval_offset + 2 * max_varint_size

// `bad_checksum` is the link's doing. `malformed` has a good checksum, but no outbox wrote it.
pub type Damaged = too_short | bad_checksum | malformed

pub Damaged is Shown {
  fn text(self) -> Text {
    match self {
      :too_short => "the message is too short to hold a reading"
      :bad_checksum => "the message doesn't match its checksum"
      :malformed => "the message matches its checksum, but doesn't hold valid readings"
    }
  }
}

// The readings are in the order that they were written, which needn't be the order of their times.
pub data Message { interval: Seconds, readings: List<Reading> }

// Writes one message, a reading at a time. Every call has to be given the same slot.
pub type Writer {
  interval: Seconds,
  previous: Reading = Reading { time: 0, level: 0 },
  pub readonly size: Size = 0,
} where size == 0 or size > interval_offset

pub fn Writer.new(interval: Seconds) -> Writer { Writer { interval } }

// Returns false, and writes nothing, if the reading doesn't fit. Its time has to be a multiple of
// the interval.
pub inline fn Writer.add(edit self, reading: Reading, edit slot: [u8]) -> Bool {
  claim if result { old @size < @size <= slot.size } else { @size == old @size }
  claim if old @size == 0 and slot.size >= min_slot_size { result }

  level_code = leb128.zigzag(Int(reading.level) - @previous.level) + 1
  elapsed = Int(reading.time) - @previous.time
  var at: Int = @size

  // Nearly every reading carries on a run with a small change.
  if elapsed == @interval and level_code < 0x80 and 0 < at < slot.size {
    slot[at] = u8(level_code)
    @size = at + 1
    @previous = reading
    return true
  }

  level_size = varint_size(level_code)
  if at == 0 {
    if interval_offset + varint_size(@interval) + level_size > slot.size { return false }
    slot.store_le32(time_offset, reading.time)
    at = put_varint(edit slot, interval_offset, @interval)
  } else if elapsed != @interval {
    jump_code = leb128.zigzag(elapsed / @interval)
    if at + 1 + varint_size(jump_code) + level_size > slot.size { return false }
    slot[at] = 0
    at = put_varint(edit slot, at + 1, jump_code)
  } else if at + level_size > slot.size {
    return false
  }

  @size = put_varint(edit slot, at, level_code)
  @previous = reading
  true
}

// Writes the checksum, and returns the message's size, which is 0 if no reading was added.
pub fn Writer.finish(self, edit slot: [u8]) -> Size {
  require @size <= slot.size

  if @size > 0 {
    slot.store_le32(0, crc.crc32c(checksum_seed, slot[time_offset..@size]))
  }

  @size
}

fn varint_size(n: u64) -> Size {
  require n < 1 << 35

  if n < 1 << 7 { return 1 }
  if n < 1 << 14 { return 2 }
  if n < 1 << 21 { return 3 }
  if n < 1 << 28 { 4 } else { 5 }
}

// Returns the offset after the varint. The library's `put` needs a list, which could allocate.
inline fn put_varint(edit slot: [u8], at: Size, n: u64) -> Size {
  require n < 1 << 35, at + varint_size(n) <= slot.size

  last = at + varint_size(n) - 1
  var rest = n
  for i in at..last {
    slot[i] = u8.wrap(rest) | 0x80
    rest >>= 7
  }

  slot[last] = u8.wrap(rest)
  last + 1
}

// Reads one message, with no need for any other, or for the gauge's settings.
pub fn decode(received: [u8]) -> Message fails Damaged {
  claim terminates

  // A small message can't fill the caller's memory.
  claim if succeeds { 1 <= result.readings.size <= received.size }

  // A receiver would put a time between two intervals in the wrong place.
  claim if succeeds {
    every reading in result.readings { reading.time % result.interval == 0 }
  }

  last = received.find_last_where(byte => byte != 0) else fail :too_short
  if last <= interval_offset { fail :too_short }
  bytes = received[..last + 1]
  if bytes.load_le32(0) != crc.crc32c(checksum_seed, bytes[time_offset..]) { fail :bad_checksum }

  var at = interval_offset
  interval = Seconds.of(read_varint(bytes, edit at)) else fail :malformed
  first_time = bytes.load_le32(time_offset)
  if first_time % interval != 0 { fail :malformed }

  var readings = List<Reading>()
  readings.reserve(bytes.size - at)
  var reading = Reading { time: first_time, level: level_after(0, read_varint(bytes, edit at)) }
  readings.push(reading)
  while at < bytes.size {
    var steps = 1
    if bytes[at] == 0 {
      at += 1
      steps = leb128.from_zigzag(read_varint(bytes, edit at))
    }

    reading.time = time_after(reading.time, steps, interval) else fail :malformed
    reading.level = level_after(reading.level, read_varint(bytes, edit at))
    readings.push(reading)
  }

  Message { interval, readings }
}

inline fn read_varint(bytes: [u8], edit at: Int) -> u64 fails Damaged {
  leb128.read(bytes, edit at) else fail :malformed
}

fn time_after(time: Time, steps: Int, interval: Seconds) -> Time? {
  elapsed = try steps.checked_mul(interval)
  Time.of(try elapsed.checked_add(time))
}

fn level_after(level: Level, code: u64) -> Level fails Damaged {
  if code == 0 { fail :malformed }
  sum = leb128.from_zigzag(code - 1).checked_add(level) else fail :malformed
  Level.of(sum) else fail :malformed
}
