// The format of one transmission:
//
//   4 bytes   the CRC-32C of `format_name` and then the rest of the message, lowest byte first
//   4 bytes   the time of the first reading, lowest byte first
//   varint    the interval between readings, in seconds
//   the rest  one or more readings, each of which is
//     0, varint  only where a new run starts: the zigzag of how many intervals it's after the
//                reading before. Within a run, each reading is one interval after the one before
//     varint     1 + the zigzag of its level less the level before, or less 0 for the first
//
// A varint is LEB128, and zigzag turns 0, -1, 1, -2… into 0, 1, 2, 3… So in a run, a change of up
// to 63 either way takes one byte. A message never ends with a 0, so a link may pad it with zeros.

must not panic

part proofs/format

import crc
import leb128
import ./reading { Level, Reading, Seconds, Time }

// The name isn't sent, but it makes the checksum fail for any other format or version.
const format_name = "tidegauge 1"
const checksum_seed = crc.crc32c(0, format_name)

const time_offset = 4
const interval_offset = 8

// The most that an interval, a jump in time or a change in level can take.
const max_varint_size = 5

// The smallest slot that holds any one reading.
pub const min_slot_size = interval_offset + 2 * max_varint_size

// `bad_checksum` is the link's doing. `malformed` has a good checksum, but no outbox wrote it.
pub type Damaged = too_short | bad_checksum | malformed

pub Damaged is Shown {
  fn text(self) -> Text {
    match self {
      :too_short => "the message is too short to hold a reading"
      :bad_checksum => "the message doesn't match its checksum"
      :malformed => "the message matches its checksum, but doesn't hold valid readings"
    }
  }
}

// The readings are in the order that they were written, which needn't be the order of their times.
pub data Message { interval: Seconds, readings: List<Reading> }

// ## The format, for the proofs

// Whether these bytes are the message with these readings, followed by any number of zeros.
pub spec fn is_message(bytes: [u8], interval: Seconds, readings: [Reading]) -> Bool {
  size = offset_after(interval, readings)
  readings.size > 0
    and is_draft(bytes, interval, readings)
    and bytes.load_le32(0) == crc.crc32c_of(checksum_seed, bytes[time_offset..size])
    and every at in size..bytes.size { bytes[at] == 0 }
}

// Whether these bytes start with that message, apart from its checksum.
pub spec fn is_draft(bytes: [u8], interval: Seconds, readings: [Reading]) -> Bool {
  readings.size == 0
    or (appears_at(bytes, body(interval, readings), interval_offset)
      and bytes.load_le32(time_offset) == readings[0].time
      and every reading in readings { reading.time % interval == 0 })
}

// All that follows the first reading's time.
spec fn body(interval: Seconds, readings: [Reading]) -> [u8] {
  claim if readings.size > 0 { result.size >= 2 and result[result.size - 1] != 0 }
  claim result.size >= readings.size

  last = readings.last() else return []
  if readings.size == 1 {
    return leb128.encoding(interval) + level_bytes(0, last.level)
  }

  before = readings[readings.size - 2]
  body(interval, readings[..readings.size - 1]) + step_bytes(interval, before, last)
}

spec fn offset_after(interval: Seconds, readings: [Reading]) -> Int {
  interval_offset + body(interval, readings).size
}

spec fn step_bytes(interval: Seconds, before: Reading, next: Reading) -> [u8] {
  jump_bytes(interval, before.time, next.time) + level_bytes(before.level, next.level)
}

spec fn jump_bytes(interval: Seconds, before: Time, time: Time) -> [u8] {
  elapsed = Int(time) - before
  if elapsed == interval { [] } else { [0] + leb128.encoding(zigzag(elapsed / interval)) }
}

spec fn level_bytes(before: Level, level: Level) -> [u8] {
  // A 0 would be taken for a jump or for padding.
  claim result.size > 0 and result[0] != 0 and result[result.size - 1] != 0 by {
    has_no_zero(zigzag(Int(level) - before) + 1)
  }

  leb128.encoding(zigzag(Int(level) - before) + 1)
}

spec fn zigzag(n: Int) -> Int {
  if n >= 0 { 2 * n } else { -2 * n - 1 }
}

// ## Writing

// Whether a message of this size leaves too little of the slot to be sure that another reading
// fits.
pub spec fn is_full(slot: [u8], size: Int) -> Bool {
  slot.size < if size == 0 { min_slot_size } else { size + 1 + 2 * max_varint_size }
}

// Whether a slot of this size holds the message with these readings.
pub spec fn fits(slot_size: Int, interval: Seconds, readings: [Reading]) -> Bool {
  offset_after(interval, readings) <= slot_size
}

// Writes one message, a reading at a time. Every call has to be given the same slot.
pub type Writer {
  pub readonly interval: Seconds,
  previous: Reading = Reading { time: 0, level: 0 },
  pub readonly size: Size = 0,
  pub readonly written: ProofOnly<List<Reading>> = proof_only([]),
} where size == 0 or size > interval_offset
  claim @size == if @written.size == 0 { 0 } else { offset_after(@interval, @written) }
  claim @previous == (@written.last() else Reading { time: 0, level: 0 })

pub fn Writer.new(interval: Seconds) -> Writer { Writer { interval } }

// Returns false, and writes nothing, if the reading doesn't fit.
pub inline fn Writer.add(edit self, reading: Reading, edit slot: [u8]) -> Bool {
  proved require reading.time % @interval == 0
  proved require is_draft(slot, @interval, @written)

  claim @interval == old @interval
  claim @written == if result { old @written + [reading] } else { old @written }
  claim is_draft(slot, @interval, @written)
  claim if result { old @size < @size <= slot.size } else { @size == old @size }
  claim result == fits(slot.size, @interval, old @written + [reading])
  claim result or is_full(slot, @size)

  level_code = leb128.zigzag(Int(reading.level) - @previous.level) + 1
  prove level_code == zigzag(Int(reading.level) - @previous.level) + 1
  elapsed = Int(reading.time) - @previous.time
  var at: Int = @size

  // Nearly every reading carries on a run with a small change.
  if elapsed == @interval and level_code < 0x80 and 0 < at < slot.size {
    slot[at] = u8(level_code)
    proof next_is_written(old slot, slot, @interval, @written, reading)
    @size = at + 1
    @previous = reading
    @written = proof_only(@written + [reading])
    return true
  }

  level_size = varint_size(level_code)
  if at == 0 {
    if interval_offset + varint_size(@interval) + level_size > slot.size { return false }
    slot.store_le32(time_offset, reading.time)
    at = put_varint(edit slot, interval_offset, @interval)
  } else if elapsed != @interval {
    jump_code = leb128.zigzag(elapsed / @interval)
    prove jump_code == zigzag(elapsed / @interval)
    if at + 1 + varint_size(jump_code) + level_size > slot.size { return false }
    slot[at] = 0
    at = put_varint(edit slot, at + 1, jump_code)
  } else if at + level_size > slot.size {
    return false
  }

  @size = put_varint(edit slot, at, level_code)
  prove is_draft(slot, @interval, @written + [reading]) by {
    if @written.size > 0 {
      next_is_written(old slot, slot, @interval, @written, reading)
    }
  }

  @previous = reading
  @written = proof_only(@written + [reading])
  true
}

// Writes the checksum, and returns the message's size, which is 0 if no reading was added.
pub fn Writer.finish(self, edit slot: [u8]) -> Size {
  require @size <= slot.size
  proved require is_draft(slot, @interval, @written)

  claim result == @size
  claim if result > 0 { is_message(slot[..result], @interval, @written) }

  if @size > 0 {
    slot.store_le32(0, crc.crc32c(checksum_seed, slot[time_offset..@size]))
  }

  @size
}

fn varint_size(n: u64) -> Size {
  require n < 1 << 35

  claim result == leb128.encoding(Int(n)).size

  if n < 1 << 7 { return 1 }
  if n < 1 << 14 { return 2 }
  if n < 1 << 21 { return 3 }
  if n < 1 << 28 { 4 } else { 5 }
}

// Returns the offset after the varint. The library's `put` needs a list, which could allocate.
inline fn put_varint(edit slot: [u8], at: Size, n: u64) -> Size {
  require n < 1 << 35, at + varint_size(n) <= slot.size

  claim result == at + varint_size(n) and appears_at(slot, leb128.encoding(Int(n)), at)
  claim every i in 0..slot.size { at <= i < result or slot[i] == (old slot)[i] }

  last = at + varint_size(n) - 1
  var rest = n
  for i in at..last {
    invariant slot[at..i] + leb128.encoding(Int(rest)) == leb128.encoding(Int(n))
    invariant every other in 0..slot.size { at <= other < i or slot[other] == (old slot)[other] }

    slot[i] = u8.wrap(rest) | 0x80
    rest >>= 7
  }

  slot[last] = u8.wrap(rest)
  last + 1
}

// ## Reading

// Reads one message, with no need for any other, or for the gauge's settings.
pub fn decode(received: [u8]) -> Message fails Damaged {
  claim terminates

  // Whatever was written reads back exactly, even if the link has padded it.
  claim every sent: Message {
    if is_message(received, sent.interval, sent.readings) { succeeds and result == sent }
  }

  // An image of an outbox has a 0 here.
  claim if succeeds { received.get(interval_offset) != 0 }

  // A small message can't fill the caller's memory.
  claim if succeeds { 1 <= result.readings.size <= received.size }

  // A receiver would put a time between two intervals in the wrong place.
  claim if succeeds {
    every reading in result.readings { reading.time % result.interval == 0 }
  }

  last = received.find_last_where(byte => byte != 0) else fail :too_short
  if last <= interval_offset { fail :too_short }
  bytes = received[..last + 1]
  if bytes.load_le32(0) != crc.crc32c(checksum_seed, bytes[time_offset..]) { fail :bad_checksum }
  read_message(bytes)
}

// Reads a message that has no padding, and whose checksum is right.
fn read_message(bytes: [u8]) -> Message fails Damaged {
  require bytes.size > interval_offset

  claim every sent: Message {
    if fills(bytes, sent) { succeeds and result == sent }
  }

  claim if succeeds { bytes[interval_offset] != 0 }
  claim if succeeds { 1 <= result.readings.size <= bytes.size }
  claim if succeeds {
    every reading in result.readings { reading.time % result.interval == 0 }
  }

  prove every sent: Message {
    if fills(bytes, sent) { has_first(bytes, sent.interval, sent.readings) }
  } by {
    first_is_there(bytes, sent.interval, sent.readings)
  }

  var at = interval_offset
  interval = Seconds.of(read_varint(bytes, edit at)) else fail :malformed
  first_time = bytes.load_le32(time_offset)
  if first_time % interval != 0 { fail :malformed }

  var readings = List<Reading>()
  readings.reserve(bytes.size - at)
  var reading = Reading { time: first_time, level: read_level(bytes, edit at, 0) }
  readings.push(reading)
  while at < bytes.size {
    invariant 1 <= readings.size <= at <= bytes.size
    invariant readings.last() == reading
    invariant every sent: Message {
      if fills(bytes, sent) {
        interval == sent.interval
          and readings.size <= sent.readings.size
          and readings == sent.readings[..readings.size]
          and at == offset_after(interval, sent.readings[..readings.size])
      }
    }

    // The bytes that are left start with the next reading that was sent.
    prove every sent: Message {
      if fills(bytes, sent) { has_next(bytes, interval, sent.readings, readings.size) }
    }

    reading = read_next(bytes, edit at, interval, reading)
    readings.push(reading)
  }

  prove every sent: Message {
    if fills(bytes, sent) { readings.size == sent.readings.size }
  } by {
    if readings.size < sent.readings.size {
      next_is_there(bytes, interval, sent.readings, readings.size)
    }
  }

  Message { interval, readings }
}

inline fn read_next(bytes: [u8], edit at: Int, interval: Seconds, before: Reading) -> Reading
    fails Damaged {
  require 0 <= at < bytes.size
  proved require before.time % interval == 0

  claim if succeeds { old at < at <= bytes.size and result.time % interval == 0 }
  claim every next: Reading {
    if next.time % interval == 0 and follows_at(bytes, old at, interval, before, next) {
      succeeds and result == next and at == old at + step_bytes(interval, before, next).size
    }
  }

  // A jump is told from a level by its first byte.
  prove every next: Reading {
    if follows_at(bytes, at, interval, before, next) {
      marks_jump(bytes, at, interval, before, next)
    }
  }

  var steps = 1
  if bytes[at] == 0 {
    at += 1
    steps = read_jump(bytes, edit at)
  }

  time = time_after(before.time, steps, interval) else fail :malformed
  Reading { time, level: read_level(bytes, edit at, before.level) }
}

inline fn read_jump(bytes: [u8], edit at: Int) -> Int fails Damaged {
  claim every steps: Int {
    if appears_at(bytes, leb128.encoding(zigzag(steps)), old at) {
      succeeds and result == steps and at == old at + leb128.encoding(zigzag(steps)).size
    }
  }

  leb128.from_zigzag(read_varint(bytes, edit at))
}

inline fn read_level(bytes: [u8], edit at: Int, before: Level) -> Level fails Damaged {
  claim every level: Level {
    if appears_at(bytes, level_bytes(before, level), old at) {
      succeeds and result == level and at == old at + level_bytes(before, level).size
    }
  }

  code = read_varint(bytes, edit at)
  if code == 0 { fail :malformed }
  prove zigzag(leb128.from_zigzag(code - 1)) == code - 1
  sum = leb128.from_zigzag(code - 1).checked_add(before) else fail :malformed
  Level.of(sum) else fail :malformed
}

inline fn read_varint(bytes: [u8], edit at: Int) -> u64 fails Damaged {
  claim every n: u64 {
    if appears_at(bytes, leb128.encoding(Int(n)), old at) {
      succeeds and result == n and at == old at + leb128.encoding(Int(n)).size
    }
  }

  leb128.read(bytes, edit at) else fail :malformed
}

fn time_after(time: Time, steps: Int, interval: Seconds) -> Time? {
  elapsed = try steps.checked_mul(interval)
  Time.of(try elapsed.checked_add(time))
}
