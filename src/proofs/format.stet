// Lemmas for the proof that a message reads back.
part of message

// Whether the bytes are just this message, with no padding and whatever its checksum is.
spec fn fills(bytes: [u8], sent: Message) -> Bool {
  sent.readings.size > 0
    and is_draft(bytes, sent.interval, sent.readings)
    and bytes.size == offset_after(sent.interval, sent.readings)
}

// Whether the bytes at `at` take a message from one reading to the next.
spec fn follows_at(
  bytes: [u8],
  at: Int,
  interval: Seconds,
  before: Reading,
  next: Reading,
) -> Bool {
  jump = jump_bytes(interval, before.time, next.time)
  appears_at(bytes, jump, at)
    and appears_at(bytes, level_bytes(before.level, next.level), at + jump.size)
}

spec fn marks_jump(
  bytes: [u8],
  at: Int,
  interval: Seconds,
  before: Reading,
  next: Reading,
) -> Bool {
  elapsed = Int(next.time) - before.time
  if elapsed == interval { return bytes.get(at) != 0 }
  bytes.get(at) == 0 and appears_at(bytes, leb128.encoding(zigzag(elapsed / interval)), at + 1)
}

// Whether the interval and the first level are where a reader looks for them.
spec fn has_first(bytes: [u8], interval: Seconds, readings: [Reading]) -> Bool {
  first = readings.first() else return false
  level_offset = interval_offset + leb128.encoding(interval).size
  appears_at(bytes, leb128.encoding(interval), interval_offset)
    and appears_at(bytes, level_bytes(0, first.level), level_offset)
    and offset_after(interval, readings[..1]) == level_offset + level_bytes(0, first.level).size
}

// The same, for the reading that follows the first `done` of them.
spec fn has_next(bytes: [u8], interval: Seconds, readings: [Reading], done: Int) -> Bool {
  if done < 1 or done >= readings.size { return false }
  at = offset_after(interval, readings[..done])
  follows_at(bytes, at, interval, readings[done - 1], readings[done])
    and offset_after(interval, readings[..done + 1])
      == at + step_bytes(interval, readings[done - 1], readings[done]).size
}

proof fn has_no_zero(n: Int) {
  require n > 0

  claim every byte in leb128.encoding(n) { byte != 0 }

  if n >= 128 { has_no_zero(n / 128) }
}

proof fn first_is_there(bytes: [u8], interval: Seconds, readings: [Reading]) {
  require readings.size > 0, is_draft(bytes, interval, readings)

  claim has_first(bytes, interval, readings)
}

proof fn next_is_there(bytes: [u8], interval: Seconds, readings: [Reading], done: Int) {
  require 1 <= done < readings.size, is_draft(bytes, interval, readings)

  claim has_next(bytes, interval, readings, done)
}

proof fn next_is_written(
  was: [u8],
  bytes: [u8],
  interval: Seconds,
  written: [Reading],
  next: Reading,
) {
  require written.size > 0, is_draft(was, interval, written), next.time % interval == 0
  require bytes.size == was.size,
    every at in 0..offset_after(interval, written) { bytes[at] == was[at] }
  require follows_at(
    bytes,
    offset_after(interval, written),
    interval,
    written[written.size - 1],
    next,
  )

  claim is_draft(bytes, interval, written + [next])
}
