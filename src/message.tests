// Returns a message of the readings up to the first that doesn't fit, and how many those are.
fn write(interval: Seconds, readings: [Reading], slot_size: Size) -> (List<u8>, Size) {
  var slot = List.filled(slot_size, u8(0xee)), writer = Writer(interval), count = 0
  while count < readings.size and writer.add(readings[count], edit slot) { count += 1 }
  size = writer.finish(edit slot)
  expect slot[size..].all(byte => byte == 0xee)
  (copy slot[..size], count)
}

fn with_checksum(body: [u8]) -> List<u8> {
  concat([crc.crc32c(0, concat(["tidegauge 1", body])).le_bytes(), body])
}

const two_runs = [
  Reading { time: 600, level: 100 },
  Reading { time: 660, level: 100 },
  Reading { time: 720, level: 37 },
  Reading { time: 120, level: 38 },
]

test "the format, worked by hand" {
  // The changes are 100, 0, -63 and 1, and the second run starts 10 intervals back.
  bytes = with_checksum([0x58, 2, 0, 0, 60, 0xc9, 1, 1, 126, 0, 19, 3])
  expect write(60, two_runs, 16) == (bytes, 4)
  expect write(60, two_runs, 15).1 == 3
  expect decode(bytes) == Message { interval: 60, readings: two_runs[..] }
}

test "what fits in a slot reads back exactly" (interval: Seconds, raw: List<Reading>, size: u8) {
  readings = raw.map(each => Reading { ..each, time: each.time - each.time % interval })
  (bytes, count) = write(interval, readings, size)
  if count == 0 {
    expect bytes.is_empty()
  } else {
    expect decode(bytes) == Message { interval, readings: readings[..count] }
  }

  // A reading is only refused if it really doesn't fit.
  if count < readings.size {
    expect write(interval, readings[..count + 1], 999).0.size > size
  }
}

test "changes at the edge of each varint size read back" {
  level = Level(each(1, -1) * ((1 << each(6, 13, 20, 27)) + each(-1, 0, 1)))
  readings = [Reading { time: 0, level }, Reading { time: 1, level: 0 }]
  expect decode(write(1, readings, 99).0).readings == readings
}

test "the extremes of time and level read back, and one fits in the smallest slot" {
  interval = each(Seconds(1), u32.max_value())
  low = Reading { time: u32.max_value(), level: i32.min_value() }
  high = Reading { time: 0, level: i32.max_value() }
  expect decode(write(interval, [low, high, low], 99).0).readings == [low, high, low]
  expect write(interval, [low], min_slot_size).1 == 1
}

test "a link may pad a message with zeros" {
  (bytes, _) = write(60, two_runs, 99)
  expect decode(bytes + List.filled(20, u8(0))) == decode(bytes)
  expect decode(List.filled(20, u8(0))) fails :too_short
}

test "a message that's cut short is refused" {
  (bytes, _) = write(60, two_runs, 99)
  for size in 0..10 { expect decode(bytes[..size]) fails :too_short }
  for size in 10..bytes.size { expect decode(bytes[..size]) fails :bad_checksum }
}

test "a message with any one byte changed is refused" {
  var bytes = write(60, two_runs, 99).0
  for at in 0..bytes.size {
    for flips in 1..256 {
      bytes[at] ^= u8(flips)
      expect decode(bytes) fails :bad_checksum
      bytes[at] ^= u8(flips)
    }
  }
}

fn decode_body(time: Time, rest: [u8]) -> Message {
  decode(with_checksum(concat([time.le_bytes(), rest])))
}

test "nonsense with a good checksum is refused" {
  expect decode_body(60, [60, 1]) succeeds
  expect decode_body(60, [0, 1]) fails :malformed  // The interval is 0.
  expect decode_body(61, [60, 1]) fails :malformed  // The time is between two intervals.
  expect decode_body(0, [0x80, 1]) fails :malformed  // There's no reading.
  expect decode_body(60, [60, 0x81]) fails :malformed  // A varint isn't finished.
  expect decode_body(60, [60, 0, 4, 1]) fails :malformed  // It starts with a jump.
  expect decode_body(60, [60, 1, 0, 4]) fails :malformed  // A jump has no level.
  expect decode_body(60, [60, 1, 0, 3, 1]) fails :malformed  // It jumps to before 1970.
  expect decode_body(u32.max_value(), [1, 1, 1]) fails :malformed  // It runs past the last time.
  expect decode_body(60, [60, 0x81, 0x80, 0x80, 0x80, 0x10]) fails :malformed  // The level is 2^31.
}

test "a change or a jump of 64 bits is refused" {
  largest = concat([[u8(0xff); 9], [u8(1)]])
  expect decode_body(60, concat([[u8(60), 3], largest])) fails :malformed
  expect decode_body(60, concat([[u8(60), 3, 0], largest, [u8(1)]])) fails :malformed
}
