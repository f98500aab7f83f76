fn message_of(readings: [(Time, Level)], interval: Seconds = 60) -> List<u8> {
  var slot = List.filled(20 + 11 * readings.size, u8(0)), writer = message.Writer(interval)
  for (time, level) in readings { expect writer.add(Reading { time, level }, edit slot) }
  slot.truncate(writer.finish(edit slot))
  slot
}

test "a level is known only at the exact time that it was read" {
  var receiver = Receiver(60)
  receiver.receive(message_of([(120, 7), (180, 0), (0, -3)]))
  expect receiver.level_at(0) == -3 and receiver.level_at(120) == 7 and receiver.level_at(180) == 0
  expect receiver.level_at(each(60, 119, 121, 240, 64 * 60, u32.max_value())) is none
}

test "a repeat changes nothing, but two levels for one time make it missing for good" {
  var receiver = Receiver(60)
  original = message_of([(60, 1), (120, 2)])
  receiver.receive(original)
  receiver.receive(original)
  expect receiver.level_at(120) == 2 and not receiver.is_disputed(120)

  receiver.receive(message_of([(120, 9), (180, 3)]))
  receiver.receive(original)
  expect receiver.level_at(120) is none and receiver.is_disputed(120)
  expect receiver.level_at(60) == 1 and receiver.level_at(180) == 3
  expect not receiver.is_disputed(121) and not receiver.is_disputed(240)
}

test "a damaged message is refused, and so is one with another interval" {
  var receiver = Receiver(60)
  bytes = message_of([(60, 1), (120, 2)])
  expect receiver.receive(bytes[..bytes.size - 1]) fails Damaged.bad_checksum
  expect receiver.receive(message_of([(360, 1)], 360)) fails WrongInterval {
    expected: 60,
    found: 360,
  }

  expect receiver.pages.is_empty()
}
