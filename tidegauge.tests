test "a failure says what was wrong" {
  expect "{RingTooShort { min_capacity: 121 }}"
    == "the ring needs at least 121 readings to outlast the outage"
  expect "{SlotTooSmall { size: 9 }}" == "a slot needs at least 18 bytes, and this has 9"
  expect "{WrongInterval { expected: 60, found: 360 }}"
    == "the message has a reading every 360 s, and not every 60 s"
  expect "{BadTime.already_recorded}" == "the ring already has a reading for that time"
  expect "{Damaged.bad_checksum}" == "the message doesn't match its checksum"
}
