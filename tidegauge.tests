test "a failure says what was wrong" {
  expect "{RingTooShort { min_capacity: 125 }}"
    == "the ring needs at least 125 readings for this outage and slot_period"
  expect "{SlotTooSmall { size: 9 }}" == "a slot needs at least 18 bytes, and this has 9"
  expect "{WrongInterval { expected: 60, found: 360 }}"
    == "the message has a reading every 360 s, and not every 60 s"
  expect "{BadTime.already_recorded}" == "the ring already has a reading for that time"
  expect "{Damaged.bad_checksum}" == "the message doesn't match its checksum"
  expect "{StoreTooSmall { needed: 250 }}" == "saving this outbox needs 250 bytes"
  expect "{NoSoundImage {}}" == "neither store has a sound image of an outbox"
  expect "{IntervalChanged { saved: 60, wanted: 120 }}"
    == "the saved outbox has a reading every 60 s, and not every 120 s"
}
