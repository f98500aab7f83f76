// Tries rules 8 to 15 of NOTES.md, on an outbox that's saved and restored.
import tidegauge { Level, Outbox, Reading, Settings, StoreTooSmall, Time }

const usual = Settings { interval: 60, capacity: 360, sudden_change: 50, slot_period: 300 }
const small_ring = Settings { ..usual, capacity: 8, outage: 120, slot_period: 60 }

fn keep(edit outbox: Outbox, time: Time, level: Level = 100) {
  expect outbox.record(Reading { time, level }) is none
}

fn transmit(edit outbox: Outbox, now: Time, slot_size: Size = 32) -> List<u8> {
  var slot = List.filled(slot_size, u8(0))
  size = outbox.fill(edit slot, now)
  copy slot[..size]
}

fn erased(settings: Settings) -> List<u8> {
  List.filled(tidegauge.store_size(settings.capacity), u8(255))
}

fn image_of(edit outbox: Outbox) -> List<u8> {
  var store = erased(outbox.settings)
  size = outbox.save(edit store)
  copy store[..size]
}

test "even an empty ring is refused less room than a full one needs" {
  needed = tidegauge.store_size(360)
  expect needed <= 8768

  var outbox = Outbox(usual), untouched = Outbox(usual), store = List.filled(needed - 1, u8(7))
  expect outbox.save(edit store) fails StoreTooSmall { needed: 7642 }
  expect store.all(byte => byte == 7)
  expect image_of(edit outbox) == image_of(edit untouched)

  for minute in 0..400 {
    _ = outbox.record(Reading { time: Time(minute * 60), level: 0 })
  }

  expect image_of(edit outbox).size == needed
}

test "saving changes nothing that's sent" {
  var outbox = Outbox(small_ring), unsaved = Outbox(small_ring)
  for now in Time(0)..1200 by 60 {
    keep(edit outbox, now)
    keep(edit unsaved, now)
    _ = image_of(edit outbox)
    expect transmit(edit outbox, now, 18) == transmit(edit unsaved, now, 18)
  }
}
