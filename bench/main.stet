// Times both ends of the link on ten years of readings, taken each minute and sent every five.
// Then times saving and restoring a full ring.
import tidegauge { Level, Outbox, Reading, Receiver, Settings, Span, Time }

const minutes = 10 * 365 * 24 * 60

fn main() {
  time_link(capacity: 360, slot_size: 32)
  time_link(capacity: 1440, slot_size: 340)
  time_link(capacity: 365 * 1440, slot_size: 340)
  time_restart(capacity: 360)
  time_restart(capacity: 365 * 1440)
}

// A tide, with a step in it every few days.
fn level_at(minute: Int) -> Level {
  Level((minute % 744 - 372).abs() * 9 + minute / 5000 % 2 * 400)
}

fn time_link(capacity: tidegauge.Capacity, slot_size: Size) {
  var outbox = Outbox(Settings { interval: 60, capacity, sudden_change: 50, slot_period: 300 })
  var slots = List.filled(minutes / 5 * slot_size, u8(0))
  started = Clock.monotonic()
  for minute in 0..minutes {
    now = Time(minute * 60)
    _ = outbox.record(Reading { time: now, level: level_at(minute) })
    start = minute / 5 * slot_size
    if minute % 5 == 4 { _ = outbox.fill(edit slots[start..start + slot_size], now) }
  }

  sent = Clock.monotonic()
  var receiver = Receiver(60)
  for slot in slots.chunks(slot_size) { receiver.receive(slot) }

  received = Clock.monotonic()
  span = receiver.span() else panic("nothing arrived")
  series = receiver.series(span)
  if series.size != minutes or not receiver.gaps(span).is_empty() { panic("a reading is missing") }
  for minute, sample in series {
    if sample.level != level_at(minute) { panic("a level is wrong") }
  }

  Console.print("a ring of {capacity}, and slots of {slot_size} bytes:")
  Console.print("  sent in {sent - started}, and received in {received - sent}")
  Console.print("  listed and checked in {Clock.monotonic() - received}")

  listed = Clock.monotonic()
  first_day = receiver.take_out(Span { first: 0, last: 24 * 60 * 60 - 1 })
  trimmed = Clock.monotonic()
  if first_day.size + receiver.take_out(span).size != minutes { panic("a reading is missing") }
  Console.print(
    "  a day taken out in {trimmed - listed}, and the rest in {Clock.monotonic() - trimmed}"
  )
}

fn time_restart(capacity: tidegauge.Capacity) {
  settings = Settings { interval: 60, capacity, sudden_change: 50, slot_period: 300 }
  var outbox = Outbox(settings), store = List.filled(tidegauge.store_size(capacity), u8(255))
  for minute in 0..capacity {
    _ = outbox.record(Reading { time: Time(minute * 60), level: level_at(minute) })
  }

  started = Clock.monotonic()
  _ = outbox.save(edit store)
  Console.print("a ring of {capacity} was saved in {Clock.monotonic() - started}:")
  for sudden_change in [u32(50), 5] {
    saved = Clock.monotonic()
    restored = Outbox.restore(store, store, Settings { ..settings, sudden_change })
    if restored.outbox.unsent != capacity { panic("a reading is missing") }
    Console.print("  restored with sudden_change {sudden_change} in {Clock.monotonic() - saved}")
  }
}
