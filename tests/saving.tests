// Tries rules 6 to 12 of NOTES.md, on an outbox that's saved and restored.
import random
import tidegauge {
  Damaged, IntervalChanged, Level, NoSoundImage, Outbox, Reading, Receiver, RingTooShort, Settings,
  Span, Store, StoreTooSmall, Time,
}
import ./gauge { Step, Timetable, Transmission, deliver, keep, run, small_ring, transmit, usual }
import ./tamper

const ring_of_8 = small_ring(8)

fn erased(settings: Settings) -> List<u8> {
  List.filled(tidegauge.store_size(settings.capacity), u8(255))
}

fn image_of(edit outbox: Outbox) -> List<u8> {
  var store = erased(outbox.settings)
  size = outbox.save(edit store)
  copy store[..size]
}

test "even an empty ring is refused less room than a full one needs" {
  needed = tidegauge.store_size(360)
  expect needed <= 8768

  var outbox = Outbox(usual), untouched = Outbox(usual), store = List.filled(needed - 1, u8(7))
  expect outbox.save(edit store) fails StoreTooSmall { needed: 7642 }
  expect store.all(byte => byte == 7)
  expect image_of(edit outbox) == image_of(edit untouched)

  for minute in 0..400 {
    _ = outbox.record(Reading { time: Time(minute * 60), level: 0 })
  }

  expect image_of(edit outbox).size == needed
}

test "saving changes nothing that's sent" {
  var outbox = Outbox(ring_of_8), unsaved = Outbox(ring_of_8)
  for now in Time(0)..1200 by 60 {
    keep(edit outbox, now)
    keep(edit unsaved, now)
    _ = image_of(edit outbox)
    expect transmit(edit outbox, now, 18) == transmit(edit unsaved, now, 18)
  }
}

// Saves, and goes on with the restored outbox, which has to have room for every unsent reading.
fn restart(edit outbox: Outbox, settings: Settings) {
  restored = Outbox.restore(image_of(edit outbox), [], settings)
  expect restored.store == :first and restored.lost.is_empty()
  outbox = restored.outbox
}

fn times(outbox: Outbox) -> List<Time> { outbox.entries().map(entry => entry.reading.time) }

fn sudden_times(outbox: Outbox) -> List<Time> {
  outbox.entries().filter(entry => entry.is_sudden).map(entry => entry.reading.time)
}

fn times_in(message: [u8]) -> List<Time> {
  tidegauge.decode(message).readings.map(reading => reading.time)
}

// 1,000 readings, with a sudden change at 18,000.
fn long_run() -> List<Step> {
  Timetable { until: 60_000 }.steps(time => if time < 18_000 { 2000 } else { 2400 })
}

// ## The same settings

test "an empty outbox is restored empty" {
  var outbox = Outbox(usual)
  restart(edit outbox, usual)
  expect outbox.entries().is_empty()
  expect transmit(edit outbox, 0).is_empty()
}

test "a restart after every call changes no message, so an outage still loses nothing" {
  set_time_limit(120s)
  var outbox = Outbox(usual), unsaved = Outbox(usual), sent = List<Transmission>()
  for step in long_run() {
    sent += run(edit outbox, [step], slot_size: 32)
    restart(edit outbox, usual)
  }

  expect sent == run(edit unsaved, long_run(), slot_size: 32)
  expect outbox.cut_short == 0

  receiver = deliver(sent, time => 18_000 <= time < 25_200)
  expect receiver.gaps(Span { first: 0, last: 54_000 }).is_empty()
}

test "the same settings add no mark, though two readings have become neighbors" {
  settings = Settings { ..ring_of_8, capacity: 3, sudden_margin: 1 }
  var outbox = Outbox(settings)
  keep(edit outbox, 60)
  keep(edit outbox, 0)
  keep(edit outbox, 120, level: 300)
  _ = transmit(edit outbox, 120)
  keep(edit outbox, 180, level: 300)
  expect sudden_times(outbox) == [120]

  restart(edit outbox, settings)
  expect sudden_times(outbox) == [120]
}

// ## Two stores

test "the last whole save is restored, whatever the times of its readings" {
  var outbox = Outbox(ring_of_8), first = erased(ring_of_8), second = erased(ring_of_8)
  keep(edit outbox, 600, level: 100)
  _ = outbox.save(edit first)
  keep(edit outbox, 660, level: 101)
  _ = outbox.save(edit second)
  var restored = Outbox.restore(first, second, ring_of_8)
  expect restored.store == :second and times(restored.outbox) == [600, 660]

  before = first
  keep(edit restored.outbox, 60, level: 102)
  size = restored.outbox.save(edit first)
  for written in 0..=size {
    torn = first[..written] + before[written..]
    restored = Outbox.restore(torn, second, ring_of_8)
    if torn == first {
      expect restored.store == :first and times(restored.outbox) == [600, 660, 60]
    } else {
      expect restored.store == :second and times(restored.outbox) == [600, 660]
    }
  }
}

// Returns the store that's used, whether the other was sound, and the readings' times.
fn outcome(first: [u8], second: [u8]) -> (Store, Bool, List<Time>) {
  restored = Outbox.restore(first, second, usual)
  (restored.store, restored.is_other_sound, times(restored.outbox))
}

fn with_bit_flipped(take store: List<u8>) -> List<u8> {
  store[tamper.level(0)] ^= 1
  store
}

test "restoring says whether the other store was sound" {
  var outbox = Outbox(usual), first = erased(usual), second = erased(usual)
  keep(edit outbox, 600, level: 100)
  _ = outbox.save(edit first)
  keep(edit outbox, 660, level: 101)
  half = outbox.save(edit second) / 2
  expect outcome(first, second) == (:second, true, [600, 660])

  half_written = second[..half] + erased(usual)[half..]
  for spoiled in [with_bit_flipped(second), half_written, erased(usual), []] {
    expect outcome(first, spoiled) == (:first, false, [600])
  }

  expect outcome(with_bit_flipped(first), second) == (:second, false, [600, 660])
  expect outcome(second, second) == (:first, true, [600, 660])
}

test "the later save is restored, though those between them were never written" {
  var outbox = Outbox(usual), older = erased(usual), newer = erased(usual)
  keep(edit outbox, 600, level: 100)
  _ = outbox.save(edit older)
  keep(edit outbox, 660, level: 101)
  for _ in 0..each(1, 1000) { _ = image_of(edit outbox) }
  keep(edit outbox, 720, level: 102)
  _ = outbox.save(edit newer)
  expect outcome(older, newer) == (:second, true, [600, 660, 720])
  expect outcome(newer, older) == (:first, true, [600, 660, 720])
}

type SavesApart = u64 where 0 < it < u64(1) << 63

test "the later save is restored, however far apart they are, and wherever the count goes round" (
  number: u64,
  apart: SavesApart,
) {
  var outbox = Outbox(ring_of_8)
  older = tamper.forged(image_of(edit outbox), tamper.number, number.le_bytes())
  keep(edit outbox, 600)
  newer = tamper.forged(image_of(edit outbox), tamper.number, (number +% apart).le_bytes())
  expect outcome(older, newer) == (:second, true, [600])
  expect outcome(newer, older) == (:first, true, [600])
}

// The power often fails again in the first save after a restart, so a store can hold the remains of
// several images, some with the same number.
test "through many power cuts, a gauge goes on as it would have from its last whole save" (
  seed: u64,
) {
  var rng = random.new(seed), outbox = Outbox(ring_of_8)
  var stores = [erased(ring_of_8), erased(ring_of_8)], last_store = Store.first
  _ = outbox.save(edit stores[0])

  // These two are only ever copied, and never restored.
  var twin = copy outbox, last_saved = copy outbox
  for now in Time(0)..6000 by 60 {
    reading = Reading { time: now + Time(60 * rng.below(4)), level: Level(rng.below(60)) }
    expect try_record(edit outbox, reading) == try_record(edit twin, reading)
    if rng.chance(0.3) {
      expect transmit(edit outbox, now, 18) == transmit(edit twin, now, 18)
    }

    if rng.chance(0.3) { continue }

    image = image_of(edit outbox)
    expect image == image_of(edit twin)
    is_cut = rng.chance(0.4)
    written = if is_cut and rng.chance(0.7) { rng.below(image.size) } else { image.size }
    edit store = stores[Int(last_store.other())]
    store[..written].copy_from(image[..written])
    if store.starts_with(image) {
      last_store = last_store.other()
      last_saved = twin
    }

    if not is_cut { continue }
    restored = Outbox.restore(stores[0], stores[1], ring_of_8)
    expect restored.store == last_store and restored.lost.is_empty()
    outbox = restored.outbox
    twin = last_saved
    expect outbox.entries() == twin.entries()
    expect outbox.unsent == twin.unsent and outbox.cut_short == twin.cut_short
  }
}

// Returns whether the reading was accepted, and any that was handed back.
fn try_record(edit outbox: Outbox, reading: Reading) -> (Bool, Reading?) {
  lost = outbox.record(reading) catch :already_recorded { return (false, none) }
  (true, lost)
}

test "a store that's empty, erased, damaged or holds a message has no sound image" {
  var outbox = Outbox(usual)
  for time in Time(0)..6000 by 60 { keep(edit outbox, time) }
  message = transmit(edit outbox, 6000, slot_size: 340)
  for store in [List<u8>(), List.filled(8768, u8(0)), erased(usual), message] {
    expect Outbox.restore(store, store, usual) fails NoSoundImage {}
  }

  var image = image_of(edit outbox)
  for bit in 0..8 * image.size {
    image[bit / 8] ^= u8(1 << (bit % 8))
    expect Outbox.restore(image, image, usual) fails NoSoundImage {}
    image[bit / 8] ^= u8(1 << (bit % 8))
  }
}

test "the first store wins a tie, and a receiver refuses an image" {
  var outbox = Outbox(usual), receiver = Receiver(60)
  keep(edit outbox, 600)
  image = image_of(edit outbox)
  expect Outbox.restore(image, image, usual).store == :first
  expect Outbox.restore([], image, usual).store == :second
  expect receiver.receive(image) fails Damaged.bad_checksum
}

// ## Other settings

test "a ring that's too short is refused, and then another interval" {
  var outbox = Outbox(usual)
  image = image_of(edit outbox)
  expect Outbox.restore(image, [], Settings { ..usual, interval: 120 }) fails IntervalChanged {
    saved: 60,
    wanted: 120,
  }

  expect Outbox.restore(image, [], Settings { ..usual, capacity: 124 }) fails RingTooShort {
    min_capacity: 125,
  }

  expect Outbox.restore(image, [], Settings {
    ..usual,
    interval: 120,
    capacity: 62,
  }) fails RingTooShort { min_capacity: 63 }

  expect Outbox.restore([], [], Settings { ..usual, capacity: 124 }) fails RingTooShort {
    min_capacity: 125,
  }
}

test "an older image isn't tried when the last has another interval" {
  var older = Outbox(usual), newer = Outbox(Settings { ..usual, interval: 120 })
  _ = image_of(edit newer)
  first = image_of(edit older)
  second = image_of(edit newer)
  expect Outbox.restore(first, second, usual) fails IntervalChanged { saved: 120, wanted: 60 }
}

// Runs a ring of 125 in tight slots, and lengthens it after the slot at this time. Returns
// `cut_short` before that, after it and at the end.
fn counts_if_lengthened_at(time: Time?) -> List<u64> {
  var outbox = Outbox(Settings { ..usual, capacity: 125 }), counts = List<u64>()
  for step in long_run() {
    _ = run(edit outbox, [step], slot_size: 26)
    if not (step is :fill(now) and now == time) { continue }
    counts.push(outbox.cut_short)
    restart(edit outbox, usual)
    counts.push(outbox.cut_short)
  }

  counts + [outbox.cut_short]
}

test counts_if_lengthened_at {
  18_000 => [0, 0, 0]
  25_200 => [20, 20, 20]
  none   => [21]
}

test "a shorter ring hands back its oldest readings, or counts them by the new outage" {
  var outbox = Outbox(ring_of_8)
  keep(edit outbox, 0, level: 100)
  _ = transmit(edit outbox, 0)
  keep(edit outbox, 60, level: 101)
  _ = transmit(edit outbox, 120)
  for minute in 2..=6 { keep(edit outbox, Time(60 * minute), Level(100 + minute)) }
  image = image_of(edit outbox)

  var restored = Outbox.restore(image, [], small_ring(3))
  expect restored.lost == [Reading { time: 120, level: 102 }, Reading { time: 180, level: 103 }]
  expect restored.outbox.cut_short == 1
  expect times_in(transmit(edit restored.outbox, 360)) == [240, 300, 360]

  restored = Outbox.restore(image, [], Settings { ..ring_of_8, capacity: 4, outage: 180 })
  expect restored.lost == [Reading { time: 120, level: 102 }]
  expect restored.outbox.cut_short == 2
}

test "a shorter ring hands back and counts readings, though the other store is spoiled" {
  var outbox = Outbox(ring_of_8)
  keep(edit outbox, 0, level: 100)
  _ = transmit(edit outbox, 0)
  first = image_of(edit outbox)
  for minute in 1..=4 { keep(edit outbox, Time(60 * minute), Level(100 + minute)) }
  second = image_of(edit outbox)

  restored = Outbox.restore(first[..first.size / 2], second, small_ring(3))
  expect restored.store == :second and not restored.is_other_sound
  expect restored.lost == [Reading { time: 60, level: 101 }]
  expect times(restored.outbox) == [120, 180, 240]
  expect restored.outbox.unsent == 3 and restored.outbox.cut_short == 1
}

test "a new sudden_change adds marks and a margin, and takes none away" {
  settings = Settings { ..ring_of_8, sudden_margin: 2 }
  var outbox = Outbox(settings)
  for time in [Time(0), 60, 120] { keep(edit outbox, time) }
  keep(edit outbox, 180, level: 130)
  expect sudden_times(outbox).is_empty()

  restart(edit outbox, Settings { ..settings, sudden_change: 30 })
  expect sudden_times(outbox) == [60, 120, 180]

  restart(edit outbox, settings)
  for time in [Time(240), 300] { keep(edit outbox, time, level: 130) }
  expect sudden_times(outbox) == [60, 120, 180, 240]
}

test "a further sudden change doesn't shorten a margin from before the restart" {
  var outbox = Outbox(Settings { ..ring_of_8, sudden_margin: 4 })
  keep(edit outbox, 0)
  keep(edit outbox, 60, level: 200)
  restart(edit outbox, Settings { ..ring_of_8, sudden_margin: 1 })
  for time in Time(120)..=300 by 60 { keep(edit outbox, time, level: 300) }
  expect sudden_times(outbox) == [0, 60, 120, 180, 240]
}

// Searching the ring, or marking the whole margin, for each reading would run out of time.
test "a long ring is marked again promptly, with a stray time and the widest margin" {
  settings = Settings { ..usual, capacity: 100_000 }
  var outbox = Outbox(settings)
  for minute in 0..100_000 { keep(edit outbox, Time(60 * minute), Level(minute % 2)) }

  // The stray time is put in the image, since recording the others after it would be slow.
  image = tamper.forged(image_of(edit outbox), tamper.time(0), Time(4_000_000_020).le_bytes())
  wider = Settings { ..settings, sudden_change: 1, sudden_margin: 1 << 56 }
  expect sudden_times(Outbox.restore(image, [], wider).outbox).size == 100_000
}
