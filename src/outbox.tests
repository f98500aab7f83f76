// These tests take a reading each minute, and name it by its minute.
import random

const usual = Settings {
  interval: 60,
  capacity: 200,
  sudden_change: 50,
  slot_period: 300,
  sudden_margin: 1,
}

// Returns the size of a slot that holds just so many small readings in one run.
fn room_for(readings: Size) -> Size { 9 + readings }

fn at_minute(minute: Int, level: i32 = 0) -> Reading { Reading { time: Time(minute * 60), level } }

fn minutes(from: Int, to: Int) -> List<Int> { List.filled_by(to - from, i => from + i) }

fn Outbox.record_calm(edit self, from: Int, to: Int) {
  for minute in from..to { expect @record(at_minute(minute)) is none }
}

fn Outbox.sudden_minutes(self) -> List<Int> {
  @entries().filter(entry => entry.is_sudden).map(entry => Int(entry.reading.time) / 60)
}

// Fills a slot, and returns the minutes of the readings in its message.
fn Outbox.transmit(edit self, minute: Int, slot_size: Size) -> List<Int> {
  var slot = List.filled(slot_size, u8(0))
  size = @fill(edit slot, Time(minute * 60))
  if size == 0 { return [] }
  message.decode(slot[..size]).readings.map(each => Int(each.time) / 60)
}

test "an empty outbox has nothing to send" {
  var outbox = Outbox(usual)
  expect outbox.transmit(0, 99).is_empty()
}

test "a backlog goes out oldest first, and the ring notes when" {
  var outbox = Outbox(usual)
  outbox.record_calm(0, 25)
  expect outbox.transmit(25, room_for(10)) == minutes(0, 10)
  expect outbox.transmit(30, room_for(10)) == minutes(10, 20)
  expect outbox.unsent == 5

  entries = outbox.entries()
  expect entries[19]
    == Entry { reading: at_minute(19), sends: 1, first_sent: 1800, last_sent: 1800 }
  expect entries[20].sends == 0
}

test "a full ring overwrites its oldest reading, and returns it only if it was never sent" {
  var outbox = Outbox(usual)
  outbox.record_calm(0, 200)
  _ = outbox.transmit(200, room_for(10))
  outbox.record_calm(200, 210)
  expect outbox.record(at_minute(210)) == at_minute(10)
  expect outbox.unsent == 200
  expect outbox.transmit(211, 999) == minutes(11, 211)
}

test "a bad time or a small slot is refused, and changes nothing" {
  var outbox = Outbox(usual)
  outbox.record_calm(0, 3)
  before = copy outbox
  expect outbox.record(Reading { time: 601, level: 0 }) fails :between_intervals
  expect outbox.record(at_minute(each(0, 1, 2), 7)) fails :already_recorded
  expect outbox.transmit(3, 17) fails SlotTooSmall { size: 17 }
  expect outbox == before
}

test "a reading from far in the future doesn't shut out the ones after it" {
  var outbox = Outbox(usual)
  for minute in [1, 70_000_000, 3, 4] { _ = outbox.record(at_minute(minute)) }
  expect outbox.record(at_minute(70_000_000)) fails :already_recorded
  expect outbox.transmit(5, 99) == [1, 70_000_000, 3, 4]
}

test "a ring that can't outlast the outage is refused" {
  expect Outbox(Settings { ..usual, capacity: 124 }) fails RingTooShort { min_capacity: 125 }
  expect Outbox(Settings { ..usual, capacity: 125 }) succeeds
}

test "a repeat that's due waits for the unsent readings, and stays due" {
  var outbox = Outbox(usual)
  outbox.record_calm(0, 10)
  _ = outbox.transmit(10, room_for(10))
  outbox.record_calm(10, 25)
  expect outbox.transmit(130, room_for(10)) == minutes(10, 20)

  // Starting a second run takes two bytes.
  expect outbox.transmit(135, room_for(10)) == minutes(20, 25) + minutes(0, 3)
  expect outbox.transmit(140, room_for(10))[..7] == minutes(3, 10)
}

test "a repeat doesn't take room that's too small for an unsent reading" {
  var outbox = Outbox(usual)
  outbox.record_calm(0, 10)
  _ = outbox.transmit(10, room_for(10))
  outbox.record_calm(10, 16)
  _ = outbox.record(at_minute(16, i32.max_value()))
  expect outbox.transmit(130, room_for(10)) == minutes(10, 16)
}

test "readings that were sent while the clock was years ahead still get their repeats" {
  var outbox = Outbox(usual)
  outbox.record_calm(0, 10)
  for minute in [70_000_000, 70_000_120, 70_000_125] { _ = outbox.transmit(minute, 99) }
  expect outbox.first_unfinished == 10

  expect outbox.transmit(15, 99) == minutes(0, 10)
  expect outbox.first_unfinished == 0
  expect outbox.need(0, 134 * 60) == :waiting and outbox.need(0, 135 * 60) == :due
}

test "both sides of a sudden change are repeated ahead of older, calm readings" {
  var outbox = Outbox(usual)
  outbox.record_calm(0, 30)
  for minute in 30..40 { _ = outbox.record(at_minute(minute, -50)) }
  expect outbox.transmit(40, room_for(40)) == minutes(0, 40)
  expect outbox.transmit(160, room_for(10)) == [29, 30] + minutes(0, 6)
}

test "with one extra repeat, a sudden change is due after half an outage and a whole one" {
  var outbox = Outbox(Settings { ..usual, extra_repeats: 1 })
  outbox.record_calm(0, 1)
  _ = outbox.record(at_minute(1, 50))
  _ = outbox.transmit(1, 99)
  for due in [Time(60 + 3600), 60 + 7200] {
    expect outbox.need(1, due - 1) == :waiting and outbox.need(1, due) == :urgent
    expect outbox.transmit(due / 60, 99) == [0, 1]
  }

  expect outbox.need(1, 99_999) == :finished
}

test "a finished reading is owed more repeats if a sudden change follows it" {
  var outbox = Outbox(usual)
  outbox.record_calm(0, 10)
  for minute in [10, 130, 130] { _ = outbox.transmit(minute, 99) }
  expect outbox.first_unfinished == 10

  _ = outbox.record(at_minute(10, 50))
  expect outbox.transmit(145, 99)[..2] == [10, 9]
}

test "a late reading or a stray time doesn't hide the sudden change after it" {
  var outbox = Outbox(usual)
  outbox.record_calm(1, 10)
  _ = outbox.record(at_minute(each(0, 70_000_000)))
  minute = each(10, 11)
  _ = outbox.record(at_minute(minute, 400))
  expect outbox.sudden_minutes() == [9, minute]
}

test "a spike that's recorded late is a sudden change on both sides" {
  var outbox = Outbox(usual)
  outbox.record_calm(0, 5)
  outbox.record_calm(6, 20)
  _ = outbox.record(at_minute(5, 400))
  outbox.record_calm(20, 25)
  expect outbox.sudden_minutes() == [4, 6, 5]
}

test "spare room sweeps around the ring" {
  var outbox = Outbox(usual)
  outbox.record_calm(0, 25)
  _ = outbox.transmit(25, 99)
  expect outbox.transmit(30, room_for(10)) == minutes(0, 10)
  expect outbox.transmit(35, room_for(10)) == minutes(10, 20)
  expect outbox.transmit(40, room_for(10)) == minutes(20, 25) + minutes(0, 3)
}

test "the sweep gets past a level that's too wild for the spare room" {
  var outbox = Outbox(Settings { ..usual, sudden_change: u32.max_value() })
  _ = outbox.record(at_minute(0, i32.max_value()))
  outbox.record_calm(1, 10)
  _ = outbox.transmit(10, 99)
  outbox.record_calm(10, 15)
  expect outbox.transmit(15, room_for(10)) == minutes(10, 15)
  outbox.record_calm(15, 20)
  expect outbox.transmit(20, room_for(10)) == minutes(15, 20) + minutes(1, 4)
}

test "whatever else the ring holds, a reading that fits gets a spare copy" (seed: u64) {
  var rng = random.new(seed), tame = List<Int>()
  var outbox =
    Outbox(Settings { ..usual, capacity: 999, outage: 900 * 60, sudden_change: u32.max_value() })
  for minute in 0..30 {
    stray = if rng.chance(0.2) { 1 << rng.between(10, 26) } else { 0 }
    level = if rng.chance(0.2) { i32.wrap(rng.next()) >> rng.between(1, 31) } else { 0 }
    _ = outbox.record(at_minute(minute + stray, level))
    if stray == 0 and level == 0 { tame.push(minute) }
  }

  _ = outbox.transmit(30, 999)
  var sent = Set<Int>()
  for minute in 30..180 by 5 {
    outbox.record_calm(minute, minute + 5)
    sent.extend(outbox.transmit(minute + 5, room_for(rng.between(9, 14))))
  }

  expect tame.filter(minute => not sent.has(minute)) == []
}

test "no reading is sent twice in the same second" {
  var outbox = Outbox(usual)
  outbox.record_calm(0, 5)
  expect outbox.transmit(5, 99) == minutes(0, 5)
  expect outbox.transmit(5, 99).is_empty()
}

test "the usual margin covers the flat crest of a wave" {
  var outbox = Outbox(Settings { interval: 60, capacity: 200, sudden_change: 50, slot_period: 300 })
  for minute, level in [i32(0), 0, 0, 0, 300, 340, 360, 340, 300, 0, 0, 0, 0] {
    _ = outbox.record(at_minute(minute, level))
  }

  expect outbox.entries().map(entry => Int(entry.is_sudden))
    == [0, 1, 1, 1, 1, 1, 1, 1, 1, 1, 1, 1, 0]
}

test "the order of saves holds when their numbers go round" {
  var outbox = Outbox(usual), first = List.filled(store_size(200), u8(0)), second = copy first
  outbox.save_number = u64.max_value() - 1
  _ = outbox.save(edit first)
  outbox = Outbox.restore(first, second, usual).outbox
  _ = outbox.save(edit second)
  expect Outbox.restore(first, second, usual).store == :second
  expect Outbox.restore(second, first, usual).store == :first
}
