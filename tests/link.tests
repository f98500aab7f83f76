// Runs both ends of the link for two days, with a reading each minute.
import codec
import random
import tidegauge { Dispute, Level, Outbox, Reading, Receiver, Seconds, Settings, Span, Time }
import ./gauge { Step, Timetable, Transmission, deliver, keep, run, transmit, usual }

const two_days = 2 * 24 * 60 * 60
const first_day = Span { first: 0, last: 24 * 60 * 60 - 1 }
const surge_minute = 700

fn true_level(minute: Int) -> Level {
  Level((minute % 744 - 372).abs() * 9 + if minute >= surge_minute { 400 } else { 0 })
}

fn transmissions(slot_size: Size, slot_minutes: Int) -> List<Transmission> {
  var outbox = Outbox(usual)
  timetable = Timetable { until: two_days, slot_period: Seconds(slot_minutes * 60) }
  run(edit outbox, timetable.steps(time => true_level(time / 60)), slot_size)
}

// Returns the minutes at which one minute's reading was sent.
fn minutes_sent(sent: [Transmission], minute: Int) -> List<Int> {
  sent
    .filter(
      each => tidegauge.decode(each.bytes).readings.any(reading => reading.time == minute * 60)
    )
    .map(each => Int(each.time) / 60)
}

test "an outage of the planned length loses nothing, whenever it starts" {
  sent = transmissions(each(26, 64), 5)
  for start in 0..26 * 60 by 5 {
    receiver = deliver(sent, time => start <= time / 60 < start + 120)
    expect receiver.gaps(first_day).is_empty()
  }
}

test "an outage that's longer than the ring leaves one gap" {
  receiver = deliver(transmissions(999, 5), time => 100 < time / 60 < 600)
  expect receiver.gaps(first_day) == [Span { first: 101 * 60, last: 240 * 60 }]
}

test "in tight slots, a sudden change gets four repeats, and calm water gets one" {
  sent = transmissions(25, 5)
  expect minutes_sent(sent, surge_minute - each(0..=3)) == [700, 715, 730, 760, 820]
  expect minutes_sent(sent, surge_minute - 4) is [700, repeat] and repeat >= 820
}

test "a sudden change gets its extra repeats even if slots are further apart than its plan" {
  sent = transmissions(150, 60)
  expect minutes_sent(sent, surge_minute) == [720, 780, 840, 900, 960]
  expect minutes_sent(sent, surge_minute - 4).size < 5
}

test "whatever is lost, damaged, doubled or reordered, the series is exact or missing" (seed: u64) {
  var rng = random.new(seed)
  sent = transmissions(rng.between(20, 80), 5)
  var receiver = Receiver(60), heard = Set<Time>()
  for _ in 0..rng.below(sent.size) {
    var bytes = copy sent[rng.below(sent.size)].bytes
    if rng.chance(0.3) {
      bytes[rng.below(bytes.size)] ^= u8(rng.between(1, 255))
      expect receiver.receive(bytes) fails tidegauge.Damaged(_)
    } else {
      receiver.receive(bytes)
      heard.extend(tidegauge.decode(bytes).readings.map(reading => reading.time))
    }
  }

  series = receiver.series(first_day)
  expect series.size == 24 * 60
  for minute, sample in series {
    expect sample.time == minute * 60
    expect sample.level == if heard.has(sample.time) { true_level(minute) } else { none }
  }
}

// Each slot holds a new reading and one repeat, unless that repeat is of the wild level.
test "one wild level doesn't cost the readings of the outage before it" {
  var outbox =
    Outbox(Settings { interval: 300, capacity: 288, sudden_change: 250, slot_period: 300 })
  timetable = Timetable { until: two_days, interval: 300 }
  steps = timetable.steps(time => if time == 720 * 60 { i32.max_value() } else { 2000 })
  sent = run(edit outbox, steps, tidegauge.min_slot_size)
  receiver = deliver(sent, time => 600 <= time / 60 < 720, interval: 300)
  expect receiver.gaps(first_day) == []
}

test "a clock set back further than the ring spans causes disputes, which show both levels" {
  var outbox = Outbox(usual), steps = Timetable { until: 90_000 }.steps(time => Level(time / 60))
  for edit step in steps {
    if edit step is :record(reading) and reading.time >= 36_000 { reading.time -= 25_200 }
  }

  receiver = deliver(run(edit outbox, steps, slot_size: 32), _ => false)
  for time in Time(0)..90_000 by 60 {
    minute = Level(time / 60)
    is_disputed = 10_800 <= time <= 35_940
    expect receiver.is_disputed(time) == is_disputed
    expect receiver.dispute_at(time)
      == if is_disputed { Dispute { lowest: minute, highest: minute + 420 } } else { none }
  }

  expect receiver.dispute_at(10_800) == Dispute { lowest: 180, highest: 600 }
  expect receiver.dispute_at(35_940) == Dispute { lowest: 599, highest: 1019 }
}

fn from_hex(spaced: Str) -> List<u8> {
  codec.from_hex(spaced.replace(" ", "")) else panic("it's all hex")
}

test "README.md's first example sends these bytes, and again a second later" {
  var outbox = Outbox(usual)
  keep(edit outbox, 600, level: 2010)
  keep(edit outbox, 780, level: 2031)
  message = from_hex("22 ce 52 29 58 02 00 00 3c b5 1f 00 06 2b")
  expect transmit(edit outbox, 790) == message
  expect transmit(edit outbox, 790).is_empty()
  expect transmit(edit outbox, 791) == message
}

test "one message with two levels for a time is accepted, and disputes that time" {
  var receiver = Receiver(60)
  receiver.receive(from_hex("b1 bb 29 b5 58 02 00 00 3c c9 01 00 00 14 03"))
  expect receiver.dispute_at(600) == Dispute { lowest: 90, highest: 100 }
  expect receiver.is_disputed(600) and receiver.level_at(660) == 91
  expect receiver.span() == Span { first: 600, last: 660 }
  expect receiver.gaps(Span { first: 600, last: 660 }) == [Span { first: 600, last: 600 }]
}
