// Runs both ends of the link for two days, with a reading each minute.
import random
import tidegauge { Dispute, Level, Outbox, Reading, Receiver, Settings, Span, Time }

const settings = Settings {
  interval: 60,
  capacity: 360,
  sudden_change: 50,
  slot_period: 300,
  outage: 2 * 60 * 60,
}

const first_day = Span { first: 0, last: 24 * 60 * 60 - 1 }
const surge_minute = 700

data Transmission { minute: Int, bytes: List<u8> }

fn true_level(minute: Int) -> Level {
  Level((minute % 744 - 372).abs() * 9 + if minute >= surge_minute { 400 } else { 0 })
}

fn transmissions(slot_size: Size, slot_minutes: Int) -> List<Transmission> {
  var outbox = Outbox(settings), slot = List.filled(slot_size, u8(0)), sent = List<Transmission>()
  for minute in 0..2 * 24 * 60 {
    expect outbox.record(Reading { time: Time(minute * 60), level: true_level(minute) }) is none
    if minute % slot_minutes != 0 { continue }
    size = outbox.fill(edit slot, Time(minute * 60))
    sent.push(Transmission { minute, bytes: slot[..size] })
  }

  sent
}

// Returns the minutes at which one minute's reading was sent.
fn minutes_sent(sent: [Transmission], minute: Int) -> List<Int> {
  sent
    .filter(
      each => tidegauge.decode(each.bytes).readings.any(reading => reading.time == minute * 60)
    )
    .map(each => each.minute)
}

test "an outage of the planned length loses nothing, whenever it starts" {
  sent = transmissions(each(26, 64), 5)
  for start in 0..26 * 60 by 5 {
    var receiver = Receiver(60)
    for each in sent {
      if not (start <= each.minute < start + 120) { receiver.receive(each.bytes) }
    }

    expect receiver.gaps(first_day).is_empty()
  }
}

test "an outage that's longer than the ring leaves one gap" {
  var receiver = Receiver(60)
  for each in transmissions(999, 5) {
    if not (100 < each.minute < 600) { receiver.receive(each.bytes) }
  }

  expect receiver.gaps(first_day) == [Span { first: 101 * 60, last: 240 * 60 }]
}

test "in tight slots, a sudden change gets four repeats, and calm water gets one" {
  sent = transmissions(25, 5)
  expect minutes_sent(sent, surge_minute - each(0..=3)) == [700, 715, 730, 760, 820]
  expect minutes_sent(sent, surge_minute - 4) is [700, repeat] and repeat >= 820
}

test "a sudden change gets its extra repeats even if slots are further apart than its plan" {
  sent = transmissions(150, 60)
  expect minutes_sent(sent, surge_minute) == [720, 780, 840, 900, 960]
  expect minutes_sent(sent, surge_minute - 4).size < 5
}

test "whatever is lost, damaged, doubled or reordered, the series is exact or missing" (seed: u64) {
  var rng = random.new(seed)
  sent = transmissions(rng.between(20, 80), 5)
  var receiver = Receiver(60), heard = Set<Time>()
  for _ in 0..rng.below(sent.size) {
    var bytes = copy sent[rng.below(sent.size)].bytes
    if rng.chance(0.3) {
      bytes[rng.below(bytes.size)] ^= u8(rng.between(1, 255))
      expect receiver.receive(bytes) fails tidegauge.Damaged(_)
    } else {
      receiver.receive(bytes)
      heard.extend(tidegauge.decode(bytes).readings.map(reading => reading.time))
    }
  }

  series = receiver.series(first_day)
  expect series.size == 24 * 60
  for minute, sample in series {
    expect sample.time == minute * 60
    expect sample.level == if heard.has(sample.time) { true_level(minute) } else { none }
  }
}

// Each slot holds a new reading and one repeat, unless that repeat is of the wild level.
test "one wild level doesn't cost the readings of the outage before it" {
  var outbox =
    Outbox(Settings { interval: 300, capacity: 288, sudden_change: 250, slot_period: 300 })
  var receiver = Receiver(300), slot = [u8(0); tidegauge.min_slot_size]
  for minute in 0..2 * 24 * 60 by 5 {
    now = Time(minute * 60)
    level = if minute == 720 { i32.max_value() } else { 2000 }
    expect outbox.record(Reading { time: now, level }) is none
    size = outbox.fill(edit slot, now)
    if not (600 <= minute < 720) { receiver.receive(slot[..size]) }
  }

  expect receiver.gaps(first_day) == []
}

test "a clock set back further than the ring spans causes disputes, which show both levels" {
  var outbox = Outbox(settings), receiver = Receiver(60), slot = [u8(0); 32]
  for now in Time(0)..90_000 by 60 {
    time = if now < 36_000 { now } else { now - 25_200 }
    expect outbox.record(Reading { time, level: Level(now / 60) }) is none
    if now % 300 != 0 { continue }
    size = outbox.fill(edit slot, now)
    receiver.receive(slot[..size])
  }

  for time in Time(0)..90_000 by 60 {
    minute = Level(time / 60)
    is_disputed = 10_800 <= time <= 35_940
    expect receiver.is_disputed(time) == is_disputed
    expect receiver.dispute_at(time)
      == if is_disputed { Dispute { lowest: minute, highest: minute + 420 } } else { none }
  }

  expect receiver.dispute_at(10_800) == Dispute { lowest: 180, highest: 600 }
  expect receiver.dispute_at(35_940) == Dispute { lowest: 599, highest: 1019 }
}
