// Tries rule 4 of NOTES.md at its edge: the smallest ring that's accepted outlasts the outage, and
// one that's a reading smaller doesn't.
import random
import tidegauge { Outbox, RingTooShort, Settings, Span, Time }
import ./gauge { Timetable, Transmission, deliver, run, usual }

// A gauge in calm water. `first_slot`, `is_slot_first` and `late_slot` are for its Timetable.
data Gauge {
  settings: Settings,
  first_slot: Int = 0,
  is_slot_first: Bool = false,
  late_slot: Int? = none,
  slot_size: Size,
}

fn smallest_ring(settings: Settings) -> Size {
  _ = Outbox(Settings { ..settings, capacity: 1 }) catch RingTooShort(e) { return e.min_capacity }
  1
}

fn Gauge.transmissions(self, until: Int) -> List<Transmission> {
  // Understating the period gets a ring past the check, so that we can see what it would lose.
  var outbox = Outbox(Settings { ..@settings, slot_period: 1 })
  timetable = Timetable {
    until,
    interval: @settings.interval,
    slot_period: @settings.slot_period,
    first_slot: @first_slot,
    is_slot_first: @is_slot_first,
    late_slot: @late_slot,
  }

  // A slot that comes before the first reading has nothing to send.
  run(edit outbox, timetable.steps(_ => 0), @slot_size).filter(each => not each.bytes.is_empty())
}

fn gaps_after_outage(
  sent: [Transmission],
  settings: Settings,
  start: Int,
  span: Span,
) -> List<Span> {
  deliver(sent, time => start <= time < start + settings.outage, settings.interval).gaps(span)
}

// Whether an outage of the planned length can lose a reading. It tries one at each slot, until the
// slots and the readings have lined up in every way.
fn Gauge.can_lose_a_reading(self) -> Bool {
  interval = Int(@settings.interval)
  period = Int(@settings.slot_period)
  ring_span = @settings.capacity * interval
  last = ring_span + interval / interval.gcd(period) * period
  sent = @transmissions(until: last + ring_span + period)
  sent.any(each => {
    each.time <= last + period
      and not gaps_after_outage(sent, @settings, each.time, Span { first: 0, last: Time(last) })
        .is_empty()
  })
}

fn expect_exact_edge(settings: Settings, first_slot: Int, is_slot_first: Bool) {
  capacity = smallest_ring(settings)
  expect Outbox(Settings { ..settings, capacity }) succeeds

  // This holds the header, a run of new readings and a run of repeats, so spare copies can't hide a
  // repeat that's late.
  per_slot = Int(settings.slot_period).ceil_div(settings.interval)
  slot_size = max(tidegauge.min_slot_size, 13 + 2 * per_slot)
  gauge = Gauge {
    settings: Settings { ..settings, capacity },
    first_slot,
    is_slot_first,
    slot_size,
  }

  expect not gauge.can_lose_a_reading()

  // A smaller ring loses a reading even if every slot has room for all of it. One that doesn't span
  // the outage can't be built at all.
  if (capacity - 1) * settings.interval <= settings.outage { return }
  smaller = Settings { ..settings, capacity: capacity - 1 }
  expect Outbox(smaller) fails RingTooShort { min_capacity: capacity }
  expect Gauge { ..gauge, settings: smaller, slot_size: 20 + capacity }.can_lose_a_reading()
}

// Returns the first and last minute of each gap, if the messages of minutes 200 to 315 are lost.
fn minutes_lost(capacity: tidegauge.Capacity) -> List<(Int, Int)> {
  gauge = Gauge { settings: Settings { ..usual, capacity }, slot_size: 340 }
  sent = gauge.transmissions(until: 600 * 60)
  gaps_after_outage(sent, usual, 200 * 60, Span { first: 0, last: 400 * 60 })
    .map(gap => (Int(gap.first) / 60, Int(gap.last) / 60))
}

test "with a slot every five minutes, a reading each minute needs a ring of 125" {
  expect minutes_lost(121) == [(196, 199)]
  expect minutes_lost(124) == [(196, 196)]
  expect minutes_lost(125).is_empty()
  expect Outbox(Settings { ..usual, capacity: each(121, 124) }) fails RingTooShort {
    min_capacity: 125,
  }

  expect_exact_edge(usual, first_slot: each(0, 1, 59), is_slot_first: each(false, true))
}

test "a slot that's a second late needs the longer ring for uneven slots" {
  gauge = Gauge {
    settings: Settings { ..usual, capacity: 125 },
    late_slot: 100 * 60,
    slot_size: 340,
  }

  expect gauge.can_lose_a_reading()

  capacity = (7200 + 2 * 301).ceil_div(60)
  expect not Gauge { ..gauge, settings: Settings { ..usual, capacity } }.can_lose_a_reading()
}

test "the smallest ring is exact for every short interval, period and outage" {
  for interval in 1..=4 {
    for period in 1..=6 {
      for outage in 1..=13 {
        settings = Settings {
          ..usual,
          interval: u32(interval),
          slot_period: u32(period),
          outage: u32(outage),
        }

        for first_slot in 0..period {
          expect_exact_edge(settings, first_slot, is_slot_first: false)
          expect_exact_edge(settings, first_slot, is_slot_first: true)
        }
      }
    }
  }
}

test "the smallest ring is exact for real intervals, periods and outages" (seed: u64) {
  var rng = random.new(seed)
  settings = Settings {
    ..usual,
    interval: u32([15, 60, 120, 360, 900][rng.below(5)]),
    slot_period: u32(60 * rng.between(3, 60)),
    outage: u32(rng.between(1, 4 * 60 * 60)),
  }

  expect_exact_edge(settings, rng.below(settings.slot_period), rng.chance(0.5))
}
