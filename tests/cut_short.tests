// Tries rule 6 of NOTES.md, on rings that are accepted but may still be too short.
import tidegauge { Level, Outbox, Reading, RingTooShort, Seconds, Settings, Span, Time }
import ./gauge { Timetable, deliver, keep, run, small_ring, transmit, usual }

const shortest = Settings { ..usual, capacity: 125 }

data Outcome { cut_short: u64, gaps: List<Span> }

// Records 1,000 readings. At 18,000 the level rises by `rise`, and the link goes down for two
// hours.
fn long_run(settings: Settings, real_period: Seconds, slot_size: Size, rise: Level = 0) -> Outcome {
  var outbox = Outbox(settings)
  steps = Timetable { until: 60_000, slot_period: real_period }.steps(
    time => 2000 + if time >= 18_000 { rise } else { 0 }
  )
  receiver = deliver(run(edit outbox, steps, slot_size), time => 18_000 <= time < 25_200)
  Outcome { cut_short: outbox.cut_short, gaps: receiver.gaps(Span { first: 0, last: 54_000 }) }
}

test "with the true slot_period, the smallest ring cuts nothing short" {
  settings = Settings { ..shortest, slot_period: 900 }
  expect Outbox(settings) fails RingTooShort { min_capacity: 135 }
  expect long_run(Settings { ..settings, capacity: 135 }, real_period: 900, slot_size: 340)
    == Outcome { cut_short: 0, gaps: [] }
}

test "a slot_period that's too low shows in the count" {
  expect long_run(shortest, real_period: 900, slot_size: 340)
    == Outcome { cut_short: 584, gaps: [Span { first: 17_160, last: 17_700 }] }
}

test "in tight slots, a sudden change cuts readings short unless the ring is longer" {
  expect long_run(shortest, real_period: 300, slot_size: 26, rise: 400).cut_short == 21
  expect long_run(usual, real_period: 300, slot_size: 26, rise: 400).cut_short == 0
}

// Returns the count once a reading that was sent at 0, and then at this time, is overwritten.
fn count_if_sent_again_at(now: Time) -> u64 {
  var outbox = Outbox(small_ring(3))
  keep(edit outbox, 0)
  _ = transmit(edit outbox, 0)
  keep(edit outbox, 60)
  _ = transmit(edit outbox, now)
  keep(edit outbox, 120)
  expect outbox.cut_short == 0

  expect outbox.record(Reading { time: 120, level: 100 }) fails :already_recorded
  expect outbox.cut_short == 0

  keep(edit outbox, 180)
  outbox.cut_short
}

test count_if_sent_again_at {
  119 => 1
  120 => 0
}

test "a reading that's overwritten unsent is returned, and isn't counted" {
  var outbox = Outbox(small_ring(3))
  for time in [Time(0), 60, 120] { keep(edit outbox, time) }
  expect outbox.record(Reading { time: 180, level: 100 }) == Reading { time: 0, level: 100 }
  expect outbox.cut_short == 0
}

test "a reading whose transmissions span the outage isn't counted, though it's owed more" {
  var outbox = Outbox(small_ring(3))
  keep(edit outbox, 0)
  _ = transmit(edit outbox, 0)
  keep(edit outbox, 60, level: 500)
  _ = transmit(edit outbox, 120)
  keep(edit outbox, 120, level: 500)
  expect outbox.entries()[0] is tidegauge.Entry { is_sudden: true, sends: 2, .. }

  keep(edit outbox, 180, level: 500)
  expect outbox.cut_short == 0
}
