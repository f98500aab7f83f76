// Shows the limits that README.md warns of. demo/archive.tests has the archiving example's.
import tidegauge { Level, Outbox, Receiver, Settings, Span, Time }
import ./gauge { Timetable, deliver, keep, run, usual }

const timetable = Timetable { until: 90_000 }

fn missing_times(receiver: Receiver) -> List<Time> {
  receiver.series(Span { first: 0, last: 60_000 })
    .filter(sample => sample.level is none)
    .map(sample => sample.time)
}

test "frequent sudden changes keep cutting readings short, unless sudden_change is higher" {
  (sudden_change, cut_short) = each((50, 493), (100, 0))
  var outbox = Outbox(Settings { ..usual, sudden_change: u32(sudden_change) })
  steps = timetable.steps(time => if time % 900 == 0 { 2060 } else { 2000 })
  receiver = deliver(run(edit outbox, steps, slot_size: 32), _ => false)
  expect missing_times(receiver) == []
  expect outbox.cut_short == cut_short
}

fn missing_if_hourly_slots_are_lost(settings: Settings) -> List<Time> {
  var outbox = Outbox(settings)
  sent = run(edit outbox, timetable.steps(_ => 2000), slot_size: 26)
  expect outbox.cut_short == 0
  missing_times(deliver(sent, time => time % 3600 == 0))
}

test "in tight slots, a loss that recurs at a divisor of the outage can take both copies" {
  var missing = List<Time>()
  for hour in Time(7200)..=57_600 by 3600 { missing.extend([hour - 60, hour]) }
  expect missing.size == 30 and missing_if_hourly_slots_are_lost(usual) == missing
  expect missing_if_hourly_slots_are_lost(Settings { ..usual, outage: 7500 }) == []
}

fn count_if_now_restarts_at(restart: Time?) -> u64 {
  var outbox = Outbox(usual), steps = timetable.steps(_ => 2000)
  for edit step in steps {
    if edit step is :fill(now) and restart is some(start) and now >= start { now -= start }
  }

  expect missing_times(deliver(run(edit outbox, steps, slot_size: 32), _ => false)) == []
  outbox.cut_short
}

test count_if_now_restarts_at {
  36_900 => 183
  none   => 0
}

// The readings pause after 240, and the level is 400 higher when they resume.
fn sudden_times_if_resumed_at(resumed: Time) -> List<Time> {
  var outbox = Outbox(usual)
  for time in Time(0)..=240 by 60 { keep(edit outbox, time, level: 2000) }
  for time in resumed..=resumed + 240 by 60 { keep(edit outbox, time, level: 2400) }
  outbox.entries().filter(entry => entry.is_sudden).map(entry => entry.reading.time)
}

test sudden_times_if_resumed_at {
  720 => [120, 180, 240, 720, 780, 840]
  780 => []
}
