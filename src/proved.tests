// The claims on `run` would hold if nothing ever arrived, so this shows that something does.
test "a run carries readings to the shore" {
  steps: List<Step> = [
    :record(Reading { time: 60, level: 7 }),
    :record(Reading { time: 61, level: 8 }),
    :fill(70, 17),
    :fill(70, 18),
    :record(Reading { time: 120, level: 9 }),
    :fill(130, 18),
    :pad(0),
    :deliver(0),
  ]
  settings = Settings { interval: 60, capacity: 125, sudden_change: 50, slot_period: 300 }
  receiver = run(settings, steps) else panic("the ring is long enough")
  expect receiver.level_at(60) == 7 and receiver.level_at(120) is none
  expect run(Settings { ..settings, capacity: 124 }, steps) is none

  archived = steps + [Step.take_out(Span { first: 0, last: 60 })]
  expect run(settings, archived) is some(emptied) and emptied.span() is none
  expect run(settings, archived + [Step.deliver(0)]) is some(replayed)
    and replayed.level_at(60) == 7
}

// Likewise, the claim on `leaves_accounted_for` would hold if no reading ever left.
test "a reading is followed out of the ring, however often it was sent" {
  outbox =
    Outbox(Settings { interval: 60, capacity: 1, sudden_change: 50, slot_period: 30, outage: 30 })
  followed = Reading { time: 0, level: 7 }
  fills = List.filled_by(each(0..=2), i => Step.fill(Time(30 * i), 18))
  overwrite = Step.record(Reading { time: 60, level: 7 })
  expect leaves_accounted_for(outbox, followed, fills) is none
  expect leaves_accounted_for(outbox, followed, fills + [overwrite]) == true
}

// And the claims on a restart would hold if no outbox met their conditions.
test "an outbox in use can be restarted" {
  settings = Settings { interval: 60, capacity: 8, sudden_change: 50, slot_period: 60, outage: 120 }
  var outbox = Outbox(settings), store = [u8(255); 250], other = [u8(255); 250]
  for time in Time(0)..300 by 60 { _ = outbox.record(Reading { time, level: 7 }) }
  _ = outbox.save(edit other)
  expect restarts_unchanged(outbox, each(Store.all), edit store, other) succeeds
  expect restarts_accounted_for(outbox, edit store, Settings { ..settings, capacity: 3 }) succeeds
}
