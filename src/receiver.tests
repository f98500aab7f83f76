fn message_of(readings: [(Time, Level)], interval: Seconds = 60) -> List<u8> {
  var slot = List.filled(20 + 11 * readings.size, u8(0)), writer = message.Writer(interval)
  for (time, level) in readings { expect writer.add(Reading { time, level }, edit slot) }
  slot.truncate(writer.finish(edit slot))
  slot
}

test "a level is known only at the exact time that it was read" {
  var receiver = Receiver(60)
  receiver.receive(message_of([(120, 7), (180, 0), (0, -3)]))
  expect receiver.level_at(0) == -3 and receiver.level_at(120) == 7 and receiver.level_at(180) == 0
  expect receiver.level_at(each(60, 119, 121, 240, 64 * 60, u32.max_value())) is none
}

test "a repeat changes nothing, but two levels for one time make it missing for good" {
  var receiver = Receiver(60)
  original = message_of([(60, 1), (120, 2)])
  receiver.receive(original)
  receiver.receive(original)
  expect receiver.level_at(120) == 2 and not receiver.is_disputed(120)

  receiver.receive(message_of([(120, 9), (180, 3)]))
  receiver.receive(original)
  expect receiver.level_at(120) is none and receiver.is_disputed(120)
  expect receiver.level_at(60) == 1 and receiver.level_at(180) == 3
  expect not receiver.is_disputed(121) and not receiver.is_disputed(240)
}

test "a damaged message is refused, and so is one with another interval" {
  var receiver = Receiver(60)
  bytes = message_of([(60, 1), (120, 2)])
  expect receiver.receive(bytes[..bytes.size - 1]) fails Damaged.bad_checksum
  expect receiver.receive(message_of([(360, 1)], 360)) fails WrongInterval {
    expected: 60,
    found: 360,
  }

  expect receiver.pages.is_empty()
}

test "the series marks what's missing, and the gaps include both ends" {
  var receiver = Receiver(60)
  expect receiver.span() is none
  receiver.receive(message_of([(120, 7), (300, 8)]))
  expect receiver.span() == Span { first: 120, last: 300 }
  expect receiver.series(Span { first: 61, last: 239 })
    == [Sample { time: 120, level: 7 }, Sample { time: 180, level: none }]
  expect receiver.gaps(Span { first: 1, last: 400 }).map(gap => (gap.first, gap.last))
    == [(60, 60), (180, 240), (360, 360)]
}

test "a span that's backward, or between two readings, has no samples and no gaps" {
  span = each(Span { first: 600, last: 0 }, Span { first: 61, last: 119 })
  expect Receiver(60).series(span).is_empty() and Receiver(60).gaps(span).is_empty()
}

test "a gap can be as long as all of time" {
  end = u32.max_value()
  var receiver = Receiver(1)
  receiver.receive(message_of([(end, 2), (0, 1)], 1))
  expect receiver.span() == Span { first: 0, last: end }
  expect receiver.gaps(Span { first: 0, last: end }) == [Span { first: 1, last: end - 1 }]
  expect receiver.series(Span { first: end, last: end }) == [Sample { time: end, level: 2 }]
}

const all_time = Span { first: 0, last: u32.max_value() }
const four_levels: List<(Time, Level)> = [(600, 100), (660, 101), (780, 103), (840, 104)]

fn receiver_of(readings: [(Time, Level)], interval: Seconds = 60) -> Receiver {
  var receiver = Receiver(interval)
  receiver.receive(message_of(readings, interval))
  receiver
}

fn pairs(readings: [Reading]) -> List<(Time, Level)> {
  readings.map(reading => (reading.time, reading.level))
}

test "readings that are taken out are missing, and no longer in the span" {
  var receiver = receiver_of(four_levels)
  expect pairs(receiver.take_out(Span { first: 0, last: 719 })) == [(600, 100), (660, 101)]
  expect receiver.level_at(600) is none and receiver.level_at(660) is none
  expect receiver.gaps(Span { first: 600, last: 840 }) == [Span { first: 600, last: 720 }]
  expect receiver.span() == Span { first: 780, last: 840 }
  expect receiver.take_out(Span { first: 0, last: 719 }) == []
}

test "taking out includes both ends, and a span with no reading changes nothing" {
  var receiver = receiver_of(four_levels)
  span = each(
    Span { first: 601, last: 659 },
    Span { first: 720, last: 720 },
    Span { first: 840, last: 600 },
  )
  expect receiver.take_out(span) == []
  expect receiver == receiver_of(four_levels)

  expect pairs(receiver.take_out(Span { first: 660, last: 780 })) == [(660, 101), (780, 103)]
  expect receiver.span() == Span { first: 600, last: 840 }
  expect receiver.gaps(Span { first: 600, last: 840 }) == [Span { first: 660, last: 780 }]
}

test "with all of time taken out, a receiver is like a new one" {
  var receiver = receiver_of(four_levels)
  expect pairs(receiver.take_out(all_time)) == four_levels
  expect receiver.span() is none and receiver == Receiver(60)

  receiver.receive(message_of(four_levels))
  for (time, level) in four_levels { expect receiver.level_at(time) == level }
  expect pairs(receiver.take_out(all_time)) == four_levels
}

// A call that tried each tick, or even each page's number, would run out of time here.
test "all of time is taken out at once" {
  var receiver = Receiver(1)
  ends: List<(Time, Level)> = [(0, i32.min_value()), (u32.max_value(), i32.max_value())]
  for _ in 0..1000 {
    expect receiver.take_out(all_time) == []
    receiver.receive(message_of(ends, 1))
    expect pairs(receiver.take_out(all_time)) == ends
  }
}

test "a stray time can be taken out, and is handed back in order" {
  var receiver = receiver_of(four_levels)
  receiver.receive(message_of([(4_000_000_020, 7), (900, -5)]))
  expect receiver.span() == Span { first: 600, last: 4_000_000_020 }
  expect pairs(receiver.take_out(Span { first: 841, last: u32.max_value() }))
    == [(900, -5), (4_000_000_020, 7)]
  expect receiver.span() == Span { first: 600, last: 840 }
}

test "taking out across pages leaves the readings on each side" {
  readings = List.filled_by(1000, i => (Time(i * 60), Level(i)))
  var receiver = receiver_of(readings)
  span = Span { first: 3780, last: 7680 }
  expect pairs(receiver.take_out(span)) == readings[63..129]
  expect receiver.level_at(3720) == 62 and receiver.level_at(7740) == 129
  expect receiver.gaps(Span { first: 0, last: 59_940 }) == [span]
}

test "a disputed time isn't taken out, so a late repeat can't give it a level" {
  var receiver = receiver_of(four_levels)
  receiver.receive(message_of([(660, 9)]))
  expect pairs(receiver.take_out(all_time)) == [(600, 100), (780, 103), (840, 104)]
  expect receiver.span() == Span { first: 660, last: 660 }

  receiver.receive(message_of(four_levels))
  expect receiver.is_disputed(660) and receiver.level_at(660) is none
}

test "a time that was taken out can come back with another level" {
  var receiver = receiver_of(four_levels)
  _ = receiver.take_out(all_time)
  receiver.receive(message_of([(660, 9)]))
  expect pairs(receiver.take_out(all_time)) == [(660, 9)]
}

test "a dispute widens to take in each level, and stays when all of time is taken out" {
  var receiver = receiver_of([(600, 100), (660, 101)])
  receiver.receive(message_of([(600, 999)]))
  expect receiver.dispute_at(600) == Dispute { lowest: 100, highest: 999 }
  for level in [Level(-5), 500] {
    receiver.receive(message_of([(600, level)]))
    expect receiver.dispute_at(600) == Dispute { lowest: -5, highest: 999 }
  }

  expect receiver.dispute_at(each(601, 660, 720)) is none
  expect pairs(receiver.take_out(all_time)) == [(660, 101)]
  expect receiver.level_at(600) is none and receiver.is_disputed(600)
  expect receiver.dispute_at(600) == Dispute { lowest: -5, highest: 999 }
}

test "a dispute is the same in any order of messages, and with each one doubled" {
  var waiting = [(600, 999), (600, -5), (600, 500)].map(((time, level)) => message_of([
    (Time(time), Level(level)),
  ]))
  waiting.push(message_of([(600, 100), (660, 101)]))
  var messages = List<List<u8>>(), receiver = Receiver(60)
  while not waiting.is_empty() { messages.push(waiting.remove(each(0..waiting.size))) }
  for _ in 0..each(1, 2) {
    for bytes in messages { receiver.receive(bytes) }
  }

  expect receiver.dispute_at(600) == Dispute { lowest: -5, highest: 999 }
  expect [Time(601), 660, 720].all(time => receiver.dispute_at(time) is none)
  expect pairs(receiver.take_out(all_time)) == [(660, 101)]
  expect receiver.dispute_at(600) == Dispute { lowest: -5, highest: 999 }
}

test "a level that was taken out is no part of a later dispute" {
  var receiver = receiver_of([(600, 100)])
  _ = receiver.take_out(all_time)
  receiver.receive(message_of([(600, 999)]))
  expect receiver.level_at(600) == 999 and receiver.dispute_at(600) is none

  receiver.receive(message_of([(600, 500)]))
  expect receiver.dispute_at(600) == Dispute { lowest: 500, highest: 999 }
}

test "a dispute can span every level" {
  var receiver = receiver_of([(660, i32.min_value())])
  receiver.receive(message_of([(660, i32.max_value())]))
  expect receiver.dispute_at(660) == Dispute { lowest: -2_147_483_648, highest: 2_147_483_647 }
}

test "a receiver that keeps only the last month doesn't grow in ten years" {
  day = 24 * 60
  month = 30 * day
  var receiver = Receiver(60), handed_back = 0
  for days in 1..=3650 {
    start = (days - 1) * day
    receiver.receive(
      message_of(List.filled_by(day, i => (Time((start + i) * 60), Level(start + i))))
    )
    if days <= 30 { continue }
    for reading in receiver.take_out(Span { first: 0, last: Time((days * day - month) * 60 - 1) }) {
      expect reading.time == handed_back * 60 and reading.level == handed_back
      handed_back += 1
    }

    expect receiver.pages.size <= month / page_size + 1
  }

  expect handed_back == 5_212_800 and receiver.disputes.is_empty()
  expect receiver.span() == Span { first: 312_768_000, last: 315_359_940 }
  expect receiver.take_out(all_time).size == 43_200
}

// A run of up to 15 equal levels. There are few levels and ticks, so that runs overlap and
// disagree.
type Run { first_tick: u8, size: u8, level: Level } where 1 <= size <= 15 and -2 <= level <= 1
type Edge = u32 where it < 900

fn Run.readings(self) -> List<(Time, Level)> {
  List.filled_by(@size, i => (Time((i + @first_tick) * 3), @level))
}

test "the receiver agrees with a plain list of all that it heard" (
  runs: List<Run>,
  a: Edge,
  b: Edge,
) {
  var receiver = Receiver(3), heard = List<(Time, Level)>()
  for run in runs {
    receiver.receive(message_of(run.readings(), 3))
    heard.extend(run.readings())
  }

  expect_agrees(receiver, heard, Span { first: min(a, b), last: max(a, b) })
}

type Step = receive(Run) | take_out(Edge, Edge)

test "the receiver agrees with a plain list that readings are taken out of" (steps: List<Step>) {
  var receiver = Receiver(3), heard = List<(Time, Level)>()
  for step in steps {
    match step {
      :receive(run) => {
        receiver.receive(message_of(run.readings(), 3))
        heard.extend(run.readings())
      }
      :take_out(first, last) => {
        taken = heard.filter(
          ((time, level)) => first <= time <= last and levels_at(heard, time) == [level]
        )
        expect pairs(receiver.take_out(Span { first, last })) == Set.of(taken).keys().sorted()
        heard.retain(each => not taken.has(each))
      }
    }

    // No page is kept for readings that have gone.
    expect receiver.pages.size == Set.of(heard.map(each => each.0 / 3 / page_size)).size
  }

  expect_agrees(receiver, heard, Span { first: 0, last: 899 })
}

fn levels_at(heard: [(Time, Level)], time: Time) -> List<Level> {
  Set.of(heard.filter(each => each.0 == time).map(each => each.1)).keys()
}

fn expect_agrees(receiver: Receiver, heard: [(Time, Level)], span: Span) {
  var series = List<Sample>(), gaps = List<Span>()
  for second in Int(span.first)..=span.last {
    time = Time(second)
    levels = levels_at(heard, time)
    expect receiver.dispute_at(time)
      == if levels.sorted() is [lowest, .., highest] { Dispute { lowest, highest } } else { none }
    if time % 3 != 0 { continue }
    expect receiver.is_disputed(time) == (levels.size > 1)
    series.push(Sample { time, level: if levels is [only] { only } else { none } })
    if levels.size == 1 { continue }
    if gaps.last() is some(gap) and gap.last + 3 == time {
      gaps[gaps.size - 1].last = time
    } else {
      gaps.push(Span { first: time, last: time })
    }
  }

  expect receiver.series(span) == series
  expect receiver.gaps(span) == gaps

  times = heard.map(each => each.0)
  expect receiver.span()?.first == times.min() and receiver.span()?.last == times.max()
}
