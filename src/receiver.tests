fn message_of(readings: [(Time, Level)], interval: Seconds = 60) -> List<u8> {
  var slot = List.filled(20 + 11 * readings.size, u8(0)), writer = message.Writer(interval)
  for (time, level) in readings { expect writer.add(Reading { time, level }, edit slot) }
  slot.truncate(writer.finish(edit slot))
  slot
}

test "a level is known only at the exact time that it was read" {
  var receiver = Receiver(60)
  receiver.receive(message_of([(120, 7), (180, 0), (0, -3)]))
  expect receiver.level_at(0) == -3 and receiver.level_at(120) == 7 and receiver.level_at(180) == 0
  expect receiver.level_at(each(60, 119, 121, 240, 64 * 60, u32.max_value())) is none
}

test "a repeat changes nothing, but two levels for one time make it missing for good" {
  var receiver = Receiver(60)
  original = message_of([(60, 1), (120, 2)])
  receiver.receive(original)
  receiver.receive(original)
  expect receiver.level_at(120) == 2 and not receiver.is_disputed(120)

  receiver.receive(message_of([(120, 9), (180, 3)]))
  receiver.receive(original)
  expect receiver.level_at(120) is none and receiver.is_disputed(120)
  expect receiver.level_at(60) == 1 and receiver.level_at(180) == 3
  expect not receiver.is_disputed(121) and not receiver.is_disputed(240)
}

test "a damaged message is refused, and so is one with another interval" {
  var receiver = Receiver(60)
  bytes = message_of([(60, 1), (120, 2)])
  expect receiver.receive(bytes[..bytes.size - 1]) fails Damaged.bad_checksum
  expect receiver.receive(message_of([(360, 1)], 360)) fails WrongInterval {
    expected: 60,
    found: 360,
  }

  expect receiver.pages.is_empty()
}

test "the series marks what's missing, and the gaps include both ends" {
  var receiver = Receiver(60)
  expect receiver.span() is none
  receiver.receive(message_of([(120, 7), (300, 8)]))
  expect receiver.span() == Span { first: 120, last: 300 }
  expect receiver.series(Span { first: 61, last: 239 })
    == [Sample { time: 120, level: 7 }, Sample { time: 180, level: none }]
  expect receiver.gaps(Span { first: 1, last: 400 }).map(gap => (gap.first, gap.last))
    == [(60, 60), (180, 240), (360, 360)]
}

test "a span that's backward, or between two readings, has no samples and no gaps" {
  span = each(Span { first: 600, last: 0 }, Span { first: 61, last: 119 })
  expect Receiver(60).series(span).is_empty() and Receiver(60).gaps(span).is_empty()
}

test "a gap can be as long as all of time" {
  end = u32.max_value()
  var receiver = Receiver(1)
  receiver.receive(message_of([(end, 2), (0, 1)], 1))
  expect receiver.span() == Span { first: 0, last: end }
  expect receiver.gaps(Span { first: 0, last: end }) == [Span { first: 1, last: end - 1 }]
  expect receiver.series(Span { first: end, last: end }) == [Sample { time: end, level: 2 }]
}

// A run of up to 15 equal levels. There are few levels and ticks, so that runs overlap and
// disagree.
type Run { first_tick: u8, size: u8, is_high: Bool } where 1 <= size <= 15
type Edge = u32 where it < 900

test "the receiver agrees with a plain list of all that it heard" (
  runs: List<Run>,
  a: Edge,
  b: Edge,
) {
  var receiver = Receiver(3), heard = List<(Time, Level)>()
  for run in runs {
    readings =
      List.filled_by(run.size, i => (Time((i + run.first_tick) * 3), Level(Int(run.is_high))))
    receiver.receive(message_of(readings, 3))
    heard.extend(readings)
  }

  span = Span { first: min(a, b), last: max(a, b) }
  var series = List<Sample>(), gaps = List<Span>()
  for second in Int(span.first)..=span.last {
    time = Time(second)
    if time % 3 != 0 { continue }
    levels = Set.of(heard.filter(each => each.0 == time).map(each => each.1)).keys()
    series.push(Sample { time, level: if levels is [only] { only } else { none } })
    if levels.size == 1 { continue }
    if gaps.last() is some(gap) and gap.last + 3 == time {
      gaps[gaps.size - 1].last = time
    } else {
      gaps.push(Span { first: time, last: time })
    }
  }

  expect receiver.series(span) == series
  expect receiver.gaps(span) == gaps

  times = heard.map(each => each.0)
  expect receiver.span()?.first == times.min() and receiver.span()?.last == times.max()
}
