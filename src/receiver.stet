// The shore's end of the link, which rebuilds one gauge's series from whichever messages arrive.
// Their order doesn't matter, and nor do duplicates.

import ./message { Damaged }
import ./reading { Level, Reading, Seconds, Time }

// A time is disputed once it has been given two levels, as it may be after a gauge's clock is set
// back. Nothing says which is right, so it counts as missing from then on.
type Cell = empty | known(Level) | disputed

// A tick is a time divided by the interval. Cells are kept in pages of consecutive ticks, so that a
// long series is compact, and a stray time costs only one page.
const page_size = 64

type Page = [Cell; page_size]

const empty_page: Page = [Cell.empty; page_size]

pub type Receiver { pub readonly interval: Seconds, pages: Map<Int, Page> }

// A stretch of time, which includes both of its ends.
pub data Span { first: Time, last: Time }

// One point of the series. Its level is none if it's missing.
pub data Sample { time: Time, level: Level? }

// The message is probably from another gauge, whose readings would spoil this one's series.
pub data WrongInterval { expected: Seconds, found: Seconds }

pub WrongInterval is Shown {
  fn text(self) -> Text {
    "the message has a reading every {@found} s, and not every {@expected} s"
  }
}

pub fn Receiver.new(interval: Seconds) -> Receiver {
  claim every time: Time { result.level_at(time) is none }

  Receiver { interval, pages: Map() }
}

// Adds a message's readings to the series. A message that's refused changes nothing.
pub fn Receiver.receive(edit self, received: [u8]) fails Damaged | WrongInterval {
  claim if fails { identical(self, old self) }

  // No level is made up, or moved to another time.
  claim if succeeds {
    every time: Time {
      if @level_at(time) is some(level) {
        (old self).level_at(time) == level
          or message.decode(received).readings.has(Reading { time, level })
      }
    }
  }

  // No reading is dropped or changed, whether it came now or earlier, unless another contradicts
  // it.
  claim if succeeds {
    every reading in message.decode(received).readings {
      @level_at(reading.time) == reading.level or @is_disputed(reading.time)
    }
  }

  claim every time: Time {
    if (old self).level_at(time) is some(level) { @level_at(time) == level or @is_disputed(time) }
  }

  // A time isn't disputed while everything that was said of it agrees on one level.
  claim if succeeds {
    every time: Time {
      every level: Level {
        if (old self).allows(time, level)
            and message.decode(received).readings
              .all(each => each.time != time or each.level == level) {
          @allows(time, level)
        }
      }
    }
  }

  decoded = message.decode(received)
  if decoded.interval != @interval {
    fail WrongInterval { expected: @interval, found: decoded.interval }
  }

  for reading in decoded.readings { @add(reading) }
}

spec fn Receiver.allows(self, time: Time, level: Level) -> Bool {
  not @is_disputed(time) and (@level_at(time) is none or @level_at(time) == level)
}

fn Receiver.add(edit self, reading: Reading) {
  claim @interval == old @interval
  claim every tick: u32 {
    @cell(tick)
      == if tick == reading.time / @interval {
        merged((old self).cell(tick), reading.level)
      } else {
        (old self).cell(tick)
      }
  }

  tick = reading.time / @interval
  edit cell = @pages.get_or_insert_by(tick / page_size, () => empty_page)[tick % page_size]
  cell = merged(cell, reading.level)
}

fn merged(cell: Cell, level: Level) -> Cell {
  match cell {
    :empty => :known(level)
    :known(held) if held == level => cell
    :known(_) | :disputed => :disputed
  }
}

fn Receiver.cell(self, tick: u32) -> Cell {
  page = @pages.get(tick / page_size) else return :empty
  page[tick % page_size]
}

// Returns the level that was read at exactly this time, or none if it's missing.
pub fn Receiver.level_at(self, time: Time) -> Level? {
  if time % @interval == 0 and @cell(time / @interval) is :known(level) { level } else { none }
}

// Whether a time is missing because messages disagreed about its level.
pub fn Receiver.is_disputed(self, time: Time) -> Bool {
  time % @interval == 0 and @cell(time / @interval) is :disputed
}

// Returns the earliest and the latest times that any message has had a reading for.
pub fn Receiver.span(self) -> Span? {
  numbers = @pages.keys()
  first_page = try numbers.min()
  last_page = try numbers.max()
  first = @pages[first_page].find_where(cell => cell != :empty) else panic("a page is empty")
  last = @pages[last_page].find_last_where(cell => cell != :empty) else panic("a page is empty")
  @span_of_ticks(first_page * page_size + first, last_page * page_size + last)
}

// Returns a sample for each multiple of the interval in the span, in order.
pub fn Receiver.series(self, span: Span) -> List<Sample> {
  claim every sample in result {
    span.first <= sample.time <= span.last and sample.level == @level_at(sample.time)
  }

  (first, last) = @ticks_in(span)
  var samples = List<Sample>()
  for tick in first..last + 1 {
    time = Time(tick * @interval)
    samples.push(Sample { time, level: @level_at(time) })
  }

  samples
}

// Returns each run of missing samples in `series(span)`, in order. A long gap costs no more than a
// short one.
pub fn Receiver.gaps(self, span: Span) -> List<Span> {
  (first, last) = @ticks_in(span)
  numbers = @pages.keys().filter(number => first / page_size <= number <= last / page_size)
  var gaps = List<Span>(), gap_start = first
  for number in numbers.sorted() {
    for offset, cell in @pages[number] {
      tick = number * page_size + offset
      if cell is :known(_) and first <= tick <= last {
        if gap_start < tick { gaps.push(@span_of_ticks(gap_start, tick - 1)) }
        gap_start = tick + 1
      }
    }
  }

  if gap_start <= last { gaps.push(@span_of_ticks(gap_start, last)) }
  gaps
}

// Returns the first and the last tick in a span. If it has none, the first is the greater.
fn Receiver.ticks_in(self, span: Span) -> (Int, Int) {
  (Int(span.first).ceil_div(@interval), Int(span.last) / @interval)
}

fn Receiver.span_of_ticks(self, first: Int, last: Int) -> Span {
  Span { first: Time(first * @interval), last: Time(last * @interval) }
}
