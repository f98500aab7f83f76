// The shore's end of the link, which rebuilds one gauge's series from whichever messages arrive.
// Their order doesn't matter, and nor do duplicates.

import ./message { Damaged }
import ./reading { Level, Reading, Seconds, Time }

// A time is disputed once it has been given two levels, as it may be after a gauge's clock is set
// back. Nothing says which is right, so it counts as missing from then on.
type Cell = empty | known(Level) | disputed

// A tick is a time divided by the interval. Cells are kept in pages of consecutive ticks, so that a
// long series is compact, and a stray time costs only one page.
const page_size = 64

type Page = [Cell; page_size]

const empty_page: Page = [Cell.empty; page_size]

// A stretch of ticks, which includes both of its ends. If it has none, the first is the greater.
data Ticks { first: Int, last: Int }

spec fn Ticks.has(self, tick: Int) -> Bool { @first <= tick <= @last }

// The lowest and the highest level that were heard for a disputed time.
pub data Dispute { lowest: Level, highest: Level }

pub type Receiver {
  pub readonly interval: Seconds,
  pages: Map<Int, Page>,

  // The levels of each disputed tick. In the cells, they would make every page nearly twice as big.
  disputes: Map<u32, Dispute>,
}
  // Each page holds something, and only at ticks that stand for a time.
  claim every number, page in @pages { number >= 0 and page.any(cell => cell != :empty) }
  claim every number, page in @pages {
    every offset, cell in page {
      cell == :empty or (number * page_size + offset) * @interval <= u32.max_value()
    }
  }
  // Just the disputed ticks have a dispute, and each has two different levels.
  claim every tick: u32 { @disputes.has(tick) == (@cell(tick) is :disputed) }
  claim every _, dispute in @disputes { dispute.lowest < dispute.highest }

// A stretch of time, which includes both of its ends.
pub data Span { first: Time, last: Time }

// One point of the series. Its level is none if it's missing.
pub data Sample { time: Time, level: Level? }

// The message is probably from another gauge, whose readings would spoil this one's series.
pub data WrongInterval { expected: Seconds, found: Seconds }

pub WrongInterval is Shown {
  fn text(self) -> Text {
    "the message has a reading every {@found} s, and not every {@expected} s"
  }
}

pub fn Receiver.new(interval: Seconds) -> Receiver {
  claim result.interval == interval
  claim every time: Time { not result.has_heard(time) }

  Receiver { interval, pages: Map(), disputes: Map() }
}

// Adds a message's readings to the series. A message that's refused changes nothing.
pub fn Receiver.receive(edit self, received: [u8]) fails Damaged | WrongInterval {
  claim succeeds
    == (message.decode(received) succeeds and message.decode(received).interval == @interval)
  claim if fails { identical(self, old self) }
  claim never panics
  claim @interval == old @interval

  // No level is dropped, whether it came now or earlier. It's the time's level, or within its
  // dispute.
  claim if succeeds {
    every reading in message.decode(received).readings { @takes_in(reading.time, reading.level) }
  }

  claim every time: Time {
    every level: Level {
      if (old self).takes_in(time, level) { @takes_in(time, level) }
    }
  }

  // No level is made up, or moved to another time. So a time is only disputed if it was given two.
  claim if succeeds {
    every time: Time {
      every level: Level {
        if @shows(time, level) {
          (old self).shows(time, level)
            or message.decode(received).readings.has(Reading { time, level })
        }
      }
    }
  }

  // A dispute is never forgotten, or a late repeat could pass for exact.
  claim every time: Time {
    if (old self).is_disputed(time) { @is_disputed(time) }
  }

  decoded = message.decode(received)
  if decoded.interval != @interval {
    fail WrongInterval { expected: @interval, found: decoded.interval }
  }

  for reading in decoded.readings { @add(reading) }
}

pub spec fn Receiver.has_heard(self, time: Time) -> Bool {
  @level_at(time) is not none or @is_disputed(time)
}

// Whether this is the time's level, or an end of its dispute.
pub spec fn Receiver.shows(self, time: Time, level: Level) -> Bool {
  @level_at(time) == level
    or (@dispute_at(time) is some(dispute)
      and (level == dispute.lowest or level == dispute.highest))
}

// Whether this is the time's level, or within its dispute.
pub spec fn Receiver.takes_in(self, time: Time, level: Level) -> Bool {
  @level_at(time) == level
    or (@dispute_at(time) is some(dispute) and dispute.lowest <= level <= dispute.highest)
}

fn Receiver.add(edit self, reading: Reading) {
  claim @interval == old @interval
  claim every tick: u32 {
    was = (old self).extremes(tick)
    @extremes(tick)
      == if tick == reading.time / @interval { merged(was, reading.level) } else { was }
  }

  tick = reading.time / @interval
  edit cell = @pages.get_or_insert_by(tick / page_size, () => empty_page)[tick % page_size]
  level = reading.level
  match cell {
    :empty => cell = :known(level)
    :known(held) => if held != level {
      cell = :disputed
      @disputes[tick] = Dispute { lowest: min(held, level), highest: max(held, level) }
    }
    :disputed => {
      edit dispute = @disputes[tick]
      dispute.lowest = min(dispute.lowest, level)
      dispute.highest = max(dispute.highest, level)
    }
  }
}

// All that a receiver keeps of the levels heard for a tick. It's disputed just if these two differ.
spec data Extremes { lowest: Level, highest: Level }

spec fn Receiver.extremes(self, tick: u32) -> Extremes? {
  if @cell(tick) is :known(level) { return Extremes { lowest: level, highest: level } }
  dispute = @disputes.get(tick) else return none
  Extremes { lowest: dispute.lowest, highest: dispute.highest }
}

spec fn merged(extremes: Extremes?, level: Level) -> Extremes? {
  was = extremes else Extremes { lowest: level, highest: level }
  Extremes { lowest: min(was.lowest, level), highest: max(was.highest, level) }
}

// Removes each reading in the span that has a level, and returns them in order of time. A later
// message can bring one back. A disputed time stays, so that a repeat can't give it a level again.
pub fn Receiver.take_out(edit self, span: Span) -> List<Reading> {
  // No level is left in the span, and nothing else changes.
  claim every time: Time {
    @level_at(time)
      == if span.first <= time <= span.last { none } else { (old self).level_at(time) }
  }

  claim every time: Time { @is_disputed(time) == (old self).is_disputed(time) }
  claim every time: Time { @dispute_at(time) == (old self).dispute_at(time) }
  claim @interval == old @interval

  // Each level is either still there or handed back, and never both.
  claim every time: Time {
    if (old self).level_at(time) is some(level) {
      (@level_at(time) == level) != result.has(Reading { time, level })
    }
  }

  // Nothing else is handed back, and nothing twice.
  claim every reading in result { (old self).level_at(reading.time) == reading.level }
  claim every i in 1..result.size { result[i - 1].time < result[i].time }
  claim never panics
  claim terminates

  ticks = @ticks_in(span)
  numbers = @page_numbers(ticks)
  var taken = List<Reading>()
  for at, number in numbers {
    // The work is done up to the end of the page before this one.
    invariant @interval == old @interval
    invariant every later in at..numbers.size { @pages.has(numbers[later]) }
    invariant every tick: u32 {
      @cell(tick)
        == if ticks.has(tick) and at > 0 and tick / page_size <= numbers[at - 1] {
          without_level((old self).cell(tick))
        } else {
          (old self).cell(tick)
        }
    }

    invariant every reading in taken {
      (old self).level_at(reading.time) == reading.level
        and ticks.has(reading.time / @interval)
        and at > 0
        and reading.time / @interval / page_size <= numbers[at - 1]
    }

    invariant every tick: u32 {
      @cell(tick) == (old self).cell(tick) or taken.any(reading => reading.time / @interval == tick)
    }

    invariant every i in 1..taken.size { taken[i - 1].time < taken[i].time }

    @take_from_page(number, ticks, edit taken)
  }

  taken
}

// Moves one page's readings for these ticks to the end of `taken`, and drops the page if that
// empties it.
fn Receiver.take_from_page(edit self, number: Int, ticks: Ticks, edit taken: List<Reading>) {
  require @pages.has(number)

  claim @interval == old @interval
  claim every other, _ in old @pages { other == number or @pages.has(other) }
  claim every tick: u32 {
    @cell(tick)
      == if ticks.has(tick) and tick / page_size == number {
        without_level((old self).cell(tick))
      } else {
        (old self).cell(tick)
      }
  }

  claim taken.size >= old taken.size and taken[..old taken.size] == old taken
  claim every i in old taken.size..taken.size {
    (old self).level_at(taken[i].time) == taken[i].level
      and ticks.has(taken[i].time / @interval)
      and taken[i].time / @interval / page_size == number
  }

  claim every tick: u32 {
    @cell(tick) == (old self).cell(tick) or taken.any(reading => reading.time / @interval == tick)
  }

  claim every i in old taken.size + 1..taken.size { taken[i - 1].time < taken[i].time }

  interval = @interval
  spec before = @pages[number]
  edit page = @pages[number]
  for offset in 0..page_size {
    invariant every i in 0..page_size {
      page[i]
        == if i < offset and ticks.has(number * page_size + i) {
          without_level(before[i])
        } else {
          before[i]
        }
    }

    invariant taken.size >= old taken.size and taken[..old taken.size] == old taken
    invariant every i in old taken.size..taken.size {
      (old self).level_at(taken[i].time) == taken[i].level
        and ticks.has(taken[i].time / interval)
        and number * page_size <= taken[i].time / interval < number * page_size + offset
    }

    invariant every i in 0..offset {
      page[i] == before[i]
        or taken.any(reading => reading.time / interval == number * page_size + i)
    }

    invariant every i in old taken.size + 1..taken.size { taken[i - 1].time < taken[i].time }

    tick = number * page_size + offset
    if page[offset] is :known(level) and ticks.first <= tick <= ticks.last {
      taken.push(Reading { time: Time(tick * interval), level })
      page[offset] = :empty
    }
  }

  if page.all(cell => cell == :empty) { @pages.swap_remove(number) }
}

spec fn without_level(cell: Cell) -> Cell {
  if cell is :known(_) { :empty } else { cell }
}

fn Receiver.cell(self, tick: u32) -> Cell {
  page = @pages.get(tick / page_size) else return :empty
  page[tick % page_size]
}

// Returns the level that was read at exactly this time, or none if it's missing.
pub fn Receiver.level_at(self, time: Time) -> Level? {
  if time % @interval == 0 and @cell(time / @interval) is :known(level) { level } else { none }
}

// Whether a time is missing because messages disagreed about its level.
pub fn Receiver.is_disputed(self, time: Time) -> Bool {
  time % @interval == 0 and @cell(time / @interval) is :disputed
}

// Returns the lowest and the highest level heard for a disputed time, or none for any other time. A
// level that was taken out before the dispute began doesn't count.
pub fn Receiver.dispute_at(self, time: Time) -> Dispute? {
  claim (result is not none) == @is_disputed(time)
  claim if result is some(dispute) { dispute.lowest < dispute.highest and @level_at(time) is none }

  if time % @interval == 0 { @disputes.get(time / @interval) } else { none }
}

// Returns the earliest and the latest times that have a level or are disputed.
pub fn Receiver.span(self) -> Span? {
  claim every time: Time {
    if @has_heard(time) { result is some(span) and span.first <= time <= span.last }
  }

  claim if result is some(span) { @has_heard(span.first) and @has_heard(span.last) }
  claim never panics

  numbers = @pages.keys()
  first_page = try numbers.min()
  last_page = try numbers.max()
  first = @pages[first_page].find_where(cell => cell != :empty) else panic("a page is empty")
  last = @pages[last_page].find_last_where(cell => cell != :empty) else panic("a page is empty")
  @span_of(Ticks { first: first_page * page_size + first, last: last_page * page_size + last })
}

// However much a receiver has held before, it has no more pages than its span needs now.
pub proof fn pages_fit_span(receiver: Receiver) {
  claim receiver.pages.size
    <= if receiver.span() is some(span) {
      (span.last / receiver.interval - span.first / receiver.interval) / page_size + 2
    } else {
      0
    }

  if receiver.span() is some(span) {
    first_page = span.first / receiver.interval / page_size
    last_page = span.last / receiver.interval / page_size
    pigeonhole_in_range(receiver.pages.keys(), number => number, first_page, last_page + 1)
  }
}

// Returns a sample for each multiple of the interval in the span, in order.
pub fn Receiver.series(self, span: Span) -> List<Sample> {
  claim every sample in result {
    span.first <= sample.time <= span.last and sample.level == @level_at(sample.time)
  }

  // It has every multiple of the interval in the span, once and in order, and no other time.
  claim every i, sample in result {
    sample.time == (Int(span.first).ceil_div(@interval) + i) * @interval
  }

  claim every time: Time {
    if @is_in_series(span, time) { result.any(sample => sample.time == time) }
  }

  claim never panics

  ticks = @ticks_in(span)
  var samples = List<Sample>()
  for tick in ticks.first..ticks.last + 1 {
    time = Time(tick * @interval)
    samples.push(Sample { time, level: @level_at(time) })
  }

  prove every time: Time {
    if @is_in_series(span, time) { samples.get(time / @interval - ticks.first)?.time == time }
  }

  samples
}

spec fn Receiver.is_in_series(self, span: Span, time: Time) -> Bool {
  span.first <= time <= span.last and time % @interval == 0
}

// Returns each run of missing samples in `series(span)`, in order. A long gap costs no more than a
// short one.
pub fn Receiver.gaps(self, span: Span) -> List<Span> {
  // A time in the series is in a gap just if it's missing.
  claim every time: Time {
    if @is_in_series(span, time) {
      (@level_at(time) is none) == result.any(gap => gap.first <= time <= gap.last)
    }
  }

  // Each gap runs between two times of the series, and ends more than an interval before the next.
  claim every gap in result {
    gap.first <= gap.last and @is_in_series(span, gap.first) and @is_in_series(span, gap.last)
  }

  claim every i in 1..result.size { result[i - 1].last + @interval < result[i].first }
  claim never panics

  @missing_runs(@ticks_in(span)).map(run => @span_of(run))
}

fn Receiver.missing_runs(self, ticks: Ticks) -> List<Ticks> {
  require 0 <= ticks.first <= u32.max_value(), 0 <= ticks.last <= u32.max_value()

  claim @are_missing_runs(result, ticks)

  numbers = @page_numbers(ticks)
  var runs = List<Ticks>(), gap_start = ticks.first
  for at, number in numbers {
    // The runs are right up to `gap_start`, and nothing is known from there up to this page.
    invariant @are_missing_runs(runs, Ticks { ..ticks, last: gap_start - 1 })
      and ticks.first <= gap_start <= max(ticks.first, ticks.last + 1)
    invariant runs.size <= gap_start and every run in runs { run.last + 1 < gap_start }
    invariant gap_start == ticks.first
      or (at > 0 and gap_start <= (numbers[at - 1] + 1) * page_size)
    invariant every tick in gap_start..ticks.last + 1 {
      not @is_known(tick) or at == 0 or tick / page_size > numbers[at - 1]
    }

    prove every tick in gap_start..ticks.last + 1 {
      not @is_known(tick) or tick / page_size >= number
    }

    for offset, cell in @pages[number] {
      invariant @are_missing_runs(runs, Ticks { ..ticks, last: gap_start - 1 })
        and ticks.first <= gap_start <= max(ticks.first, ticks.last + 1)
      invariant gap_start <= max(ticks.first, number * page_size + offset)
      invariant every tick in gap_start..ticks.last + 1 {
        not @is_known(tick) or tick >= number * page_size + offset
      }

      tick = number * page_size + offset
      prove not ticks.has(tick) or @is_known(tick) == (cell is :known(_))
      if cell is :known(_) and ticks.first <= tick <= ticks.last {
        if gap_start < tick { runs.push(Ticks { first: gap_start, last: tick - 1 }) }
        gap_start = tick + 1
      }
    }
  }

  prove every tick in gap_start..ticks.last + 1 { not @is_known(tick) }
  if gap_start <= ticks.last { runs.push(Ticks { first: gap_start, last: ticks.last }) }
  runs
}

// Whether these are the runs of missing ticks in a stretch, in order and each one whole.
spec fn Receiver.are_missing_runs(self, runs: [Ticks], ticks: Ticks) -> Bool {
  (every run in runs { ticks.first <= run.first <= run.last <= ticks.last })
    and (every i in 1..runs.size { runs[i - 1].last + 1 < runs[i].first })
    and every tick in ticks.first..ticks.last + 1 {
      @is_known(tick) != runs.any(run => run.has(tick))
    }
}

spec fn Receiver.is_known(self, tick: Int) -> Bool {
  0 <= tick <= u32.max_value() and @cell(u32(tick)) is :known(_)
}

// Returns the numbers of the pages that there are for these ticks, in order.
fn Receiver.page_numbers(self, ticks: Ticks) -> List<Int> {
  claim every number in result { @pages.has(number) and number <= ticks.last / page_size }
  claim every number, _ in @pages {
    if ticks.first / page_size <= number <= ticks.last / page_size { result.has(number) }
  }

  claim every later in 0..result.size {
    every earlier in 0..later { result[earlier] < result[later] }
  }

  first_page = ticks.first / page_size
  last_page = ticks.last / page_size
  @pages.keys().filter(number => first_page <= number <= last_page).sorted()
}

fn Receiver.ticks_in(self, span: Span) -> Ticks {
  Ticks { first: Int(span.first).ceil_div(@interval), last: Int(span.last) / @interval }
}

fn Receiver.span_of(self, ticks: Ticks) -> Span {
  Span { first: Time(ticks.first * @interval), last: Time(ticks.last * @interval) }
}
