// The gauge's end of the link, which keeps recent readings and fills each slot from them. This file
// has its state, and records readings.

part filling, saving, proofs/filling

import sorted
import ./image { Image, State }
import ./marks
import ./message { Writer, min_slot_size }
import ./reading { Reading, Seconds, Time }
import ./ring { Capacity, Entry, Neighbors, Ring }
import ./schedule { Need }
import ./settings { Settings }
import ./sudden { is_step }

pub type Outbox {
  pub readonly settings: Settings,
  internal readonly ring: Ring,

  // How many readings have never been sent. They're the ones that were recorded last.
  pub readonly unsent: Size = 0,

  // How many readings were sent, but overwritten before a repeat that outlasts an outage.
  pub readonly cut_short: u64 = 0,

  // No reading in the ring is later than this, so one that is later can't be a duplicate.
  latest_time: Time = 0,

  // How many of the next readings are still part of the last sudden change.
  margin_left: Size = 0,

  // The readings before this position need no more repeats, so a slot needn't look at them.
  first_unfinished: Size = 0,
  last_slot_time: Time = 0,

  // Where the next spare copies start.
  sweep_position: Size = 0,

  // The number of the image that this was last saved as, or restored from.
  internal readonly save_number: u64 = 0,
} where unsent <= ring.size
  claim @sweep_position == 0 or @sweep_position < @ring.size
  claim every position in 0..@ring.size {
    (@ring.at(position).sends == 0) == (position >= @ring.size - @unsent)
  }
  claim every position in 0..@ring.size {
    @ring.at(position).reading.time % @settings.interval == 0
      and @ring.at(position).reading.time <= @latest_time
  }
  // The ring never grows, and has no time twice.
  claim @ring.capacity() == @settings.capacity
  claim every later in 0..@ring.size {
    every earlier in 0..later {
      @ring.at(earlier).reading.time != @ring.at(later).reading.time
    }
  }
  claim every position in 0..@ring.size {
    @ring.at(position).first_sent <= @ring.at(position).last_sent
  }
  // It takes two transmissions to span any time.
  claim every position in 0..@ring.size {
    @ring.at(position).sends > 1 or @ring.at(position).first_sent == @ring.at(position).last_sent
  }
  // No sudden change in one interval goes unmarked, whatever order its readings came in.
  claim every from in 0..@ring.size {
    every to in 0..@ring.size {
      a = @ring.at(from)
      b = @ring.at(to)
      if is_step(a.reading, b.reading, @settings.interval, @settings.sudden_change) {
        a.is_sudden and b.is_sudden
      }
    }
  }
  // A slot never skips a reading that needs a repeat.
  claim @first_unfinished <= @ring.size - @unsent
  claim every position in 0..@first_unfinished {
    schedule.is_finished(@ring.at(position), @settings)
      and @ring.at(position).last_sent <= @last_slot_time
  }
  claim every method { @settings == old @settings }
  claim every method except [record] { @cut_short == old @cut_short }

// Some readings would be overwritten before the slot for their last repeat.
pub data RingTooShort { min_capacity: Size }

pub RingTooShort is Shown {
  fn text(self) -> Text {
    "the ring needs at least {@min_capacity} readings for this outage and slot_period"
  }
}

// Why a reading was refused.
pub type BadTime = between_intervals | already_recorded

pub BadTime is Shown {
  fn text(self) -> Text {
    match self {
      :between_intervals => "the reading's time isn't a multiple of the interval"
      :already_recorded => "the ring already has a reading for that time"
    }
  }
}

// Allocates the whole ring, so that `record` and `fill` never have to.
pub fn Outbox.new(settings: Settings) -> Outbox fails RingTooShort {
  claim fails == (settings.capacity < schedule.min_capacity(settings))
  claim if succeeds {
    result.settings == settings and result.ring.size == 0 and result.cut_short == 0
  }

  check_capacity(settings)
  Outbox { settings, ring: Ring(settings.capacity) }
}

fn check_capacity(settings: Settings) fails RingTooShort {
  min_capacity = schedule.min_capacity(settings)
  if settings.capacity < min_capacity { fail RingTooShort { min_capacity } }
}

// Keeps a reading. In a full ring, it overwrites the one that was recorded first. If that one was
// never sent, it's returned, since no receiver will ever see it. If one outage could have taken all
// of its transmissions, it's counted in `cut_short`.
//
// Times needn't rise. If they had to, one reading from a clock that jumped ahead would shut out all
// the good ones after it.
pub fn Outbox.record(edit self, reading: Reading) -> Reading? fails BadTime {
  spec before = old @ring
  spec shift = Int(before.size == (old @settings).capacity)
  spec margin = (old @settings).sudden_margin
  spec is_change = marks.makes_change(before, reading, old @settings)

  claim fails
    == (reading.time % @settings.interval != 0
      or any position in 0..before.size { before.at(position).reading.time == reading.time })
  claim if succeeds { @ring.at(@ring.size - 1).reading == reading and @unsent > 0 }
  claim if fails { identical(self, old self) }
  claim never allocates
  claim never panics except [cut_short_too_often]
  claim terminates

  // Only a full ring loses a reading, and the others keep their values and their history.
  claim if succeeds { @ring.size == before.size + 1 - shift }
  claim if succeeds {
    every position in 0..@ring.size - 1 {
      gains_mark = marks.is_in_margin(position + shift, before, reading, old @settings)
      @ring.at(position) == marks.marked_if(gains_mark, before.at(position + shift))
    }
  }

  // A sudden change also takes in this reading, and the next ones up to the margin.
  claim if succeeds {
    @ring.at(@ring.size - 1).is_sudden == (is_change or old @margin_left > 0)
      and @margin_left == max(old @margin_left - 1, if is_change { margin - 1 } else { 0 })
  }

  // No unsent reading is lost silently.
  claim if succeeds {
    if result is some(lost) {
      lost == (old self).ring.at(0).reading
        and (old self).ring.at(0).sends == 0
        and @unsent == old @unsent
    } else {
      @unsent == old @unsent + 1
    }
  }

  // Nor is a reading's cover against an outage, and nothing else is counted.
  spec is_cut_short =
    succeeds and shift == 1 and schedule.counts_as_cut_short(before.at(0), (old @settings).outage)

  claim @cut_short == old @cut_short + Int(is_cut_short)

  if reading.time % @settings.interval != 0 { fail :between_intervals }
  latest_time = @latest_time_with(reading.time)
  @mark_sudden_changes(reading)
  @latest_time = latest_time

  is_sudden = @margin_left > 0
  if is_sudden { @margin_left -= 1 }

  was_all_unsent = @unsent == @ring.size
  overwritten = @ring.push(Entry { reading, is_sudden })
  if overwritten is some(entry) {
    if @first_unfinished > 0 { @first_unfinished -= 1 }
    if @sweep_position > 0 { @sweep_position -= 1 }
    if was_all_unsent { return entry.reading }
    if schedule.is_cut_short(entry, @settings) {
      @cut_short = @cut_short.checked_add(1) else cut_short_too_often()
    }
  }

  @unsent += 1
  none
}

// With a reading every nanosecond, this takes 584 years.
fn cut_short_too_often() -> never {
  panic("the count of readings that were cut short overflowed")
}

// Compares a new reading with the nearest in time on each side. The one that was recorded last may
// be neither, and a change would be lost if it was averaged over the distance to that.
fn Outbox.mark_sudden_changes(edit self, reading: Reading) {
  proved require reading.time % @settings.interval == 0
  proved require every position in 0..@ring.size { @ring.at(position).reading.time != reading.time }

  spec is_change = marks.makes_change(old @ring, reading, old @settings)

  claim @unsent == old @unsent and @ring.size == old @ring.size
  claim @margin_left == max(old @margin_left, if is_change { @settings.sudden_margin } else { 0 })
  claim every position in 0..@ring.size {
    gains_mark = marks.is_in_margin(position, old @ring, reading, @settings)
    @ring.at(position) == marks.marked_if(gains_mark, (old @ring).at(position))
  }

  claim every position in 0..@ring.size {
    if is_step(@ring.at(position).reading, reading, @settings.interval, @settings.sudden_change) {
      @ring.at(position).is_sudden and @margin_left > 0
    }
  }

  prove every position in 0..@ring.size {
    if is_step(@ring.at(position).reading, reading, @settings.interval, @settings.sudden_change) {
      marks.is_change(position, @ring, reading, @settings)
    }
  }

  neighbors = @neighbors(reading.time)
  if neighbors.earlier is some(position) { @mark_if_sudden(position, reading) }
  if neighbors.later is some(position) { @mark_if_sudden(position, reading) }
}

fn Outbox.mark_if_sudden(edit self, neighbor: Size, reading: Reading) {
  proved require neighbor < @ring.size

  first_marked = marks.add_for_new(edit @ring, neighbor, reading, @settings) else return
  @first_unfinished = min(@first_unfinished, first_marked)

  // A longer margin may be left over from the settings that the outbox was saved with.
  @margin_left = max(@margin_left, @settings.sudden_margin)
}

fn Outbox.neighbors(self, time: Time) -> Neighbors {
  claim every position in 0..@ring.size {
    (result.earlier == position or result.later == position)
      == (@ring.is_next_to(position, time) and @ring.at(position).reading.time != time)
  }

  // Nearly every reading comes in order, and needs no search.
  newest = @ring.size - 1
  if newest >= 0 and @ring.at(newest).reading.time == @latest_time and time > @latest_time {
    return Neighbors { earlier: newest }
  }

  @ring.neighbors(time)
}

// Returns the latest of this time and those in the ring, and fails if the ring already has it.
fn Outbox.latest_time_with(self, time: Time) -> Time fails BadTime {
  claim fails == any position in 0..@ring.size { @ring.at(position).reading.time == time }
  claim if succeeds {
    time <= result and every position in 0..@ring.size { @ring.at(position).reading.time <= result }
  }

  if time > @latest_time { return time }

  var latest = time
  for position in 0..@ring.size {
    held = @ring.at(position).reading.time
    if held == time { fail :already_recorded }
    latest = max(latest, held)
  }

  latest
}

// Returns a copy of what the ring holds, in the order that it was recorded.
pub fn Outbox.entries(self) -> List<Entry> {
  claim result.size == @ring.size
  claim every position, entry in result { entry == @ring.at(position) }

  List.filled_by(@ring.size, position => @ring.at(position))
}
