// The gauge's end of the link, which keeps recent readings and fills each slot from them.

part saving

import sorted
import ./image { Image, State }
import ./marks
import ./message { Writer, min_slot_size }
import ./reading { Reading, Seconds, Time }
import ./ring { Capacity, Entry, Neighbors, Ring }
import ./schedule { Need }
import ./settings { Settings }

pub type Outbox {
  pub readonly settings: Settings,
  internal readonly ring: Ring,

  // How many readings have never been sent. They're the ones that were recorded last.
  pub readonly unsent: Size = 0,

  // How many readings were sent, but overwritten before a repeat that outlasts an outage.
  pub readonly cut_short: u64 = 0,

  // No reading in the ring is later than this, so one that is later can't be a duplicate.
  latest_time: Time = 0,

  // How many of the next readings are still part of the last sudden change.
  margin_left: Size = 0,

  // The readings before this position need no more repeats, so a slot needn't look at them.
  first_unfinished: Size = 0,
  last_slot_time: Time = 0,

  // Where the next spare copies start.
  sweep_position: Size = 0,

  // The number of the image that this was last saved as, or restored from.
  internal readonly save_number: u64 = 0,
} where unsent <= ring.size
  claim @sweep_position == 0 or @sweep_position < @ring.size
  claim every position in 0..@ring.size {
    (@ring.at(position).sends == 0) == (position >= @ring.size - @unsent)
  }
  claim every position in 0..@ring.size {
    @ring.at(position).reading.time % @settings.interval == 0
      and @ring.at(position).reading.time <= @latest_time
  }
  // The ring never grows, and has no time twice.
  claim @ring.capacity() == @settings.capacity
  claim every later in 0..@ring.size {
    every earlier in 0..later {
      @ring.at(earlier).reading.time != @ring.at(later).reading.time
    }
  }
  claim every position in 0..@ring.size {
    @ring.at(position).first_sent <= @ring.at(position).last_sent
  }
  // It takes two transmissions to span any time.
  claim every position in 0..@ring.size {
    @ring.at(position).sends > 1 or @ring.at(position).first_sent == @ring.at(position).last_sent
  }
  // No sudden change in one interval goes unmarked, whatever order its readings came in.
  claim every from in 0..@ring.size {
    every to in 0..@ring.size {
      if @ring.at(to).reading.time == @ring.at(from).reading.time + @settings.interval
          and (Int(@ring.at(to).reading.level) - @ring.at(from).reading.level).abs()
            >= @settings.sudden_change {
        @ring.at(from).is_sudden and @ring.at(to).is_sudden
      }
    }
  }
  // A slot never skips a reading that needs a repeat.
  claim @first_unfinished <= @ring.size - @unsent
  claim every position in 0..@first_unfinished {
    schedule.is_finished(@ring.at(position), @settings)
      and @ring.at(position).last_sent <= @last_slot_time
  }
  claim every method { @settings == old @settings }
  claim every method except [record] { @cut_short == old @cut_short }

// Some readings would be overwritten before the slot for their last repeat.
pub data RingTooShort { min_capacity: Size }

pub RingTooShort is Shown {
  fn text(self) -> Text {
    "the ring needs at least {@min_capacity} readings for this outage and slot_period"
  }
}

// Why a reading was refused.
pub type BadTime = between_intervals | already_recorded

pub BadTime is Shown {
  fn text(self) -> Text {
    match self {
      :between_intervals => "the reading's time isn't a multiple of the interval"
      :already_recorded => "the ring already has a reading for that time"
    }
  }
}

pub data SlotTooSmall { size: Size }

pub SlotTooSmall is Shown {
  fn text(self) -> Text {
    "a slot needs at least {min_slot_size} bytes, and this has {@size}"
  }
}

// Allocates the whole ring, so that `record` and `fill` never have to.
pub fn Outbox.new(settings: Settings) -> Outbox fails RingTooShort {
  claim fails == (settings.capacity < schedule.min_capacity(settings))
  claim if succeeds {
    result.settings == settings and result.ring.size == 0 and result.cut_short == 0
  }

  check_capacity(settings)
  Outbox { settings, ring: Ring(settings.capacity) }
}

fn check_capacity(settings: Settings) fails RingTooShort {
  min_capacity = schedule.min_capacity(settings)
  if settings.capacity < min_capacity { fail RingTooShort { min_capacity } }
}

// Keeps a reading. In a full ring, it overwrites the one that was recorded first. If that one was
// never sent, it's returned, since no receiver will ever see it. If one outage could have taken all
// of its transmissions, it's counted in `cut_short`.
//
// Times needn't rise. If they had to, one reading from a clock that jumped ahead would shut out all
// the good ones after it.
pub fn Outbox.record(edit self, reading: Reading) -> Reading? fails BadTime {
  spec before = old @ring
  spec shift = Int(before.size == (old @settings).capacity)
  spec margin = (old @settings).sudden_margin
  spec is_change = any neighbor in 0..before.size { (old self).is_change(neighbor, reading) }

  claim fails
    == (reading.time % @settings.interval != 0
      or any position in 0..before.size { before.at(position).reading.time == reading.time })
  claim if succeeds { @ring.at(@ring.size - 1).reading == reading and @unsent > 0 }
  claim if fails { identical(self, old self) }
  claim never allocates
  claim never panics except [cut_short_too_often]
  claim terminates

  // Only a full ring loses a reading, and the others keep their values and their history.
  claim if succeeds { @ring.size == before.size + 1 - shift }
  claim if succeeds {
    every position in 0..@ring.size - 1 {
      is_marked(
        before.at(position + shift),
        @ring.at(position),
        (old self).is_in_margin(position + shift, reading),
      )
    }
  }

  // A sudden change also takes in this reading, and the next ones up to the margin.
  claim if succeeds {
    @ring.at(@ring.size - 1).is_sudden == (is_change or old @margin_left > 0)
      and @margin_left == max(old @margin_left - 1, if is_change { margin - 1 } else { 0 })
  }

  // No unsent reading is lost silently.
  claim if succeeds {
    if result is some(lost) {
      lost == (old self).ring.at(0).reading
        and (old self).ring.at(0).sends == 0
        and @unsent == old @unsent
    } else {
      @unsent == old @unsent + 1
    }
  }

  // Nor is a reading's cover against an outage, and nothing else is counted.
  spec is_cut_short = succeeds
    and shift == 1
    and before.at(0).sends > 0
    and before.at(0).last_sent < before.at(0).first_sent + (old @settings).outage

  claim @cut_short == old @cut_short + Int(is_cut_short)

  if reading.time % @settings.interval != 0 { fail :between_intervals }
  latest_time = @latest_time_with(reading.time)
  @mark_sudden_changes(reading)
  @latest_time = latest_time

  is_sudden = @margin_left > 0
  if is_sudden { @margin_left -= 1 }

  was_all_unsent = @unsent == @ring.size
  overwritten = @ring.push(Entry { reading, is_sudden })
  if overwritten is some(entry) {
    if @first_unfinished > 0 { @first_unfinished -= 1 }
    if @sweep_position > 0 { @sweep_position -= 1 }
    if was_all_unsent { return entry.reading }
    if schedule.is_cut_short(entry, @settings) {
      @cut_short = @cut_short.checked_add(1) else cut_short_too_often()
    }
  }

  @unsent += 1
  none
}

// With a reading every nanosecond, this takes 584 years.
fn cut_short_too_often() -> never {
  panic("the count of readings that were cut short overflowed")
}

// Whether an entry is as it was, except that it's now sudden if it's in the margin of a change.
spec fn is_marked(was: Entry, entry: Entry, is_in_margin: Bool) -> Bool {
  entry == Entry { ..was, is_sudden: was.is_sudden or is_in_margin }
}

// Whether a new reading is next in time to the one at this position, with a sudden change between.
spec fn Outbox.is_change(self, neighbor: Int, reading: Reading) -> Bool {
  @ring.is_next_to(neighbor, reading.time)
    and schedule.is_sudden(@ring.at(neighbor).reading, reading, @settings)
}

// Whether a position is near either end of a sudden change that a new reading makes.
spec fn Outbox.is_in_margin(self, position: Int, reading: Reading) -> Bool {
  any neighbor in 0..@ring.size {
    @is_change(neighbor, reading)
      and min((position - neighbor).abs(), @ring.size - position) < @settings.sudden_margin
  }
}

// Compares a new reading with the nearest in time on each side. The one that was recorded last may
// be neither, and a change would be lost if it was averaged over the distance to that.
fn Outbox.mark_sudden_changes(edit self, reading: Reading) {
  proved require reading.time % @settings.interval == 0
  proved require every position in 0..@ring.size { @ring.at(position).reading.time != reading.time }

  spec is_change = any neighbor in 0..old @ring.size { (old self).is_change(neighbor, reading) }

  claim @unsent == old @unsent and @ring.size == old @ring.size
  claim @margin_left == max(old @margin_left, if is_change { @settings.sudden_margin } else { 0 })
  claim every position in 0..@ring.size {
    is_marked(
      (old @ring).at(position),
      @ring.at(position),
      (old self).is_in_margin(position, reading),
    )
  }

  claim every position in 0..@ring.size {
    held = @ring.at(position).reading
    if (Int(held.time) - reading.time).abs() == @settings.interval
        and (Int(held.level) - reading.level).abs() >= @settings.sudden_change {
      @ring.at(position).is_sudden and @margin_left > 0
    }
  }

  prove every position in 0..@ring.size {
    held = @ring.at(position).reading
    if (Int(held.time) - reading.time).abs() == @settings.interval
        and (Int(held.level) - reading.level).abs() >= @settings.sudden_change {
      @is_change(position, reading)
    }
  }

  neighbors = @neighbors(reading.time)
  if neighbors.earlier is some(position) { @mark_if_sudden(position, reading) }
  if neighbors.later is some(position) { @mark_if_sudden(position, reading) }
}

fn Outbox.neighbors(self, time: Time) -> Neighbors {
  claim every position in 0..@ring.size {
    (result.earlier == position or result.later == position)
      == (@ring.is_next_to(position, time) and @ring.at(position).reading.time != time)
  }

  // Nearly every reading comes in order, and needs no search.
  newest = @ring.size - 1
  if newest >= 0 and @ring.at(newest).reading.time == @latest_time and time > @latest_time {
    return Neighbors { earlier: newest }
  }

  @ring.neighbors(time)
}

// Marks the margins of any sudden change between a new reading and this neighbor of it.
fn Outbox.mark_if_sudden(edit self, neighbor: Size, reading: Reading) {
  if not schedule.is_sudden(@ring.at(neighbor).reading, reading, @settings) { return }
  @mark_around(neighbor)
  @mark_around(@ring.size)

  // A longer margin may be left over from the settings that the outbox was saved with.
  @margin_left = max(@margin_left, @settings.sudden_margin)
}

fn Outbox.mark_around(edit self, center: Size) {
  claim @unsent == old @unsent and @ring.size == old @ring.size and @latest_time == old @latest_time
  claim every position in 0..@ring.size {
    is_marked(
      (old self).ring.at(position),
      @ring.at(position),
      (position - center).abs() < @settings.sudden_margin,
    )
  }

  start = max(center + 1 - @settings.sudden_margin, 0)
  end = min(center + @settings.sudden_margin, @ring.size)
  for position in start..end { @ring.at(position).is_sudden = true }
  @first_unfinished = min(@first_unfinished, start)
}

// Returns the latest of this time and those in the ring, and fails if the ring already has it.
fn Outbox.latest_time_with(self, time: Time) -> Time fails BadTime {
  claim fails == any position in 0..@ring.size { @ring.at(position).reading.time == time }
  claim if succeeds {
    time <= result and every position in 0..@ring.size { @ring.at(position).reading.time <= result }
  }

  if time > @latest_time { return time }

  var latest = time
  for position in 0..@ring.size {
    held = @ring.at(position).reading.time
    if held == time { fail :already_recorded }
    latest = max(latest, held)
  }

  latest
}

// Returns a copy of what the ring holds, in the order that it was recorded.
pub fn Outbox.entries(self) -> List<Entry> {
  claim result.size == @ring.size
  claim every position, entry in result { entry == @ring.at(position) }

  List.filled_by(@ring.size, position => @ring.at(position))
}

// Writes a message at the start of the slot, and counts its readings as sent at `now`. Returns the
// message's size, which is 0 if there's nothing to send.
pub fn Outbox.fill(edit self, edit slot: [u8], now: Time) -> Size fails SlotTooSmall {
  claim fails == (slot.size < min_slot_size)
  claim if fails { identical(self, old self) and slot == old slot }
  claim if succeeds { result <= slot.size }
  claim if succeeds and old @unsent > 0 { @unsent < old @unsent and result > 0 }
  claim never allocates
  claim never panics except [sent_too_often]
  claim terminates

  // The message reads back by itself, and has just the readings that now count as sent.
  claim if succeeds and result == 0 { @has_sent([], old @ring, now) }
  claim if succeeds and result > 0 {
    message.decode(slot[..result]).interval == @settings.interval
      and message.is_message(
        slot[..result],
        @settings.interval,
        message.decode(slot[..result]).readings,
      )
      and @has_sent(message.decode(slot[..result]).readings, old @ring, now)
  }

  // No reading goes while one with an earlier turn is left out, unless that's a repeat that
  // couldn't have gone anyway. So unsent readings go before any repeat, and sudden changes before
  // calm water.
  claim if succeeds {
    every sent in 0..@ring.size {
      every left in 0..@ring.size {
        if @was_sent(sent, old @ring) and not @was_sent(left, old @ring) {
          @turn((old @ring).at(sent), now) <= @turn((old @ring).at(left), now)
            or @is_too_big((old @ring).at(left), (old self).unsent_readings(), slot)
        }
      }
    }
  }

  // A reading that's unsent, due or owed is only left out of a slot that's full.
  claim if succeeds and not message.is_full(slot, result) {
    every position in 0..@ring.size {
      @was_sent(position, old @ring) or @turn((old @ring).at(position), now) == spare_turn
    }
  }

  // No repeat holds up the rest. If one that's due or owed fits after the unsent readings, the slot
  // has a repeat from its turn or an earlier one.
  claim if succeeds and @unsent == 0 {
    every waiting in 0..@ring.size {
      turn = @turn((old @ring).at(waiting), now)
      if unsent_turn < turn < spare_turn
          and not @is_too_big((old @ring).at(waiting), (old self).unsent_readings(), slot) {
        any sent in 0..@ring.size {
          @was_sent(sent, old @ring) and unsent_turn < @turn((old @ring).at(sent), now) <= turn
        }
      }
    }
  }

  // A smaller slot would work until one wild level didn't fit, and held up all that came after it.
  if slot.size < min_slot_size { fail SlotTooSmall { size: slot.size } }

  @skip_finished(now)
  var draft = Draft {
    now,
    writer: Writer(@settings.interval),
    before: proof_only(@ring),
    first_unsent: proof_only(@ring.size - @unsent),
  }

  _ = @send_unsent(edit draft, edit slot)
    and @send_repeats(:urgent, edit draft, edit slot)
    and @send_repeats(:due, edit draft, edit slot)
    and @send_repeats(:owed, edit draft, edit slot)
    and @send_spare_copies(edit draft, edit slot)
  draft.writer.finish(edit slot)
}

// Whether the ring is as it was `before`, except that each of these readings has been sent once
// more. They all have to come from the ring, and be different.
spec fn Outbox.has_sent(self, sent: [Reading], before: Ring, now: Time) -> Bool {
  @ring.size == before.size
    and (every position in 0..before.size {
      if sent.has(before.at(position).reading) {
        is_sent_once_more(before.at(position), @ring.at(position), now)
      } else {
        @ring.at(position) == before.at(position)
      }
    })
    and (every reading in sent { before.has(reading) })
    and every later in 0..sent.size {
      every earlier in 0..later { sent[earlier] != sent[later] }
    }
}

internal spec fn Outbox.was_sent(self, position: Int, before: Ring) -> Bool {
  0 <= position < min(@ring.size, before.size)
    and @ring.at(position).sends > before.at(position).sends
}

internal spec fn Outbox.unsent_readings(self) -> [Reading] {
  @ring.readings(@ring.size - @unsent, @ring.size)
}

// Whether this is a repeat that doesn't fit in the slot, even straight after the unsent readings.
internal spec fn Outbox.is_too_big(self, entry: Entry, unsent: [Reading], slot: [u8]) -> Bool {
  entry.sends > 0 and not message.fits(slot.size, @settings.interval, unsent + [entry.reading])
}

// A slot takes readings in turns, from the lowest.
const unsent_turn = 0
internal const owed_turn = 3
const spare_turn = 4

internal spec fn Outbox.turn(self, entry: Entry, now: Time) -> Int {
  if entry.sends == 0 { unsent_turn } else { turn_for(schedule.need(entry, now, @settings)) }
}

spec fn turn_for(need: Need) -> Int {
  match need {
    :urgent => 1
    :due => 2
    :owed => owed_turn
    :waiting | :finished => spare_turn
  }
}

spec fn is_sent_once_more(was: Entry, entry: Entry, now: Time) -> Bool {
  entry.reading == was.reading
    and entry.is_sudden == was.is_sudden
    and entry.sends == was.sends + 1
    and entry.first_sent == (if was.sends == 0 { now } else { min(was.first_sent, now) })
    and entry.last_sent == now
}

fn Outbox.skip_finished(edit self, now: Time) {
  claim identical(@ring, old @ring) and @unsent == old @unsent and @last_slot_time == now

  if now < @last_slot_time { @first_unfinished = 0 }
  @last_slot_time = now
  while @first_unfinished < @ring.size - @unsent and @need(@first_unfinished, now) == :finished {
    @first_unfinished += 1
  }
}

fn Outbox.need(self, position: Size, now: Time) -> Need {
  schedule.need(@ring.at(position), now, @settings)
}

// A message that's being written, and for the proofs, the ring as it was when the slot began.
type Draft {
  now: Time,
  writer: Writer,
  has_repeat: Bool = false,
  before: ProofOnly<Ring>,
  first_unsent: ProofOnly<Int>,
}

// What holds from one reading to the next while a slot is filled.
spec fn Outbox.is_writing(self, draft: Draft, slot: [u8]) -> Bool {
  draft.now == @last_slot_time
    and draft.writer.interval == @settings.interval
    and draft.writer.size <= slot.size
    and message.is_draft(slot, draft.writer.interval, draft.writer.written)
    and @has_sent(draft.writer.written, draft.before, draft.now)
    and if draft.has_repeat {
      any position in 0..draft.before.size {
        @was_sent(position, draft.before) and draft.before.at(position).sends > 0
      }
    } else {
      0 <= draft.first_unsent <= @ring.size - @unsent
        and draft.writer.written == draft.before.readings(draft.first_unsent, @ring.size - @unsent)
    }
}

// Whether the draft has every reading of the earlier turns that isn't too big, and none of a later
// turn.
spec fn Outbox.is_at_turn(self, turn: Int, draft: Draft, slot: [u8]) -> Bool {
  every position in 0..draft.before.size {
    own = @turn(draft.before.at(position), draft.now)
    if @was_sent(position, draft.before) {
      own <= turn
    } else {
      own >= turn or @may_pass_over(position, draft, slot)
    }
  }
}

spec fn Outbox.may_pass_over(self, position: Int, draft: Draft, slot: [u8]) -> Bool {
  unsent = draft.before.readings(draft.first_unsent, draft.before.size)
  0 <= position < draft.before.size
    and @is_too_big(draft.before.at(position), unsent, slot)
    and message.is_full(slot, draft.writer.size)
}

// Whether a turn was either completed, or cut short by a full slot.
spec fn Outbox.has_ended(self, turn: Int, is_complete: Bool, draft: Draft, slot: [u8]) -> Bool {
  if is_complete { return @is_at_turn(turn + 1, draft, slot) }
  @is_at_turn(turn, draft, slot) and message.is_full(slot, draft.writer.size)
}

// Each turn's method returns false if the message has to end there.
fn Outbox.send_unsent(edit self, edit draft: Draft, edit slot: [u8]) -> Bool {
  proved require @is_writing(draft, slot) and @is_at_turn(unsent_turn, draft, slot)

  claim @is_writing(draft, slot) and draft.continues(old draft)
  claim @has_ended(unsent_turn, result, draft, slot)
  claim result == (@unsent == 0)
  claim if old @unsent > 0 and old draft.writer.size == 0 and slot.size >= min_slot_size {
    @unsent < old @unsent and draft.writer.size > 0
  }

  while @unsent > 0 {
    invariant @is_writing(draft, slot) and draft.continues(old draft)
    invariant @is_at_turn(unsent_turn, draft, slot)
    invariant @unsent <= old @unsent
      and (@unsent == old @unsent) == (draft.writer.size == old draft.writer.size)

    if not @send(@ring.size - @unsent, edit draft, edit slot) { return false }
  }

  true
}

spec fn Draft.continues(self, earlier: Draft) -> Bool {
  @now == earlier.now
    and identical(@before, earlier.before)
    and @first_unsent == earlier.first_unsent
    and @writer.size >= earlier.writer.size
}

// Readings that were sent together come due together, so they go out again as a run.
fn Outbox.send_repeats(edit self, need: Need, edit draft: Draft, edit slot: [u8]) -> Bool {
  proved require turn_for(need) < spare_turn and @is_at_turn(turn_for(need), draft, slot)
  proved require @unsent == 0 and @is_writing(draft, slot)

  claim @unsent == 0 and @is_writing(draft, slot) and draft.continues(old draft)
  claim @has_ended(turn_for(need), result, draft, slot) and (result or draft.has_repeat)

  for position in @first_unfinished..@ring.size {
    invariant @unsent == 0 and @is_writing(draft, slot) and draft.continues(old draft)
    invariant @is_at_turn(turn_for(need), draft, slot)
    invariant every earlier in 0..position {
      @need(earlier, draft.now) != need or @may_pass_over(earlier, draft, slot)
    }

    if @need(position, draft.now) != need { continue }

    // If even the first repeat doesn't fit, it may never, so the others don't wait for it.
    if not @send(position, edit draft, edit slot) and draft.has_repeat { return false }
  }

  true
}

// Spare room goes to a sweep around the ring, which carries on from slot to slot. That makes long,
// cheap runs, and spaces the copies widely, which helps in an outage that's longer than planned.
fn Outbox.send_spare_copies(edit self, edit draft: Draft, edit slot: [u8]) -> Bool {
  proved require @unsent == 0 and @is_writing(draft, slot) and @is_at_turn(spare_turn, draft, slot)

  claim @unsent == 0 and @is_writing(draft, slot) and draft.continues(old draft)
  claim @is_at_turn(spare_turn, draft, slot)

  size_before = draft.writer.size
  for _ in 0..@ring.size {
    invariant @unsent == 0 and @is_writing(draft, slot) and draft.continues(old draft)

    is_just_sent = @ring.at(@sweep_position).last_sent == draft.now
    next = if @sweep_position + 1 < @ring.size { @sweep_position + 1 } else { 0 }
    if not is_just_sent and not @send(@sweep_position, edit draft, edit slot) {
      // If all the spare room was too little for it, the next slot starts after it.
      if draft.writer.size == size_before { @sweep_position = next }
      return false
    }

    @sweep_position = next
  }

  true
}

// This is the only way into a message.
inline fn Outbox.send(edit self, position: Size, edit draft: Draft, edit slot: [u8]) -> Bool {
  // Nothing is repeated while any reading is unsent.
  proved require position < @ring.size
  proved require @ring.at(position).sends == 0
    or every other in 0..@ring.size { @ring.at(other).sends > 0 }

  // Unsent readings go in the order that they were recorded.
  proved require @unsent == 0 or position == @ring.size - @unsent

  // No reading is sent again in the second that it was last sent.
  proved require @ring.at(position).sends == 0 or @ring.at(position).last_sent != draft.now
  proved require @is_writing(draft, slot)

  claim @is_writing(draft, slot) and draft.continues(old draft)
  claim draft.writer.written
    == old draft.writer.written + if result { [(old @ring).at(position).reading] } else { [] }
  claim result or message.is_full(slot, draft.writer.size)

  now = draft.now
  edit entry = @ring.at(position)
  if not draft.writer.add(entry.reading, edit slot) { return false }
  is_first = entry.sends == 0

  // If the clock was set back to before the first transmission, the plan starts again.
  if is_first or now < entry.first_sent { entry.first_sent = now }
  entry.last_sent = now
  entry.sends = entry.sends.checked_add(1) else sent_too_often()
  if is_first { @unsent -= 1 } else { draft.has_repeat = true }
  true
}

// With a slot every second, this takes 136 years in which the ring never moves on.
fn sent_too_often() -> never { panic("a reading's count of transmissions overflowed") }
