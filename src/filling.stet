// Fills a slot from the outbox, taking its readings in turns.
part of outbox

pub data SlotTooSmall { size: Size }

pub SlotTooSmall is Shown {
  fn text(self) -> Text {
    "a slot needs at least {min_slot_size} bytes, and this has {@size}"
  }
}

// Writes a message at the start of the slot, and counts its readings as sent at `now`. Returns the
// message's size, which is 0 if there's nothing to send.
pub fn Outbox.fill(edit self, edit slot: [u8], now: Time) -> Size fails SlotTooSmall {
  claim fails == (slot.size < min_slot_size)
  claim if fails { identical(self, old self) and slot == old slot }
  claim if succeeds { result <= slot.size }
  claim if succeeds and old @unsent > 0 { @unsent < old @unsent and result > 0 }
  claim never allocates
  claim never panics except [sent_too_often]
  claim terminates

  // The message reads back by itself, and has just the readings that now count as sent.
  claim if succeeds and result == 0 { @has_sent([], old @ring, now) }
  claim if succeeds and result > 0 {
    message.decode(slot[..result]).interval == @settings.interval
      and message.is_message(
        slot[..result],
        @settings.interval,
        message.decode(slot[..result]).readings,
      )
      and @has_sent(message.decode(slot[..result]).readings, old @ring, now)
  }

  // No reading goes while one with an earlier turn is left out, unless that's a repeat that
  // couldn't have gone anyway. So unsent readings go before any repeat, and sudden changes before
  // calm water.
  claim if succeeds {
    every sent in 0..@ring.size {
      every left in 0..@ring.size {
        if @was_sent(sent, old @ring) and not @was_sent(left, old @ring) {
          @turn((old @ring).at(sent), now) <= @turn((old @ring).at(left), now)
            or @is_too_big((old @ring).at(left), (old self).unsent_readings(), slot)
        }
      }
    }
  }

  // A reading that's unsent, due or owed is only left out of a slot that's full.
  claim if succeeds and not message.is_full(slot, result) {
    every position in 0..@ring.size {
      @was_sent(position, old @ring) or @turn((old @ring).at(position), now) == spare_turn
    }
  }

  // No repeat holds up the rest. If one that's due or owed fits after the unsent readings, the slot
  // has a repeat from its turn or an earlier one.
  claim if succeeds and @unsent == 0 {
    every waiting in 0..@ring.size {
      turn = @turn((old @ring).at(waiting), now)
      if unsent_turn < turn < spare_turn
          and not @is_too_big((old @ring).at(waiting), (old self).unsent_readings(), slot) {
        any sent in 0..@ring.size {
          @was_sent(sent, old @ring) and unsent_turn < @turn((old @ring).at(sent), now) <= turn
        }
      }
    }
  }

  // A smaller slot would work until one wild level didn't fit, and held up all that came after it.
  if slot.size < min_slot_size { fail SlotTooSmall { size: slot.size } }

  @skip_finished(now)
  var draft = Draft {
    now,
    writer: Writer(@settings.interval),
    before: proof_only(@ring),
    first_unsent: proof_only(@ring.size - @unsent),
  }

  _ = @send_unsent(edit draft, edit slot)
    and @send_repeats(:urgent, edit draft, edit slot)
    and @send_repeats(:due, edit draft, edit slot)
    and @send_repeats(:owed, edit draft, edit slot)
    and @send_spare_copies(edit draft, edit slot)
  draft.writer.finish(edit slot)
}

fn Outbox.skip_finished(edit self, now: Time) {
  claim identical(@ring, old @ring) and @unsent == old @unsent and @last_slot_time == now

  if now < @last_slot_time { @first_unfinished = 0 }
  @last_slot_time = now
  while @first_unfinished < @ring.size - @unsent and @need(@first_unfinished, now) == :finished {
    @first_unfinished += 1
  }
}

fn Outbox.need(self, position: Size, now: Time) -> Need {
  schedule.need(@ring.at(position), now, @settings)
}

// A message that's being written, and for the proofs, the ring as it was when the slot began.
type Draft {
  now: Time,
  writer: Writer,
  has_repeat: Bool = false,
  before: ProofOnly<Ring>,
  first_unsent: ProofOnly<Int>,
}

// Each turn's method returns false if the message has to end there.
fn Outbox.send_unsent(edit self, edit draft: Draft, edit slot: [u8]) -> Bool {
  proved require @is_writing(draft, slot) and @is_at_turn(unsent_turn, draft, slot)

  claim @is_writing(draft, slot) and draft.continues(old draft)
  claim @has_ended(unsent_turn, result, draft, slot)
  claim result == (@unsent == 0)
  claim if old @unsent > 0 and old draft.writer.size == 0 and slot.size >= min_slot_size {
    @unsent < old @unsent and draft.writer.size > 0
  }

  while @unsent > 0 {
    invariant @is_writing(draft, slot) and draft.continues(old draft)
    invariant @is_at_turn(unsent_turn, draft, slot)
    invariant @unsent <= old @unsent
      and (@unsent == old @unsent) == (draft.writer.size == old draft.writer.size)

    if not @send(@ring.size - @unsent, edit draft, edit slot) { return false }
  }

  true
}

// Readings that were sent together come due together, so they go out again as a run.
fn Outbox.send_repeats(edit self, need: Need, edit draft: Draft, edit slot: [u8]) -> Bool {
  proved require turn_for(need) < spare_turn and @is_at_turn(turn_for(need), draft, slot)
  proved require @unsent == 0 and @is_writing(draft, slot)

  claim @unsent == 0 and @is_writing(draft, slot) and draft.continues(old draft)
  claim @has_ended(turn_for(need), result, draft, slot) and (result or draft.has_repeat)

  for position in @first_unfinished..@ring.size {
    invariant @unsent == 0 and @is_writing(draft, slot) and draft.continues(old draft)
    invariant @is_at_turn(turn_for(need), draft, slot)
    invariant every earlier in 0..position {
      @need(earlier, draft.now) != need or @may_pass_over(earlier, draft, slot)
    }

    if @need(position, draft.now) != need { continue }

    // If even the first repeat doesn't fit, it may never, so the others don't wait for it.
    if not @send(position, edit draft, edit slot) and draft.has_repeat { return false }
  }

  true
}

// Spare room goes to a sweep around the ring, which carries on from slot to slot. That makes long,
// cheap runs, and spaces the copies widely, which helps in an outage that's longer than planned.
fn Outbox.send_spare_copies(edit self, edit draft: Draft, edit slot: [u8]) -> Bool {
  proved require @unsent == 0 and @is_writing(draft, slot) and @is_at_turn(spare_turn, draft, slot)

  claim @unsent == 0 and @is_writing(draft, slot) and draft.continues(old draft)
  claim @is_at_turn(spare_turn, draft, slot)

  size_before = draft.writer.size
  for _ in 0..@ring.size {
    invariant @unsent == 0 and @is_writing(draft, slot) and draft.continues(old draft)

    is_just_sent = @ring.at(@sweep_position).last_sent == draft.now
    next = if @sweep_position + 1 < @ring.size { @sweep_position + 1 } else { 0 }
    if not is_just_sent and not @send(@sweep_position, edit draft, edit slot) {
      // If all the spare room was too little for it, the next slot starts after it.
      if draft.writer.size == size_before { @sweep_position = next }
      return false
    }

    @sweep_position = next
  }

  true
}

// This is the only way into a message.
inline fn Outbox.send(edit self, position: Size, edit draft: Draft, edit slot: [u8]) -> Bool {
  // Nothing is repeated while any reading is unsent.
  proved require position < @ring.size
  proved require @ring.at(position).sends == 0
    or every other in 0..@ring.size { @ring.at(other).sends > 0 }

  // Unsent readings go in the order that they were recorded.
  proved require @unsent == 0 or position == @ring.size - @unsent

  // No reading is sent again in the second that it was last sent.
  proved require @ring.at(position).sends == 0 or @ring.at(position).last_sent != draft.now
  proved require @is_writing(draft, slot)

  claim @is_writing(draft, slot) and draft.continues(old draft)
  claim draft.writer.written
    == old draft.writer.written + if result { [(old @ring).at(position).reading] } else { [] }
  claim result or message.is_full(slot, draft.writer.size)

  now = draft.now
  edit entry = @ring.at(position)
  if not draft.writer.add(entry.reading, edit slot) { return false }
  is_first = entry.sends == 0

  // If the clock was set back to before the first transmission, the plan starts again.
  if is_first or now < entry.first_sent { entry.first_sent = now }
  entry.last_sent = now
  entry.sends = entry.sends.checked_add(1) else sent_too_often()
  if is_first { @unsent -= 1 } else { draft.has_repeat = true }
  true
}

// With a slot every second, this takes 136 years in which the ring never moves on.
fn sent_too_often() -> never { panic("a reading's count of transmissions overflowed") }

// ## The terms of `fill`'s claims

// Whether the ring is as it was `before`, except that each of these readings has been sent once
// more. They all have to come from the ring, and be different.
spec fn Outbox.has_sent(self, sent: [Reading], before: Ring, now: Time) -> Bool {
  @ring.size == before.size
    and (every position in 0..before.size {
      if sent.has(before.at(position).reading) {
        is_sent_once_more(before.at(position), @ring.at(position), now)
      } else {
        @ring.at(position) == before.at(position)
      }
    })
    and (every reading in sent { before.has(reading) })
    and every later in 0..sent.size {
      every earlier in 0..later { sent[earlier] != sent[later] }
    }
}

internal spec fn Outbox.was_sent(self, position: Int, before: Ring) -> Bool {
  0 <= position < min(@ring.size, before.size)
    and @ring.at(position).sends > before.at(position).sends
}

internal spec fn Outbox.unsent_readings(self) -> [Reading] {
  @ring.readings(@ring.size - @unsent, @ring.size)
}

// Whether this is a repeat that doesn't fit in the slot, even straight after the unsent readings.
internal spec fn Outbox.is_too_big(self, entry: Entry, unsent: [Reading], slot: [u8]) -> Bool {
  entry.sends > 0 and not message.fits(slot.size, @settings.interval, unsent + [entry.reading])
}

// A slot takes readings in turns, from the lowest.
const unsent_turn = 0
const urgent_turn = 1
const due_turn = 2
internal const owed_turn = 3
const spare_turn = 4

internal spec fn Outbox.turn(self, entry: Entry, now: Time) -> Int {
  if entry.sends == 0 { unsent_turn } else { turn_for(schedule.need(entry, now, @settings)) }
}

spec fn turn_for(need: Need) -> Int {
  match need {
    :urgent => urgent_turn
    :due => due_turn
    :owed => owed_turn
    :waiting | :finished => spare_turn
  }
}

spec fn is_sent_once_more(was: Entry, entry: Entry, now: Time) -> Bool {
  entry.reading == was.reading
    and entry.is_sudden == was.is_sudden
    and entry.sends == was.sends + 1
    and entry.first_sent == (if was.sends == 0 { now } else { min(was.first_sent, now) })
    and entry.last_sent == now
}
