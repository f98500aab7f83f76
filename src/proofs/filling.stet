// What the proof of a slot's turns keeps track of, while its message is being written.
part of outbox

// What holds from one reading to the next while a slot is filled.
spec fn Outbox.is_writing(self, draft: Draft, slot: [u8]) -> Bool {
  draft.now == @last_slot_time
    and draft.writer.interval == @settings.interval
    and draft.writer.size <= slot.size
    and message.is_draft(slot, draft.writer.interval, draft.writer.written)
    and @has_sent(draft.writer.written, draft.before, draft.now)
    and if draft.has_repeat {
      any position in 0..draft.before.size {
        @was_sent(position, draft.before) and draft.before.at(position).sends > 0
      }
    } else {
      0 <= draft.first_unsent <= @ring.size - @unsent
        and draft.writer.written == draft.before.readings(draft.first_unsent, @ring.size - @unsent)
    }
}

// Whether the draft has every reading of the earlier turns that isn't too big, and none of a later
// turn.
spec fn Outbox.is_at_turn(self, turn: Int, draft: Draft, slot: [u8]) -> Bool {
  every position in 0..draft.before.size {
    own = @turn(draft.before.at(position), draft.now)
    if @was_sent(position, draft.before) {
      own <= turn
    } else {
      own >= turn or @may_pass_over(position, draft, slot)
    }
  }
}

spec fn Outbox.may_pass_over(self, position: Int, draft: Draft, slot: [u8]) -> Bool {
  unsent = draft.before.readings(draft.first_unsent, draft.before.size)
  0 <= position < draft.before.size
    and @is_too_big(draft.before.at(position), unsent, slot)
    and message.is_full(slot, draft.writer.size)
}

// Whether a turn was either completed, or stopped because the slot is full.
spec fn Outbox.has_ended(self, turn: Int, is_complete: Bool, draft: Draft, slot: [u8]) -> Bool {
  if is_complete { return @is_at_turn(turn + 1, draft, slot) }
  @is_at_turn(turn, draft, slot) and message.is_full(slot, draft.writer.size)
}

spec fn Draft.continues(self, earlier: Draft) -> Bool {
  @now == earlier.now
    and identical(@before, earlier.before)
    and @first_unsent == earlier.first_unsent
    and @writer.size >= earlier.writer.size
}
