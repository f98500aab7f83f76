# Notes

## Rules that must always hold
1. A message never exceeds its slot, and can be read without any other message.
2. Nothing is repeated while a reading is still waiting for its first transmission.
3. The series holds only exact readings at their correct times. Everything else is marked missing,
   and shows as a gap.
4. An outage no longer than the one planned for loses no reading, if readings are recorded an
   interval apart, a slot comes each `slot_period` by a steady clock, and each has room for the new
   readings and the repeats that are due. That takes a ring of exactly this span or more, so a
   smaller one is refused:
   `capacity × interval ≥ (⌈outage ÷ slot_period⌉ + 1) × slot_period`.
5. A sudden change gets more planned repeats than calm water, for all settings that are accepted,
   and gets them first.
6. The outbox never grows, and no reading leaves it unaccounted for, however small or late the slots
   are. One that `record` overwrites, or `restore` leaves out, is handed back if it was never sent.
   Otherwise it adds one to `cut_short`, unless it was sent twice at least `outage` apart. That goes
   by the times that `entries()` shows, spare copies included, and for `restore` by the new `outage`.
   The count starts at 0, carries on from the image that's restored, changes in no other way, and
   never wraps.
7. Restoring keeps the order, the history and the sudden marks of the readings that stay. With the
   same settings, the outbox goes on exactly as the saved one would have: the same messages, byte for
   byte, and the same refusals, returned readings and counts.
8. A power cut at any byte of a write restores that save or the one before it, never a mixture.
   Restoring uses the sound image that was saved last, however many saves apart the two are. That
   goes by the order of saves, through any restarts, and never by a clock.
9. Restoring never passes over an unsound store in silence. When it succeeds, it says whether the
   other store had a sound image, and the example gauge tells its keeper if not.
10. No bytes make restoring crash or hang, or give an outbox that breaks its rules.
11. Saving never allocates, and changes nothing that's later sent. It needs at most 24 bytes for
    each reading of `capacity`, plus 128, and less room than it needs is refused with nothing changed.
12. An image is never accepted as a message, nor a message as an image.
13. A disputed time stays missing for good, and is never handed back by `take_out`, since a late
    repeat could otherwise pass for exact. It shows the lowest and the highest level heard for it, in
    any order and however often, leaving out any that was taken out before the dispute began. No
    other time shows any.
14. After `take_out`, each level that the receiver had is either still there or handed back, exact
    and at its own time, and never both. Nothing outside the span changes, and the call never fails.
    A span of all time costs no more than one that just covers what the receiver holds.
15. A receiver that gets a reading each minute, and has all but the last month taken out each day,
    doesn't grow with the years, apart from its disputes.
16. A line of the example's archive never changes. One that's cut at any byte never passes for a
    reading, and spoils no later line.
17. No example stops at a refused reading. It logs the refusal, and still uses that minute's slot.

## Other rules
- Of two readings for one time, the ring keeps the first. So the shore keeps a level from a clock that
  ran ahead, and the true one is refused.
- A new reading is compared with the nearest in time on each side that the ring has. `sudden_margin`
  counts readings in the order that they were recorded, both ways from each end of the change, and
  not intervals.
- A margin that's still to come from before a restore runs its full length, even if a new sudden
  change with a shorter `sudden_margin` comes in the middle of it.
- A message ends at the first reading that doesn't fit, even if a later choice would be smaller. But
  until it has a repeat, one that's due or owed and doesn't fit is passed over, and stays so.
- If a slot's first spare copy doesn't fit, that reading waits for the sweep's next round.
- A reading counts as sent once `fill` has written it, whether or not the radio then works.
- A clock that's set back only starts a reading's plan again if it's before that reading's first
  transmission.
- A span that's backward, or has no multiple of the interval in it, has no samples and no gaps, and
  nothing to take out.
- The count of saves goes round at 2⁶⁴, so the later of two saves is the one that's ahead by less than
  2⁶³. No gauge gets that far ahead.
- An image isn't sound if a count in it has run out: a reading has been sent 2³² − 1 times, or
  `cut_short` has no room to count all of its readings. No gauge gets there in 136 years.
