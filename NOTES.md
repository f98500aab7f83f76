# Notes

## Open questions
None.

## Rules that must always hold
1. A message never exceeds its slot.
2. A message can be read without any other message.
3. Nothing is repeated while a reading is still waiting for its first transmission.
4. The series holds only exact readings at their correct times. Everything else is marked missing,
   and shows as a gap.
5. An outage no longer than the one planned for loses no reading, if readings are recorded an
   interval apart, a slot comes each `slot_period` by a steady clock, and each has room for the new
   readings and the repeats that are due. That takes a ring of exactly this span or more, so a
   smaller one is refused:
   `capacity × interval ≥ (⌈outage ÷ slot_period⌉ + 1) × slot_period`.
6. A sudden change gets more planned repeats than calm water, for all settings that are accepted,
   and gets them first.
7. The outbox never grows, and never loses an unsent reading without saying so.
8. Every reading that leaves the ring was sent twice at least `outage` apart, or is returned by
   `record`, or is counted in `cut_short`. That's so however small or late the slots are.
9. `cut_short` starts at 0, and never falls or wraps. It rises by one just when `record` overwrites
   a reading that has been sent, and whose last transmission was less than `outage` after its first,
   by the times that `entries()` shows. Any transmission counts, a spare copy too.

## Other rules
- `slot_period` has no default. The outbox believes it, and doesn't check it against the calls of
  `fill`.
- The smallest ring has no slack for a slot that's late or tight.
- Repeats are spaced by the `now` that's given to `fill`, and not by counting slots.
- Unsent readings go oldest first, since the ring would overwrite them first.
- If a time is recorded twice while the ring has it, the first stands and the second is refused. So
  the shore keeps a level from a clock that ran ahead.
- Messages carry no station id. The caller keeps one receiver for each gauge.
- A message ends at the first reading that doesn't fit, even if a later choice would be smaller. But
  until it has a repeat, one that's due or owed and doesn't fit is passed over, and stays so.
- If a slot's first spare copy doesn't fit, that reading waits for the sweep's next round.
- A reading counts as sent once `fill` has written it, whether or not the radio then works.
- A new reading is compared with the nearest in time on each side that the ring has, and the change
  is averaged over skipped intervals. `sudden_margin` counts readings in the order that they were
  recorded, both ways from each end of the change, and not intervals.
- If the clock is set back to before a reading's last transmission, that reading is due at once. If
  it's set back to before the first, the reading's plan starts again.
- A span that's backward, or has no multiple of the interval in it, has no samples and no gaps.
