# Notes

## Open questions
- When more readings are unsent than a slot holds, which go first? The oldest do, since the ring
  would overwrite them first. A warning service might prefer the newest.
- Does the link say which gauge a message came from? We assume so, and spend no bytes on a station
  id. The caller keeps one receiver for each gauge.
- How far apart are the slots? The spec says "every few minutes", so `slot_period` is five minutes
  unless it's set. The outbox believes it, and doesn't check it against the calls of `fill`. With
  15-minute slots and a ring of 125, a planned outage then loses 10 readings, with no warning. The
  alternative is to give it no default.
- May an owner turn off the extra repeats that the spec asks for? `extra_repeats: 0` is accepted.
  A sudden change then gets its repeats first, but no more of them. The alternative is to refuse 0.
- Should `record` also report a reading that's overwritten while it still needs a repeat, or should
  the smallest ring have some slack? At 125, one late slot can lose a reading to a planned outage,
  and in 26-byte slots one sudden change's repeats can cost 17. If the ring only spans two slots, a
  sudden change gets no more repeats than calm water.
- Can the clock that's given to `fill` jump? One slot at a time that's an hour early can cost five
  readings in a planned outage, since the jump back to the right time looks like a long wait. The
  alternative is to space repeats by counting slots.
- Which is right if a time is recorded twice? While the ring has the first, the second is refused.
  So the shore keeps a level from a clock that ran ahead. Sending both would mark it missing.

## Rules that must always hold
1. A message never exceeds its slot.
2. A message can be read without any other message.
3. Nothing is repeated while a reading is still waiting for its first transmission.
4. The series holds only exact readings at their correct times. Everything else is marked missing,
   and shows as a gap.
5. An outage no longer than the one planned for loses no reading, if readings are recorded an
   interval apart, a slot comes each `slot_period` by a steady clock, and each has room for the new
   readings and the repeats that are due. That takes a ring of exactly this span or more, so a
   smaller one is refused:
   `capacity × interval ≥ (⌈outage ÷ slot_period⌉ + 1) × slot_period`.
6. A sudden change gets `extra_repeats` more planned repeats than calm water, and gets them first.
7. The outbox never grows, and never loses an unsent reading without saying so.

## Other rules
- A message ends at the first reading that doesn't fit, even if a later choice would be smaller. But
  until it has a repeat, one that's due or owed and doesn't fit is passed over, and stays so.
- If a slot's first spare copy doesn't fit, that reading waits for the sweep's next round.
- A reading counts as sent once `fill` has written it, whether or not the radio then works.
- A new reading is compared with the nearest in time on each side that the ring has, and the change
  is averaged over skipped intervals. `sudden_margin` counts readings in the order that they were
  recorded, both ways from each end of the change, and not intervals.
- If the clock is set back to before a reading's last transmission, that reading is due at once. If
  it's set back to before the first, the reading's plan starts again.
- A span that's backward, or has no multiple of the interval in it, has no samples and no gaps.
