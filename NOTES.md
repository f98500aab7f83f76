# Notes

## Open questions
- What should the archive do about a level that's only disputed after it was archived? The receiver
  doesn't remember a level that was taken out, and the example never changes a line, so that level
  stays in the archive. README.md tells a reader to ask `is_disputed`.

## Rules that must always hold
1. A message never exceeds its slot.
2. A message can be read without any other message.
3. Nothing is repeated while a reading is still waiting for its first transmission.
4. The series holds only exact readings at their correct times. Everything else is marked missing,
   and shows as a gap.
5. An outage no longer than the one planned for loses no reading, if readings are recorded an
   interval apart, a slot comes each `slot_period` by a steady clock, and each has room for the new
   readings and the repeats that are due. That takes a ring of exactly this span or more, so a
   smaller one is refused:
   `capacity × interval ≥ (⌈outage ÷ slot_period⌉ + 1) × slot_period`.
6. A sudden change gets more planned repeats than calm water, for all settings that are accepted,
   and gets them first.
7. The outbox never grows, and never loses an unsent reading without saying so.
8. Every reading that leaves the ring was sent twice at least `outage` apart, or is returned by
   `record` or `restore`, or is counted in `cut_short`. That's so however small or late the slots
   are, and whatever settings it's restored with. For `restore`, it goes by the new `outage`.
9. `cut_short` starts at 0, carries on from the image that's restored, and never falls or wraps. It
   rises by one just when `record` overwrites, or `restore` leaves out, a reading that has been
   sent, and whose last transmission was less than `outage` after its first, by the times that
   `entries()` shows. Any transmission counts, a spare copy too.
10. Restored with the same settings, an outbox goes on exactly as the saved one would have: the same
    messages, byte for byte, and the same refusals, returned readings and counts.
11. A power cut at any byte of a write restores that save or the one before it, never a mixture.
    Which was saved last goes by the order of saves, through any restarts, and never by a clock.
    Restoring uses the sound image that was saved last, however many saves apart the two are.
12. No bytes make restoring crash or hang, or give an outbox that breaks its rules.
13. Saving never allocates, and changes nothing that's later sent. It needs at most 24 bytes for
    each reading of `capacity`, plus 128, and less room than it needs is refused with nothing changed.
14. An image is never accepted as a message, nor a message as an image.
15. Restoring keeps the order of the readings that stay, their history, and their marks as sudden.
16. After `take_out`, each level that the receiver had is either still there or handed back, exact
    and at its own time, and never both. Nothing outside the span changes, and the call never fails.
17. A receiver that gets a reading each minute, and has all but the last month taken out each day,
    doesn't grow with the years, apart from its disputes.
18. Taking out a span of all time costs no more than one that just covers what the receiver holds.
19. A line of the example's archive that's cut at any byte never passes for a reading, and spoils no
    later line.
20. No example stops at a refused reading. It logs the refusal, and still uses that minute's slot.
21. A dispute is never forgotten, since a late repeat could then pass for exact. So a disputed time is
    missing from the series for good, and is never handed back by `take_out`.
22. A disputed time shows the lowest and the highest level heard for it, in whatever order they came
    and however often. That leaves out a level that was taken out before the dispute began. No other
    time shows any.
23. Restoring never passes over an unsound store in silence. When it succeeds, it says whether the
    other store had a sound image, and the example gauge tells its keeper if not.

## Other rules
- `slot_period` has no default. The outbox believes it, and doesn't check it against the calls of
  `fill`.
- The smallest ring has no slack for a slot that's late or tight.
- Repeats are spaced by the `now` that's given to `fill`, and not by counting slots.
- Unsent readings go oldest first, since the ring would overwrite them first.
- If a time is recorded twice while the ring has it, the first stands and the second is refused. So
  the shore keeps a level from a clock that ran ahead.
- Messages carry no station id. The caller keeps one receiver for each gauge.
- A message ends at the first reading that doesn't fit, even if a later choice would be smaller. But
  until it has a repeat, one that's due or owed and doesn't fit is passed over, and stays so.
- If a slot's first spare copy doesn't fit, that reading waits for the sweep's next round.
- A reading counts as sent once `fill` has written it, whether or not the radio then works.
- A new reading is compared with the nearest in time on each side that the ring has, and the change
  is averaged over skipped intervals. `sudden_margin` counts readings in the order that they were
  recorded, both ways from each end of the change, and not intervals.
- If the clock is set back to before a reading's last transmission, that reading is due at once. If
  it's set back to before the first, the reading's plan starts again.
- A span that's backward, or has no multiple of the interval in it, has no samples and no gaps, and
  nothing to take out.
- A receiver remembers nothing of a reading that was taken out. A later message brings its time back,
  and isn't disputed even if it has another level.
- The memory of readings that were taken out stays with their receiver, which uses it for later ones.
- A ring that's too short is refused before the stores are looked at, so that's the reason given
  even if neither is sound.
- A margin that's still to come from before a restore runs its full length, even if a new sudden
  change with a shorter `sudden_margin` comes in the middle of it.
- The count of saves goes round at 2⁶⁴, so the later of two saves is the one that's ahead by less than
  2⁶³. No gauge gets that far ahead.
- An image isn't sound if a count in it has run out: a reading has been sent 2³² − 1 times, or
  `cut_short` has no room to count all of its readings. No gauge gets there in 136 years.
