# Notes

## Open questions
- When more readings are unsent than a slot holds, which go first? The oldest do, since the ring
  would overwrite them first. A warning service might prefer the newest.
- Does the link say which gauge a message came from? We assume so, and spend no bytes on a station
  id. The caller keeps one receiver for each gauge.

## Rules that must always hold
1. A message never exceeds its slot.
2. A message can be read without any other message.
3. Nothing is repeated while a reading is still waiting for its first transmission.
4. The series holds only exact readings at their correct times. Everything else is marked missing,
   and shows as a gap.
5. If the slots have room for the planned repeats, an outage no longer than the one planned for
   loses no reading.
6. A sudden change gets more planned repeats than calm water, and gets them first.
7. The outbox never grows, and never loses an unsent reading without saying so.
