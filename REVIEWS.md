# Reviews

## 2027-01-07, at 627daaa
**No bug found.** All of this was tried from another project, after `stet add`:
- 2,528 random runs of 400 steps agreed with a model in Python. They mixed recording, filling, torn
  saves, restoring with other settings, receiving and taking out. They had intervals from 1 to
  2³² − 1, extreme times and levels, clocks set back, disputes, backward spans, and messages that
  were damaged, cut, joined, padded or played again.
- README.md's archiving example ran for ten years. It wrote 5,212,800 lines and left 43,200 readings.
  When its file couldn't grow, it lost none.
- Five million readings were saved and restored in 2 s, and taken out in 21 ms. A million readings on
  a page each took about 1 s to send, receive and take out. Both demos ran.

### Known gaps, for the owner to decide
Each follows from README.md or NOTES.md, and each was seen. The settings are those of README.md's
first example, unless others are given.

A wrong level or a loss, with no warning:
1. **Taking out ends the check for disputes.** Receive 100 at 600, take it out, and receive 999 at 600.
   The series then has 999, undisputed. Only the caller's archive can show the conflict.
2. **A level from a clock that ran ahead stands.** Record and send 100 for 4,200 an hour early. The true
   900 is then refused at the gauge, and the shore shows 100, with no gap.
3. **A jump forward in `now` hides a loss.** With 26-byte slots, an outage from 30,000 to 37,199 loses
   nothing. If `now` jumps two hours at 33,600, it loses 15 readings, and `cut_short` stays 0.
4. **`restore` doesn't say that it passed over a damaged image.** Record 600, save, record 660, save,
   and flip a bit in the second image. It succeeds without 660, and `lost` is empty.
5. **An old image that wasn't erased wins.** An old outbox's second save beat a new outbox's first, and
   the new one's unsent reading was gone.

The rest:

6. **A disputed stray can't be got rid of** (NOTES.md's open question). A gauge that twice starts with
   its clock at 0 sends 2,000 and then 2,100 for time 0. The span starts at 0 for good, even after all
   of time is taken out, and neither level is handed back.
7. **The archiving example leaves strays in the future,** so they make a receiver grow. With a day of
   far-future readings added each day, it held 5,299,200 readings after ten years.
8. **A storm can cost an outage's calm readings.** With 32-byte slots and the outage in 3, followed by 380
   minutes of 60 mm swings, 88 readings never arrived. `cut_short` rose to 90.
9. **The smallest ring has no slack.** In a ring of 125, with the slot at 30,000 a second late and an
   outage from then, 5 readings were lost. They were counted.
10. **Far-apart slots can give a sudden change no extra repeat.** With a 340-byte slot every two hours
    and a ring of 240, a step of 400 mm was sent twice, like calm water, and `cut_short` stayed 0.
11. **Some small calls add up.** With 60 days of one-second readings held, `take_out` a minute at a time
    took 16 s, and `gaps` a minute at a time 33 s. After one stray future time, recording a week of
    one-second readings in a ring of a week was stopped at 330 s. Without the stray it took 11 ms. That
    would hurt a bulk load, but not a live gauge.

### A gap in the checks
After a failed write, README.md says to save again, so the two stores are then more than one save
apart. `restore` chose the later one when that was tried by hand, but nothing in the project checks
it. In a copy where a save was only "later" by exactly one, the 96 tests passed, and so did the
claims of `last_saved`.

## 2027-01-07, a second review, at 73c5dc1
**No bug found.** This one looked at bytes that pass their CRC, and at what really reaches the shore.
These were tried from another project's release build:
- 200,000 made-up messages with good CRCs, and numbers up to 2⁶⁴. `decode` agreed on each with a reader
  written in Python, and accepted 35,618. `receive` never panicked.
- 50,000 altered images with good CRCs, restored with extreme settings. The 10,767 that were accepted
  went on to record, fill, save and restore.
- 13,117 torn writes, most of kinds that the proof leaves out: a ring that's filling, a store erased
  first, and blocks out of order. Each restored that save or the one before.
- 1,500 planned outages, each with random settings, the smallest ring, roomy slots, and restarts that
  changed `sudden_change` and `sudden_margin`. No reading was lost or cut short.
- Tides, spikes and a tsunami, in slots of 18 to 340 bytes and rings of two hours to a week.
- `stet release` passed on the package, and the benchmark's times were close to README.md's.

### Advice that could mislead
README.md says that if `cut_short` keeps rising with a longer ring, "the slots are too small to send
each reading twice". Frequent sudden changes do that too. Take 32-byte slots, and level water with one
reading 60 mm high every 15 minutes. In 60 days `cut_short` reached about 40,000, with a ring of 360,
1,440 or 10,080, though the slots carried 2.9 copies for each reading. A planned outage lost 56
readings. Larger slots cure it, as README.md advises. But so does a `sudden_change` of 100, which costs
no airtime, and that section doesn't mention it.

### More gaps, for the owner to decide
Each was seen. The numbers and the settings carry on from the first review's. Slots have 32 bytes, and
"the outage" is from 30,000 to 37,199, unless a case says otherwise.

A wrong level or a loss:

12. **A clock set back further than the ring spans wipes out good readings on shore.** With a tide
    running, set the readings' times back seven hours at 36,000. The gauge refuses nothing, and the 420
    levels from 10,800 to 35,940, which had all arrived, become missing. No call shows a disputed level.
13. **The archiving example can keep half a level.** `io.append_lines` warns that a crash can leave part
    of a line. With `600,2010` cut by hand to `600,20`, the next call ended that line and went on, so
    the archive had a well-formed wrong level.
14. **The example gauge ends at a refused reading.** In demo/restart.stet, with the clock two minutes
    behind after the power cut, `record`'s failure ended the program. README.md's first example doesn't
    catch it either, and callers will copy them.
15. **Another gauge's message is believed.** A receiver had 100 at 600, and was given another gauge's
    9,000 at 600 and 9,001 at 660. It lost the 100, and kept the 9,001.
16. **One slot with a `now` of 0 cancels its readings' cover** (a form of 3). With 26-byte slots and
    present-day `now`s, give 0 to the outage's first slot. Its five readings never arrived, and weren't
    counted. `cut_short` did rise by five, but for five others, which had arrived.
17. **A loss that recurs can take both copies.** The repeat comes exactly `outage` later. With 26-byte
    slots, losing just the slot on each hour cost 30 of 1,001 level readings, and `cut_short` stayed 0.

A sudden change that's served late, or like calm water:

18. **The end of a long wave gets no extra repeats in tight slots.** Take the demo's tide and an hour
    of its tsunami from 30,000, in 26-byte slots. Of 65 sudden readings, the first 10 were sent five
    times, and the last 13 only twice. `cut_short` stayed 0.
19. **A sensor that drops out hides a sudden change.** A rise of 400 mm across seven skipped readings
    was sent five times, in 26-byte slots. Across eight it wasn't marked, and was sent twice.
20. **A sudden change waits behind unsent calm water.** After five hours with no slot, a step of 400 mm
    was first sent 95 minutes after it was read, in 26-byte slots.

A false alarm:

21. **A `now` that restarts from 0 makes `cut_short` jump.** One such restart, at 36,900, raised it to
    183, with no outage and no reading lost. That's more than the 120 readings that were still waiting
    for a repeat.

## Since those reviews
Gaps 4, 13 and 14, and the gap in the checks, are closed. For 6 and 12, the owner decided that a
dispute is never forgotten and stays missing, and `dispute_at` now shows its lowest and highest levels.
