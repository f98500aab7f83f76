# Reviews

## 2027-01-07, at 627daaa
**No bug found.** All of this was tried from another project, after `stet add`:
- 2,528 random runs of 400 steps agreed with a model in Python. They mixed recording, filling, torn
  saves, restoring with other settings, receiving and taking out. They had intervals from 1 to
  2³² − 1, extreme times and levels, clocks set back, disputes, backward spans, and messages that
  were damaged, cut, joined, padded or played again.
- README.md's archiving example ran for ten years. It wrote 5,212,800 lines and left 43,200 readings.
  When its file couldn't grow, it lost none.
- Five million readings were saved and restored in 2 s, and taken out in 21 ms. A million readings on
  a page each took about 1 s to send, receive and take out. Both demos ran.

### Known gaps, for the owner to decide
Each follows from README.md or NOTES.md, and each was seen. The settings are those of README.md's
first example, unless others are given.

A wrong level or a loss, with no warning:
1. **Taking out ends the check for disputes.** Receive 100 at 600, take it out, and receive 999 at 600.
   The series then has 999, undisputed. Only the caller's archive can show the conflict.
2. **A level from a clock that ran ahead stands.** Record and send 100 for 4,200 an hour early. The true
   900 is then refused at the gauge, and the shore shows 100, with no gap.
3. **A jump forward in `now` hides a loss.** With 26-byte slots, an outage from 30,000 to 37,199 loses
   nothing. If `now` jumps two hours at 33,600, it loses 15 readings, and `cut_short` stays 0.
4. **`restore` doesn't say that it passed over a damaged image.** Record 600, save, record 660, save,
   and flip a bit in the second image. It succeeds without 660, and `lost` is empty.
5. **An old image that wasn't erased wins.** An old outbox's second save beat a new outbox's first, and
   the new one's unsent reading was gone.

The rest:

6. **A disputed stray can't be got rid of** (NOTES.md's open question). A gauge that twice starts with
   its clock at 0 sends 2,000 and then 2,100 for time 0. The span starts at 0 for good, even after all
   of time is taken out, and neither level is handed back.
7. **The archiving example leaves strays in the future,** so they make a receiver grow. With a day of
   far-future readings added each day, it held 5,299,200 readings after ten years.
8. **A storm can cost an outage's calm readings.** With 32-byte slots and the outage in 3, followed by 380
   minutes of 60 mm swings, 88 readings never arrived. `cut_short` rose to 90.
9. **The smallest ring has no slack.** In a ring of 125, with the slot at 30,000 a second late and an
   outage from then, 5 readings were lost. They were counted.
10. **Far-apart slots can give a sudden change no extra repeat.** With a 340-byte slot every two hours
    and a ring of 240, a step of 400 mm was sent twice, like calm water, and `cut_short` stayed 0.
11. **Some small calls add up.** With 60 days of one-second readings held, `take_out` a minute at a time
    took 16 s, and `gaps` a minute at a time 33 s. After one stray future time, recording a week of
    one-second readings in a ring of a week was stopped at 330 s. Without the stray it took 11 ms. That
    would hurt a bulk load, but not a live gauge.

### A gap in the checks
After a failed write, README.md says to save again, so the two stores are then more than one save
apart. `restore` chose the later one when that was tried by hand, but nothing in the project checks
it. In a copy where a save was only "later" by exactly one, the 96 tests passed, and so did the
claims of `last_saved`.
