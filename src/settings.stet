// What a gauge's owner chooses. A receiver only needs to know the interval.

import ./reading { Seconds }
import ./ring { Capacity }

// Each planned repeat halves a delay, and a delay has only 32 bits.
pub type Repeats = Int where 1 <= it <= 16
pub type ExtraRepeats = Int where 1 <= it <= 16

pub type Margin = Size where it > 0
pub type LevelChange = u32 where it > 0

pub data Settings {
  // The time between readings. Every reading's time is a multiple of it.
  interval: Seconds,

  // How many readings the ring keeps.
  capacity: Capacity,

  // The smallest rise or fall in one interval that counts as sudden. It should be more than the
  // site's fastest tide and its noise can make.
  sudden_change: LevelChange,

  // The time from one slot to the next. It's only used to refuse a ring that's too short. It has no
  // default, since a guess that's too low would let such a ring through.
  slot_period: Seconds,

  // The longest outage to outlast.
  outage: Seconds = 2 * 60 * 60,

  // How many repeats to plan for every reading.
  repeats: Repeats = 1,

  // How many more to plan for a reading that's part of a sudden change.
  extra_repeats: ExtraRepeats = 3,

  // How many readings on each side of a sudden change are part of it. A wave is flat at its crest,
  // so a margin of 1 can leave out the reading that matters most.
  sudden_margin: Margin = 3,
}
