// What a gauge's owner chooses. A receiver only needs to know the interval.

import ./reading { Seconds }
import ./ring { Capacity }

pub data Settings {
  // The time between readings. Every reading's time is a multiple of it.
  interval: Seconds,

  // How many readings the ring keeps.
  capacity: Capacity,
}
