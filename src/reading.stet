// What a gauge measures, and the units of time that the whole package uses.

// Whole seconds since the start of 1970 (UTC), which last until 2106.
pub type Time = u32

// A length of time.
pub type Seconds = u32 where it > 0

// The height of the sea, in a unit that both ends agree on, such as millimeters.
pub type Level = i32

pub data Reading { time: Time, level: Level }
