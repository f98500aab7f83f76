// A gauge and its link, for the tests in this folder. Every time here is in seconds.
import tidegauge { Capacity, Level, Outbox, Reading, Receiver, Seconds, Settings, Time }

// The settings of README.md's first example.
pub const usual = Settings { interval: 60, capacity: 360, sudden_change: 50, slot_period: 300 }

// Settings that allow a ring of as few as three readings.
pub fn small_ring(capacity: Capacity) -> Settings {
  Settings { ..usual, capacity, outage: 120, slot_period: 60 }
}

// Records a reading, which mustn't overwrite an unsent one.
pub fn keep(edit outbox: Outbox, time: Time, level: Level = 100) {
  expect outbox.record(Reading { time, level }) is none
}

// Fills a slot that has other bytes in it, and returns its message, which may be empty.
pub fn transmit(edit outbox: Outbox, now: Time, slot_size: Size = 32) -> List<u8> {
  var slot = List.filled(slot_size, u8(0xee))
  size = outbox.fill(edit slot, now)
  copy slot[..size]
}

pub type Step = record(Reading) | fill(Time)

// When a gauge takes its readings and has its slots, from 0 to just before `until`.
pub data Timetable {
  until: Int,
  interval: Seconds = usual.interval,
  slot_period: Seconds = usual.slot_period,
  first_slot: Int = 0,

  // Which goes first when a slot and a reading fall in the same second.
  is_slot_first: Bool = false,

  // The slot that's planned for this time comes a second late.
  late_slot: Int? = none,
}

pub fn Timetable.steps(self, level_at: fn(Time) -> Level) -> List<Step> {
  var steps = List<Step>(), next_reading = 0, next_slot = @first_slot
  while min(next_reading, next_slot) < @until {
    now = next_slot + Int(@late_slot == next_slot)
    if next_reading < now or (next_reading == now and not @is_slot_first) {
      time = Time(next_reading)
      steps.push(:record(Reading { time, level: level_at(time) }))
      next_reading += @interval
    } else {
      steps.push(:fill(Time(now)))
      next_slot += @slot_period
    }
  }

  steps
}

pub data Transmission { time: Time, bytes: List<u8> }

// Returns what went in each slot.
pub fn run(edit outbox: Outbox, steps: [Step], slot_size: Size) -> List<Transmission> {
  var sent = List<Transmission>()
  for step in steps {
    match step {
      :record(reading) => keep(edit outbox, reading.time, reading.level)
      :fill(now) =>
        sent.push(Transmission { time: now, bytes: transmit(edit outbox, now, slot_size) })
    }
  }

  sent
}

// Returns a receiver that got every message but those whose times `is_lost` picks.
pub fn deliver(
  sent: [Transmission],
  is_lost: fn(Time) -> Bool,
  interval: Seconds = usual.interval,
) -> Receiver {
  var receiver = Receiver(interval)
  for each in sent {
    if not is_lost(each.time) { receiver.receive(each.bytes) }
  }

  receiver
}
