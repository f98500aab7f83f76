// The gauge's end of the link, which keeps recent readings and fills each slot from them.

import ./message { Writer, min_slot_size }
import ./reading { Reading, Time }
import ./ring { Entry, Ring }
import ./settings { Settings }

pub type Outbox {
  pub readonly settings: Settings,
  ring: Ring,

  // How many readings have never been sent. They're the ones that were recorded last.
  pub readonly unsent: Size = 0,

  // No reading in the ring is later than this, so one that is later can't be a duplicate.
  latest_time: Time = 0,
} where unsent <= ring.size

// Why a reading was refused.
pub type BadTime = between_intervals | already_recorded

pub BadTime is Shown {
  fn text(self) -> Text {
    match self {
      :between_intervals => "the reading's time isn't a multiple of the interval"
      :already_recorded => "the ring already has a reading for that time"
    }
  }
}

pub data SlotTooSmall { size: Size }

pub SlotTooSmall is Shown {
  fn text(self) -> Text {
    "a slot needs at least {min_slot_size} bytes, and this has {@size}"
  }
}

// This is the only call that allocates.
pub fn Outbox.new(settings: Settings) -> Outbox {
  Outbox { settings, ring: Ring(settings.capacity) }
}

// Keeps a reading. In a full ring, it overwrites the one that was recorded first. If that one was
// never sent, it's returned, since no receiver will ever see it.
//
// Times needn't rise. If they had to, one reading from a clock that jumped ahead would shut out all
// the good ones after it.
pub fn Outbox.record(edit self, reading: Reading) -> Reading? fails BadTime {
  claim never allocates

  if reading.time % @settings.interval != 0 { fail :between_intervals }
  @latest_time = @latest_time_with(reading.time)

  was_all_unsent = @unsent == @ring.size
  overwritten = @ring.push(Entry { reading })
  if overwritten is some(entry) and was_all_unsent { return entry.reading }
  @unsent += 1
  none
}

// Returns the latest of this time and those in the ring, and fails if the ring already has it.
fn Outbox.latest_time_with(self, time: Time) -> Time fails BadTime {
  if time > @latest_time { return time }

  var latest = time
  for position in 0..@ring.size {
    held = @ring.at(position).reading.time
    if held == time { fail :already_recorded }
    latest = max(latest, held)
  }

  latest
}

// Returns a copy of what the ring holds, in the order that it was recorded.
pub fn Outbox.entries(self) -> List<Entry> {
  List.filled_by(@ring.size, position => @ring.at(position))
}

// Writes a message at the start of the slot, and counts its readings as sent at `now`. Returns the
// message's size, which is 0 if there's nothing to send.
pub fn Outbox.fill(edit self, edit slot: [u8], now: Time) -> Size fails SlotTooSmall {
  claim fails == (slot.size < min_slot_size)
  claim if succeeds { result <= slot.size }
  claim never allocates

  // A smaller slot would work until one wild level didn't fit, and held up all that came after it.
  if slot.size < min_slot_size { fail SlotTooSmall { size: slot.size } }

  var writer = Writer(@settings.interval)
  while @unsent > 0 and @send(@ring.size - @unsent, now, edit writer, edit slot) { @unsent -= 1 }
  writer.finish(edit slot)
}

// Adds a reading to the message, or returns false if it doesn't fit.
fn Outbox.send(edit self, position: Size, now: Time, edit writer: Writer, edit slot: [u8]) -> Bool {
  edit entry = @ring.at(position)
  if not writer.add(entry.reading, edit slot) { return false }
  entry.first_sent = now
  entry.last_sent = now
  entry.sends += 1
  true
}
