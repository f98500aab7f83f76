// Rules that take many calls, and both ends of the link. Each is a claim on a function that makes
// the real calls, in any way that the rule allows. The package's users can't import this.

import ./message
import ./outbox { Outbox, RingTooShort }
import ./reading { Reading, Time }
import ./receiver { Receiver }
import ./schedule
import ./settings { Settings }

// ## The series is exact

// Only a `deliver` gets a message to the shore, so any may be lost, late or doubled. A `pad` adds a
// zero to one. Both pick a message by its number, counting from 0.
pub type Step = record(Reading) | fill(Time, u16) | pad(Size) | deliver(Size)

// Runs both ends from the start, with any readings, any clock and any sizes of slot. Returns the
// receiver, or none if the settings are refused.
pub fn run(settings: Settings, steps: [Step]) -> Receiver? {
  // No message is refused.
  claim succeeds and (result is none) == (settings.capacity < schedule.min_capacity(settings))

  // Every level in the series was recorded, and for just that time.
  claim if succeeds and result is some(receiver) {
    every time: Time {
      if receiver.level_at(time) is some(level) { steps.has(:record(Reading { time, level })) }
    }
  }

  var outbox = Outbox(settings) catch RingTooShort(_) { return none }
  var receiver = Receiver(settings.interval), sent = List<List<u8>>()
  for step in steps {
    invariant outbox.settings == settings and receiver.interval == settings.interval
    invariant every position in 0..outbox.ring.size {
      steps.has(:record(outbox.ring.at(position).reading))
    }

    invariant every bytes in sent {
      message.decode(bytes) succeeds
        and message.is_message(bytes, settings.interval, message.decode(bytes).readings)
        and message.decode(bytes).interval == settings.interval
        and every reading in message.decode(bytes).readings { steps.has(:record(reading)) }
    }

    invariant every time: Time {
      if receiver.level_at(time) is some(level) { steps.has(:record(Reading { time, level })) }
    }

    match step {
      :record(reading) => _ = outbox.record(reading) catch _ { continue }
      :fill(now, slot_size) => {
        var slot = List.filled(slot_size, u8(0))
        size = outbox.fill(edit slot, now) catch _ { continue }
        if size > 0 { sent.push(slot[..size]) }
      }
      :pad(number) => if number < sent.size { sent[number].push(0) }
      :deliver(number) => if sent.get(number) is some(bytes) { receiver.receive(bytes) }
    }
  }

  receiver
}
