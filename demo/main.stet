// A day at a tide gauge. It reads the sea each minute, and has a 28-byte slot every five minutes.
// The link loses one message in five, and goes down altogether just as a tsunami arrives.
import math { tau }
import random
import tidegauge { Level, Outbox, Reading, Receiver, Settings, Span, Time }

const midnight: Time = 1_799_280_000
const whole_day = Span { first: at(0, 0), last: at(23, 59) }
const outage = Span { first: at(9, 0), last: at(10, 45) }
const tsunami = Span { first: at(9, 30), last: at(10, 30) }

fn main() {
  var outbox = Outbox(Settings { interval: 60, capacity: 360, sudden_change: 50, slot_period: 300 })
  var receiver = Receiver(interval: 60)
  var slot = [u8(0); 28], rng = random.new(1), sent = 0, arrived = 0

  // The extra hours give the day's last readings time for their repeats.
  for minute in 0..27 * 60 {
    now = at(0, minute)
    overwritten = outbox.record(Reading { time: now, level: sea_level(now) }) catch e {
      Log.line("the reading of {clock_time(now)} was refused: {e}")
      none
    }

    if overwritten is some(lost) {
      Log.line("the reading of {clock_time(lost.time)} was overwritten before it was sent")
    }

    if minute % 5 != 0 { continue }
    size = outbox.fill(edit slot, now)
    if size == 0 { continue }
    sent += 1
    if outage.first <= now <= outage.last or rng.chance(0.2) { continue }

    arrived += 1
    receiver.receive(slot[..size]) catch e { Log.line("a message was refused: {e}") }
  }

  Console.print("{arrived} of {sent} messages arrived.")
  report("The tsunami", receiver, tsunami)
  report("The whole day", receiver, whole_day)
}

fn report(title: Str, receiver: Receiver, span: Span) {
  series = receiver.series(span)
  known = series.count(sample => sample.level is not none)
  Console.print("{title}: {known} of {series.size} readings")
  for gap in receiver.gaps(span) {
    Console.print("  missing from {clock_time(gap.first)} to {clock_time(gap.last)}")
  }
}

// Returns the level in millimeters.
fn sea_level(time: Time) -> Level {
  var level = 2000.0 + 1200.0 * (tau * F64(time - midnight) / 44_714.0).sin()
  if tsunami.first <= time <= tsunami.last {
    level += 900.0 * (tau * F64(time - tsunami.first) / 1200.0).sin()
  }

  Level(level.round().to_int() else panic("a sine is finite"))
}

fn at(hour: Int, minute: Int) -> Time { Time(midnight + 60 * (60 * hour + minute)) }

fn clock_time(time: Time) -> Text {
  "{(time / 3600 % 24).zero_pad(2)}:{(time / 60 % 60).zero_pad(2)}"
}
