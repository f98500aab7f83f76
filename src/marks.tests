import random
import ./outbox { Outbox }

test "readings keep their marks, and gain those that a new outbox gives them" (seed: u64) {
  var rng = random.new(seed)
  settings = Settings {
    interval: 60,
    capacity: 125,
    sudden_change: u32(rng.between(1, 100)),
    slot_period: 300,
    sudden_margin: [1, 2, 3, 5, 1 << 56][rng.below(5)],
  }

  var outbox = Outbox(settings), saved = List<Entry>()
  for _ in 0..rng.below(40) {
    reading = Reading { time: Time(60 * rng.below(50)), level: i32(rng.below(100)) }
    _ = outbox.record(reading) catch :already_recorded { continue }
    saved.push(Entry { reading, is_sudden: rng.chance(0.1) })
  }

  var entries = copy saved
  expect add_for_all(edit entries, settings) == outbox.state().margin_left
  for position, fresh in outbox.entries() {
    is_sudden = fresh.is_sudden or saved[position].is_sudden
    expect entries[position] == Entry { ..fresh, is_sudden }
  }
}
