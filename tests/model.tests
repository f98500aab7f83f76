// Compares the outbox with a slow, plain version, which has a list in place of the ring, caches
// nothing, and works out sizes from the format's description.
import random
import tidegauge { Outbox, Reading, Settings, Time }

data Kept { reading: Reading, number: Int, sent_at: List<Int> = [] }

// A reading at either end of a sudden change, with the margin that was set when it was found.
data End { number: Int, margin: Int }

// `sweep_from` is the time of the reading that the sweep stopped at.
type Model {
  settings: Settings,
  kept: List<Kept> = [],
  sweep_from: Time? = none,
  changes: List<End> = [],
  cut_short: Int = 0,
}

fn Model.record(edit self, reading: Reading) -> Reading? {
  number = @kept.last().map(kept => kept.number + 1) else 0
  by_time = @kept.sorted_by(kept => kept.reading.time)
  place = by_time.count(kept => kept.reading.time < reading.time)
  for neighbor in by_time[..place].last_items(1) + by_time[place..].first_items(1) {
    intervals = (Int(reading.time) - neighbor.reading.time).abs() / @settings.interval
    change = (Int(reading.level) - neighbor.reading.level).abs()
    if change / intervals < @settings.sudden_change { continue }
    margin = @settings.sudden_margin
    @changes.extend([End { number: neighbor.number, margin }, End { number, margin }])
  }

  @kept.push(Kept { reading, number })
  if @kept.size > @settings.capacity { @drop_oldest() } else { none }
}

fn Model.drop_oldest(edit self) -> Reading? {
  oldest = @kept.remove(0)
  if @sweep_from == oldest.reading.time { @sweep_from = none }
  first = oldest.sent_at.min() else return oldest.reading
  last = oldest.sent_at[oldest.sent_at.size - 1]
  if last < first + @settings.outage { @cut_short += 1 }
  none
}

// The model has no image. A restart only changes its settings, and returns the readings that it
// lost.
fn Model.restart(edit self, settings: Settings) -> List<Reading> {
  is_marked_again = settings.sudden_change != @settings.sudden_change
    or settings.sudden_margin != @settings.sudden_margin
  @settings = settings
  var lost = List<Reading>()
  while @kept.size > settings.capacity {
    if @drop_oldest() is some(reading) { lost.push(reading) }
  }

  if is_marked_again {
    var fresh = Model { settings }
    for kept in @kept { _ = fresh.record(kept.reading) }
    for end in fresh.changes {
      @changes.push(End { ..end, number: @kept[0].number + end.number })
    }
  }

  lost
}

fn Model.is_sudden(self, kept: Kept) -> Bool {
  @changes.any(end => (kept.number - end.number).abs() < end.margin)
}

type Turn = unsent | sudden | planned | owed | spare

fn Model.turn(self, kept: Kept, now: Int) -> Turn {
  first = kept.sent_at.min() else return :unsent
  last = kept.sent_at[kept.sent_at.size - 1]
  repeats = @settings.repeats + if @is_sudden(kept) { @settings.extra_repeats } else { 0 }
  delays = List.filled_by(repeats, halvings => Int(@settings.outage) / 2.pow(halvings))
  if now < last or delays.any(delay => last < first + delay <= now) {
    return if @is_sudden(kept) { :sudden } else { :planned }
  }

  has_waited = delays.any(delay => now - last >= delay)
  is_plan_over = delays.all(delay => first + delay <= last)
  if is_plan_over and kept.sent_at.size < 1 + repeats and has_waited { :owed } else { :spare }
}

fn Model.fill(edit self, slot_size: Int, now: Int) -> List<Reading> {
  queue = List
    .filled_by(@kept.size, at => (@turn(@kept[at], now), at))
    .filter(((turn, at)) => turn != :spare and @kept[at].sent_at.last() != now)
    .sorted_by(((turn, _)) => Int(turn))

  var sent = List<Reading>(), has_repeat = false
  for (turn, at) in queue {
    if @send(at, edit sent, slot_size, now) {
      has_repeat = turn != :unsent
    } else if turn == :unsent or has_repeat {
      return sent
    }
  }

  start = @kept.find_where(kept => kept.reading.time == @sweep_from) else 0
  needed = sent.size
  for step in 0..@kept.size {
    at = (start + step) % @kept.size
    if @kept[at].sent_at.last() == now or @send(at, edit sent, slot_size, now) { continue }
    next = if sent.size > needed { at } else { (at + 1) % @kept.size }
    @sweep_from = @kept[next].reading.time
    break
  }

  sent
}

fn Model.send(edit self, at: Int, edit sent: List<Reading>, slot_size: Int, now: Int) -> Bool {
  reading = @kept[at].reading
  if message_size(@settings.interval, sent + [reading]) > slot_size { return false }
  sent.push(reading)
  @kept[at].sent_at.push(now)
  true
}

fn message_size(interval: Int, readings: [Reading]) -> Int {
  var size = 8 + varint_size(interval) + varint_size(zigzag(readings[0].level) + 1)
  for i in 1..readings.size {
    steps = (Int(readings[i].time) - readings[i - 1].time) / interval
    if steps != 1 { size += 1 + varint_size(zigzag(steps)) }
    size += varint_size(zigzag(Int(readings[i].level) - readings[i - 1].level) + 1)
  }

  size
}

fn zigzag(n: Int) -> Int {
  if n >= 0 { 2 * n } else { -2 * n - 1 }
}

fn varint_size(n: Int) -> Int { n.to_radix(2).size.ceil_div(7) }

fn any_settings(edit rng: random.Rng, interval: Int) -> Settings {
  capacity = rng.between(1, 40)
  Settings {
    interval: u32(interval),
    capacity,
    sudden_change: [u32(50), 50, 30, 70][rng.below(4)],
    outage: u32(rng.between(1, capacity * interval - 1)),
    slot_period: 1,  // This allows the most rings. The slots below come at random.
    repeats: [1, 1, 2, 3, 16][rng.below(5)],
    extra_repeats: [1, 2, 3, 16][rng.below(4)],
    sudden_margin: rng.between(1, 4),
  }
}

test "the outbox sends what the plain version does, even with a bad clock and sensor" (seed: u64) {
  compare(seed, restart_chance: 0.0)
}

test "it does so through restarts, with the same settings or others" (seed: u64) {
  compare(seed, restart_chance: 0.05)
}

fn compare(seed: u64, restart_chance: F64) {
  var rng = random.new(seed)
  interval = [2, 60, 360][rng.below(3)]
  settings = any_settings(edit rng, interval)
  var outbox = Outbox(settings), model = Model { settings }, tick = 100_000, level = 0
  slot_chance = 0.05 + 0.6 * rng.float()
  largest_slot = rng.between(18, 60)
  for _ in 0..400 {
    if rng.chance(0.03) { tick += rng.between(-20, 20) }
    clock = (if rng.chance(0.01) { 10_000_000 } else { tick }) * interval
    if rng.chance(restart_chance) {
      next = if rng.chance(0.5) { outbox.settings } else { any_settings(edit rng, interval) }
      var store = List.filled(tidegauge.store_size(outbox.settings.capacity), u8(0))
      _ = outbox.save(edit store)
      restored = Outbox.restore(store, [], next)
      expect restored.lost == model.restart(next)
      outbox = restored.outbox
    } else if rng.chance(slot_chance) {
      now = clock + rng.below(2)
      var slot = List.filled(rng.between(18, largest_slot), u8(0))
      size = outbox.fill(edit slot, Time(now))
      sent = if size == 0 { List<Reading>() } else { tidegauge.decode(slot[..size]).readings }
      expect sent == model.fill(slot.size, now)
    } else {
      tick += 1
      level += rng.between(-52, 52)
      measured = if rng.chance(0.02) { i32.wrap(rng.next()) } else { i32(level) }
      reading = Reading { time: Time(clock), level: measured }
      if model.kept.any(kept => kept.reading.time == clock) {
        expect outbox.record(reading) fails :already_recorded
      } else {
        expect outbox.record(reading) == model.record(reading)
      }
    }

    expect outbox.unsent == model.kept.count(kept => kept.sent_at.is_empty())
    expect outbox.cut_short == model.cut_short
    expect outbox.entries().map(entry => (entry.reading, entry.is_sudden, Int(entry.sends)))
      == model.kept.map(kept => (kept.reading, model.is_sudden(kept), Int(kept.sent_at.size)))
  }
}
