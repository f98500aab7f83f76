// A gauge that saves its outbox. A storm takes its link down for two hours, and near the end takes
// its power too, in the middle of a save.
import tidegauge { Level, NoSoundImage, Outbox, Reading, Receiver, Settings, Span, Store, Time }

const settings = Settings { interval: 60, capacity: 360, sudden_change: 50, slot_period: 300 }
const store_size = tidegauge.store_size(settings.capacity)

// ## The gauge's program

type Gauge { outbox: Outbox, next_store: Store, buffer: List<u8> = List.filled(store_size, u8(0)) }

// This fails if the ring is too short or the interval has changed. The stores still have readings
// then, so they're left for the keeper to decide about.
fn start_up(edit flash: Flash) -> Gauge {
  first = flash.read(:first)
  second = flash.read(:second)
  restored = Outbox.restore(first, second, settings) catch NoSoundImage(_) {
    // A new outbox counts its saves from the start, so an old image could pass for a later one.
    for store in Store.all { flash.erase(store) }
    Console.print("Started a new outbox.")
    return Gauge { outbox: Outbox(settings), next_store: :first }
  }

  if not restored.is_other_sound {
    Log.line("the {restored.store.other()} store had no sound image, so a save may have been lost")
  }

  for reading in restored.lost { Log.line("the reading for {reading.time} was never sent") }
  Console.print(
    "Restored {restored.outbox.entries().size} readings from the {restored.store} store."
  )
  Gauge { outbox: restored.outbox, next_store: restored.store.other() }
}

fn Gauge.save(edit self, edit flash: Flash) {
  size = @outbox.save(edit @buffer)
  flash.write(@next_store, @buffer[..size])

  // The turn only passes after a whole write. Until then, the other store has the only sound image.
  @next_store = @next_store.other()
}

fn Gauge.each_minute(edit self, now: Time, edit flash: Flash, radio: fn([u8])) {
  // A clock that's set back gives times that the ring already has. The slot is still worth using.
  overwritten = @outbox.record(Reading { time: now, level: sea_level(now) }) catch e {
    Log.line("the reading for {now} was refused: {e}")
    none
  }

  if overwritten is some(lost) { Log.line("the reading for {lost.time} was never sent") }
  @save(edit flash)
  if now % settings.slot_period != 0 { return }

  var slot = [u8(0); 32]
  size = @outbox.fill(edit slot, now)
  if size > 0 { radio(slot[..size]) }

  // If this came first, a power cut could leave readings that count as sent, and never were.
  @save(edit flash)
}

// ## The world around it

const outage = Span { first: 18_000, last: 25_199 }
const power_cut_time: Time = 25_140

fn main() {
  var flash = Flash {}, receiver = Receiver(interval: 60)
  var gauge = start_up(edit flash)
  for now in Time(0)..60_000 by 60 {
    flash.is_losing_power = now == power_cut_time
    gauge.each_minute(now, edit flash, message => {
      if outage.first <= now <= outage.last { return }
      receiver.receive(message) catch e { Log.line("a message was refused: {e}") }
    }) catch PowerCut(_) {
      Console.print("The power failed while the reading for {now} was being saved.")
      gauge = start_up(edit flash)
    }
  }

  for gap in receiver.gaps(Span { first: 0, last: 54_000 }) {
    Console.print("The shore is missing {gap.first} to {gap.last}.")
  }
}

fn sea_level(time: Time) -> Level {
  if time < outage.first { 2000 } else { 2400 }
}

// This stands in for two sectors of flash, or two files.
type Flash {
  stores: List<List<u8>> = List.filled(2, List.filled(store_size, u8(0))),
  is_losing_power: Bool = false,
}

type PowerCut {}

fn Flash.read(self, store: Store) -> [u8] { @stores[Int(store)] }

fn Flash.erase(edit self, store: Store) { @stores[Int(store)].fill(255) }

fn Flash.write(edit self, store: Store, bytes: [u8]) {
  size = if @is_losing_power { bytes.size / 2 } else { bytes.size }
  @stores[Int(store)][..size].copy_from(bytes[..size])
  if @is_losing_power { fail PowerCut {} }
}
