// Rules that take many calls, and both ends of the link. Each is a claim on a function that makes
// the real calls, in any way that the rule allows. The package's users can't import this.

import ./image
import ./marks
import ./message
import ./outbox { Outbox, RingTooShort, Store, owed_turn, saves_since }
import ./reading { Level, Reading, Seconds, Time }
import ./receiver { Receiver, Span }
import ./ring { Entry, Ring }
import ./schedule
import ./settings { Settings }

// ## The series is exact

// Only a `deliver` gets a message to the shore, so any may be lost, late or doubled. A `pad` adds a
// zero to one. Both pick a message by its number, counting from 0.
pub type Step = record(Reading) | fill(Time, u16) | pad(Size) | deliver(Size) | take_out(Span)

// Runs both ends from the start, with any readings, any clock and any sizes of slot. Returns the
// receiver, or none if the settings are refused.
pub fn run(settings: Settings, steps: [Step]) -> Receiver? {
  // No message is refused.
  claim succeeds and (result is none) == (settings.capacity < schedule.min_capacity(settings))

  // Every level in the series was recorded, and for just that time.
  claim if succeeds and result is some(receiver) {
    every time: Time {
      if receiver.level_at(time) is some(level) { steps.has(:record(Reading { time, level })) }
    }
  }

  var outbox = Outbox(settings) catch RingTooShort(_) { return none }
  var receiver = Receiver(settings.interval), sent = List<List<u8>>()
  for step in steps {
    invariant outbox.settings == settings and receiver.interval == settings.interval
    invariant every position in 0..outbox.ring.size {
      steps.has(:record(outbox.ring.at(position).reading))
    }

    invariant every bytes in sent {
      message.decode(bytes) succeeds
        and message.is_message(bytes, settings.interval, message.decode(bytes).readings)
        and message.decode(bytes).interval == settings.interval
        and every reading in message.decode(bytes).readings { steps.has(:record(reading)) }
    }

    invariant every time: Time {
      every level: Level {
        if receiver.shows(time, level) { steps.has(:record(Reading { time, level })) }
      }
    }

    match step {
      :record(reading) => _ = outbox.record(reading) catch _ { continue }
      :fill(now, slot_size) => {
        var slot = List.filled(slot_size, u8(0))
        size = outbox.fill(edit slot, now) catch _ { continue }
        if size > 0 { sent.push(slot[..size]) }
      }
      :pad(number) => if number < sent.size { sent[number].push(0) }
      :deliver(number) => if sent.get(number) is some(bytes) { receiver.receive(bytes) }
      :take_out(span) => _ = receiver.take_out(span)
    }
  }

  receiver
}

// ## A dispute shows what was heard

// Gives a new receiver any bytes at all, in any order and with any repeats.
pub fn hear(interval: Seconds, messages: [List<u8>]) -> Receiver {
  // A dispute's ends were both heard for its time, and no level that was heard is outside them.
  claim every time: Time {
    if result.dispute_at(time) is some(dispute) {
      was_heard(Reading { time, level: dispute.lowest }, interval, messages)
        and was_heard(Reading { time, level: dispute.highest }, interval, messages)
        and every level: Level {
          if was_heard(Reading { time, level }, interval, messages) {
            dispute.lowest <= level <= dispute.highest
          }
        }
    }
  }

  // If two levels were heard for a time, neither passes for exact.
  claim every a: Reading {
    every b: Reading {
      if a.time == b.time
          and a.level != b.level
          and was_heard(a, interval, messages)
          and was_heard(b, interval, messages) {
        result.level_at(a.time) is none and result.dispute_at(a.time) is not none
      }
    }
  }

  var receiver = Receiver(interval)
  for done, bytes in messages {
    invariant receiver.interval == interval
    invariant every time: Time {
      every level: Level {
        is_heard = was_heard(Reading { time, level }, interval, messages[..done])
        (if receiver.shows(time, level) { is_heard })
          and if is_heard { receiver.takes_in(time, level) }
      }
    }

    receiver.receive(bytes) catch _ {}
  }

  receiver
}

spec fn was_heard(reading: Reading, interval: Seconds, messages: [List<u8>]) -> Bool {
  any bytes in messages {
    message.decode(bytes) succeeds
      and message.decode(bytes).interval == interval
      and message.decode(bytes).readings.has(reading)
  }
}

// ## An outage loses nothing

// Follows the first of some readings until the ring is about to lose it. They're recorded an
// interval apart from `start`, there's a slot at each of `slots`, and the link is down for a whole
// `outage` from `down_from`. The outbox may begin in any state.
//
// A slot goes after a reading in the same second. For the other order, start a second later.
pub fn outlasts_outage(
  take outbox: Outbox,
  readings: [Reading],
  start: Time,
  slots: Set<Int>,
  edit slot: [u8],
  down_from: Int,
) -> ProofOnly<Bool> {
  require readings.size == outbox.settings.capacity and slot.size >= message.min_slot_size
  require start + outbox.settings.capacity * outbox.settings.interval <= u32.max_value()
  proved require has_two_chances(slots, start, outbox.settings)

  // If `record` accepts the reading, it's in a message that gets through, or it was crowded out.
  claim succeeds and result

  settings = outbox.settings
  followed = readings[0]
  _ = outbox.record(followed) catch _ { return proof_only(true) }

  var recorded = 1
  spec var is_crowded = false
  spec var position = outbox.ring.size - 1
  for now in Int(start)..start + settings.capacity * settings.interval {
    invariant outbox.settings == settings and slot.size == old slot.size
    invariant 1 <= recorded <= readings.size and now <= start + recorded * settings.interval
    invariant 0 <= position < outbox.ring.size and outbox.ring.size - position <= recorded
    invariant outbox.ring.at(position).reading == followed
    invariant is_crowded
      or is_held_up(outbox.ring.at(position), slots, start, now, down_from, settings)

    if now == start + recorded * settings.interval {
      prove recorded < readings.size
      was_full = outbox.ring.size == settings.capacity
      is_kept = try_record(edit outbox, readings[recorded])
      spec position -= Int(was_full and is_kept)
      recorded += 1
    }

    if not slots.has(now) { continue }
    spec before = outbox
    size = outbox.fill(edit slot, Time(now))
    spec is_crowded = is_crowded or was_crowded_out(position, outbox, before, Time(now), slot, size)
    is_down = down_from <= now and now - settings.outage < down_from
    if not is_down and size > 0 and message.decode(slot[..size]).readings.has(followed) {
      return proof_only(true)
    }
  }

  proof_only(is_crowded)
}

// Returns whether the reading was accepted.
inline fn try_record(edit outbox: Outbox, reading: Reading) -> Bool {
  _ = outbox.record(reading) catch _ { return false }
  true
}

// Whether a reading that was unsent or due was left out of a slot, either because it was too big or
// because other such readings filled the slot by themselves.
spec fn was_crowded_out(
  position: Int,
  outbox: Outbox,
  before: Outbox,
  now: Time,
  slot: [u8],
  size: Int,
) -> Bool {
  ring = before.ring
  has_only_needed = every other in 0..ring.size {
    if outbox.was_sent(other, ring) { outbox.turn(ring.at(other), now) < owed_turn }
  }

  0 <= position < ring.size
    and not outbox.was_sent(position, ring)
    and outbox.turn(ring.at(position), now) < owed_turn
    and message.is_full(slot, size)
    and (has_only_needed or outbox.is_too_big(ring.at(position), before.unsent_readings(), slot))
}

// What's true of a reading that hasn't got through by `now`. Either it has had no slot, or the
// outage took its first one, and no slot has come a whole outage after that.
spec fn is_held_up(
  entry: Entry,
  slots: Set<Int>,
  start: Int,
  now: Int,
  down_from: Int,
  settings: Settings,
) -> Bool {
  if entry.sends == 0 {
    return every time in start..now { not slots.has(time) }
  }

  down_from <= entry.first_sent <= entry.last_sent < now
    and entry.last_sent < entry.first_sent + settings.outage
    and every time in start..now {
      if slots.has(time) {
        entry.first_sent <= time < entry.first_sent + settings.outage
      }
    }
}

// Whether a reading that's recorded at `start` is in the ring for two slots an outage apart.
spec fn has_two_chances(slots: Set<Int>, start: Int, settings: Settings) -> Bool {
  any early in slots {
    any late in slots {
      start <= early
        and early + settings.outage <= late < start + settings.capacity * settings.interval
    }
  }
}

// Any ring that's accepted gives two chances, if there's a slot each `slot_period`.
pub proof fn steady_slots_suffice(
  slots: Set<Int>,
  start: Time,
  settings: Settings,
  first_slot: Int,
) {
  require settings.capacity >= schedule.min_capacity(settings)
  require start <= first_slot < start + settings.slot_period
  require every time in first_slot..start + settings.capacity * settings.interval {
    if (time - first_slot) % settings.slot_period == 0 { slots.has(time) }
  }

  claim has_two_chances(slots, start, settings)

  wait = Int(settings.outage).ceil_div(settings.slot_period) * settings.slot_period

  // The first slot comes within a period, so the ring has to span that and the wait.
  prove wait + settings.slot_period <= settings.capacity * settings.interval
  prove slots.has(first_slot) and slots.has(first_slot + wait)
}

// If slots are uneven, it's enough to span the outage and twice the longest wait for one.
pub proof fn uneven_slots_suffice(
  slots: Set<Int>,
  start: Time,
  settings: Settings,
  longest_wait: Seconds,
) {
  require settings.capacity * settings.interval >= settings.outage + 2 * longest_wait
  require every from in Int(start)..start + settings.capacity * settings.interval {
    any time in slots { from <= time < from + longest_wait }
  }

  claim has_two_chances(slots, start, settings)

  // The first chance comes within one wait, and the second within another after the outage.
  prove any time in slots { start <= time < start + longest_wait }
}

// ## No cover is lost in silence

// Follows a reading until it leaves the ring, with any other readings, any clock and any sizes of
// slot. The outbox may begin in any state. Returns none if the reading is refused, or never leaves.
pub fn leaves_accounted_for(take outbox: Outbox, followed: Reading, steps: [Step]) -> Bool? {
  // It was in two messages an outage apart, or the call that overwrote it returned or counted it.
  claim succeeds and result != false

  outage = outbox.settings.outage
  _ = outbox.record(followed) catch _ { return none }

  var sent_at = List<Time>()
  spec var position = outbox.ring.size - 1
  for step in steps {
    invariant 0 <= position < outbox.ring.size and outbox.ring.at(position).reading == followed
    invariant outbox.ring.at(position).sends == 0
      or (sent_at.has(outbox.ring.at(position).first_sent)
        and sent_at.has(outbox.ring.at(position).last_sent))

    match step {
      :record(reading) => {
        count_before = outbox.cut_short
        spec was_full = outbox.ring.size == outbox.settings.capacity
        returned = outbox.record(reading) catch _ { continue }
        spec position -= Int(was_full)
        if outbox.entries().any(entry => entry.reading == followed) { continue }

        is_covered = sent_at.any(early => sent_at.any(late => Int(late) - early >= outage))
        return is_covered or returned == followed or outbox.cut_short > count_before
      }
      :fill(now, slot_size) => {
        var slot = List.filled(slot_size, u8(0))
        size = outbox.fill(edit slot, now) catch _ { continue }
        if size > 0 and message.decode(slot[..size]).readings.has(followed) { sent_at.push(now) }
      }
      :pad(_) | :deliver(_) | :take_out(_) => {}
    }
  }

  none
}

// ## A restart loses nothing

// Saves an outbox to one store, and restores it with the same settings. The outbox may be in any
// state, and the store may have held anything.
pub fn restarts_unchanged(
  take outbox: Outbox,
  turn: Store,
  edit store: [u8],
  other: [u8],
) -> ProofOnly<Bool> {
  require store.size >= image.size_for(outbox.settings.capacity)
  require outbox.settings.capacity >= schedule.min_capacity(outbox.settings)
  proved require image.has_counts_left(outbox.state(), outbox.ring.list())

  // If the other store is sound, it has an earlier save of this outbox. Any number of writes may
  // have failed since, short of half the count's range.
  proved require if image.load(other) is some(before) {
    saves_since(before.number, outbox.save_number) + 1 < 1 << 63
  }

  // The new image is chosen, and has all that the outbox had.
  claim succeeds and result

  _ = outbox.save(edit store)
  proof image.reads_back(store, outbox.save_number, outbox.state(), outbox.ring.list())
  restored = match turn {
    :first => Outbox.restore(store, other, outbox.settings)
    :second => Outbox.restore(other, store, outbox.settings)
  }

  prove restored.store == turn
  proof same_unsent(restored.outbox, outbox)
  proof_only(
    restored.store == turn
      and restored.lost.is_empty()
      and restored.outbox.settings == outbox.settings
      and restored.outbox.ring.list() == outbox.ring.list()
      and restored.outbox.unsent == outbox.unsent
      and restored.outbox.cut_short == outbox.cut_short
      and restored.outbox.state() == outbox.state()
      and restored.outbox.save_number == outbox.save_number,
  )
}

proof fn same_unsent(a: Outbox, b: Outbox) {
  require a.ring.list() == b.ring.list()

  claim a.unsent == b.unsent
}

// Saves an outbox in any state, and restores it with any settings that `restore` allows.
pub fn restarts_accounted_for(
  take outbox: Outbox,
  edit store: [u8],
  settings: Settings,
) -> ProofOnly<Bool> {
  require store.size >= image.size_for(outbox.settings.capacity)
  require settings.capacity >= schedule.min_capacity(settings)
  require settings.interval == outbox.settings.interval
  proved require image.has_counts_left(outbox.state(), outbox.ring.list())

  // The newest readings are kept. Of the others, the unsent ones are handed back, and the count
  // rises by one for each that's left, unless it was sent twice an outage apart.
  claim succeeds and result

  _ = outbox.save(edit store)
  proof image.reads_back(store, outbox.save_number, outbox.state(), outbox.ring.list())
  restored = Outbox.restore(store, [], settings)
  spec saved = outbox.ring.list()
  spec left = saved[..max(saved.size - settings.capacity, 0)]

  // The search is unreliable unless it takes the parts of the rule one at a time.
  prove marks.are_kept(saved[left.size..], restored.outbox.ring.list())
  prove restored.lost == left.filter(entry => entry.sends == 0).map(entry => entry.reading)
  prove every entry in left { entry.sends > 0 or restored.lost.has(entry.reading) }
  prove restored.outbox.cut_short - outbox.cut_short
    == left.count(entry => schedule.counts_as_cut_short(entry, settings.outage))
  proof_only(
    marks.are_kept(saved[left.size..], restored.outbox.ring.list())
      and (every entry in left { entry.sends > 0 or restored.lost.has(entry.reading) })
      and restored.outbox.cut_short - outbox.cut_short
        == left.count(entry => schedule.counts_as_cut_short(entry, settings.outage)),
  )
}
