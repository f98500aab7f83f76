// Decides when a reading that has been sent should be sent again.
//
// A reading's last planned repeat is due a whole `outage` after its first transmission, so that one
// outage can't take both. Each earlier repeat is due after half the delay of the next. Any
// transmission serves all the repeats that are due by then, so when room is scarce and repeats run
// late, it's the early ones that give way.

import ./reading { Seconds, Time }
import ./ring { Entry }
import ./settings { Settings }

pub type Need =
  | urgent    // It's due, and is part of a sudden change.
  | due       // The time for a planned repeat has come.
  | owed      // The plan is over, but one transmission had to serve several of its repeats.
  | waiting   // It will need a repeat later.
  | finished  // It needs no more, unless the clock is set back.

// Returns the smallest ring that keeps every reading for one slot more than an outage can take.
pub fn min_capacity(settings: Settings) -> Size {
  spec needed = (Int(settings.outage).ceil_div(settings.slot_period) + 1) * settings.slot_period

  claim (result - 1) * settings.interval < needed <= result * settings.interval

  slots_lost = Int(settings.outage).ceil_div(settings.slot_period)
  ((slots_lost + 1) * settings.slot_period).ceil_div(settings.interval)
}

pub spec fn planned_repeats(entry: Entry, settings: Settings) -> Int {
  settings.repeats + if entry.is_sudden { settings.extra_repeats } else { 0 }
}

pub proof fn sudden_change_gets_more_repeats(sudden: Entry, calm: Entry, settings: Settings) {
  require sudden.is_sudden and not calm.is_sudden

  claim planned_repeats(sudden, settings) > planned_repeats(calm, settings)
}

// Whether a reading has had all of its planned repeats, with the last an outage after it was first
// sent.
pub spec fn is_finished(entry: Entry, settings: Settings) -> Bool {
  entry.last_sent - entry.first_sent >= settings.outage
    and entry.sends > planned_repeats(entry, settings)
}

// Whether a reading has been sent, but never twice at least `outage` apart, so that one outage
// could have taken all of its transmissions. The claims go by this, and the code by `is_cut_short`.
pub spec fn counts_as_cut_short(entry: Entry, outage: Seconds) -> Bool {
  entry.sends > 0 and not (entry.sends >= 2 and entry.last_sent - entry.first_sent >= outage)
}

// In an outbox, one transmission spans no time, so this needn't ask for two.
pub fn is_cut_short(entry: Entry, settings: Settings) -> Bool {
  entry.sends > 0 and Int(entry.last_sent) - entry.first_sent < settings.outage
}

pub fn need(entry: Entry, now: Time, settings: Settings) -> Need {
  spec is_due = result is :urgent | :due

  // A repeat is due from its planned time until the reading is next sent.
  claim if entry.first_sent <= entry.last_sent <= now {
    is_due == any halvings in 0..planned_repeats(entry, settings) {
      entry.last_sent < entry.first_sent + (settings.outage >> halvings) <= now
    }
  }

  claim if now < entry.last_sent { is_due }
  claim if is_due { (result == :urgent) == entry.is_sudden }
  claim (result == :finished) == (entry.last_sent <= now and is_finished(entry, settings))

  // No reading waits for ever, or for longer than an outage, whatever the clock does.
  claim if result == :waiting and entry.first_sent <= entry.last_sent {
    entry.last_sent <= now < entry.last_sent + settings.outage
  }

  // The repeat that outlasts an outage is never put off.
  claim if entry.last_sent < entry.first_sent + settings.outage <= now { is_due }

  // A reading is never asked for twice in one slot.
  claim if now == entry.last_sent { result is :waiting | :finished }

  // We never give up on a reading that one outage could have kept from arriving.
  claim if result == :finished { Int(entry.last_sent) - entry.first_sent >= settings.outage }

  // Nor on one that's part of a sudden change, until it has had its extra repeats.
  claim if result == :finished and entry.is_sudden {
    entry.sends >= 1 + settings.repeats + settings.extra_repeats
  }

  when_due: Need = if entry.is_sudden { :urgent } else { :due }

  // The clock was set back. Waiting for it to catch up could take years.
  if now < entry.last_sent { return when_due }

  repeats = settings.repeats + if entry.is_sudden { settings.extra_repeats } else { 0 }
  served = Int(entry.last_sent) - entry.first_sent
  if served < settings.outage {
    due_at = entry.first_sent + next_delay(served, settings.outage, repeats)
    return if now >= due_at { when_due } else { :waiting }
  }

  if entry.sends > repeats { return :finished }
  shortest_delay = settings.outage >> (repeats - 1)
  if now > entry.last_sent and now - entry.last_sent >= shortest_delay { :owed } else { :waiting }
}

// Returns the shortest planned delay that's longer than the one already served.
fn next_delay(served: Int, outage: Int, repeats: Int) -> Int {
  require served < outage

  claim result > served
  claim if served >= 0 and 1 <= repeats <= 32 {
    (any halvings in 0..repeats { result == outage >> halvings })
      and every halvings in 0..repeats { not (served < outage >> halvings < result) }
  }

  var delay = outage
  for _ in 1..repeats {
    if delay >> 1 <= served { break }
    delay >>= 1
  }

  delay
}
