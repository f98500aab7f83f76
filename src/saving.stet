// Carries an outbox through a power cut, and a change of settings.
part of outbox

// ## Saving

pub data StoreTooSmall { needed: Int }

pub StoreTooSmall is Shown {
  fn text(self) -> Text { "saving this outbox needs {@needed} bytes" }
}

// Returns how many bytes `save` needs for a ring of this capacity, however full it is.
pub fn store_size(capacity: Capacity) -> Int {
  claim result <= 24 * capacity + 128

  image.size_for(capacity)
}

// Writes an image of the outbox at the start of these bytes, and returns its size. All that changes
// in the outbox is its count of saves, which tells `restore` which image is the last.
pub fn Outbox.save(edit self, edit store: [u8]) -> Size fails StoreTooSmall {
  claim fails == (store.size < store_size(@settings.capacity))
  claim if fails { identical(self, old self) and store == old store }
  claim identical(self, Outbox { ..old self, save_number: @save_number })
  claim if succeeds {
    @save_number == old @save_number +% 1
      and result == image.size_for(@ring.size)
      and image.has_image(store, @save_number, @state(), @ring.list())
      and every at in result..store.size { store[at] == (old store)[at] }
  }

  claim never allocates
  claim never panics
  claim terminates

  // Less room would work while the gauge was being tried out, and fail once its ring had filled.
  needed = store_size(@settings.capacity)
  if store.size < needed { fail StoreTooSmall { needed } }

  @save_number +%= 1
  image.write(@save_number, @state(), @ring, edit store)
}

internal fn Outbox.state(self) -> State {
  State {
    interval: @settings.interval,
    sudden_change: @settings.sudden_change,
    sudden_margin: @settings.sudden_margin,
    margin_left: @margin_left,
    sweep_position: @sweep_position,
    cut_short: @cut_short,
  }
}

// ## Restoring

// A gauge saves to two stores by turns, so that a power cut can only spoil one.
pub type Store = first | second

pub fn Store.other(self) -> Store {
  match self {
    :first => :second
    :second => :first
  }
}

pub data Restored {
  outbox: Outbox,

  // The store that had the image. The next save has to go to the other.
  store: Store,

  // Whether the other store had a sound image too. If not, it may have had a later save, which is
  // lost. Its bytes can't show that, and it may just never have been written.
  is_other_sound: Bool,

  // The readings that were never sent, and that the new ring has no room for, in the order
  // recorded.
  lost: List<Reading>,
}

pub data NoSoundImage {}

pub NoSoundImage is Shown {
  fn text(self) -> Text { "neither store has a sound image of an outbox" }
}

pub data IntervalChanged { saved: Seconds, wanted: Seconds }

pub IntervalChanged is Shown {
  fn text(self) -> Text {
    "the saved outbox has a reading every {@saved} s, and not every {@wanted} s"
  }
}

// Goes on from the sound image that was saved last. Any setting but `interval` may have changed.
pub fn Outbox.restore(first: [u8], second: [u8], settings: Settings) -> Restored
    fails RingTooShort | NoSoundImage | IntervalChanged {
  claim if settings.capacity < schedule.min_capacity(settings) {
    fails RingTooShort
  } else if last_saved(first, second) is some(last) {
    if last.saved.state.interval != settings.interval {
      fails IntervalChanged
    } else {
      succeeds and result.store == last.store and result.resumes(last.saved, settings)
    }
  } else {
    fails NoSoundImage
  }

  // No store that isn't sound is passed over in silence.
  claim if succeeds {
    result.is_other_sound == (image.load(first) is not none and image.load(second) is not none)
  }

  // A SortedMap panics at 2^48 keys, but there are only 2^32 times to put in it.
  claim never panics except [sorted.SortedMap.count_one_more]
  claim terminates

  check_capacity(settings)
  last = last_saved(first, second) else fail NoSoundImage {}
  if last.saved.state.interval != settings.interval {
    fail IntervalChanged { saved: last.saved.state.interval, wanted: settings.interval }
  }

  resume(last, settings)
}

// Whether the outbox has the newest of an image's readings that fit, and each of the others has
// been handed back or counted if it has to be.
spec fn Restored.resumes(self, saved: Image, settings: Settings) -> Bool {
  state = saved.state
  left = max(saved.entries.size - settings.capacity, 0)
  cut_short =
    saved.entries[..left].count(entry => schedule.counts_as_cut_short(entry, settings.outage))
  @lost == saved.entries[..left].filter(entry => entry.sends == 0).map(entry => entry.reading)
    and @outbox.cut_short == state.cut_short + cut_short
    and @outbox.settings == settings
    and @outbox.save_number == saved.number
    and marks.are_kept(saved.entries[left..], @outbox.ring.list())
    and @outbox.sweep_position == max(state.sweep_position - left, 0)
    and @outbox.margin_left >= state.margin_left
    and if state.sudden_change == settings.sudden_change
        and state.sudden_margin == settings.sudden_margin {
          @outbox.ring.list() == saved.entries[left..] and @outbox.margin_left == state.margin_left
        }
}

// The image to go on from. The other two fields are as in `Restored`.
data LastSave { saved: Image, store: Store, is_other_sound: Bool }

fn last_saved(first: [u8], second: [u8]) -> LastSave? {
  claim (result is none) == (image.load(first) is none and image.load(second) is none)
  claim if result is some(last) {
    image.load(if last.store == :first { first } else { second }) == last.saved
      and last.is_other_sound
        == (image.load(if last.store == :first { second } else { first }) is not none)
  }

  // Of two saves, the later wins, however many came between. In a tie, the first store does.
  claim if image.load(first) is some(a) and image.load(second) is some(b) and result is some(last) {
    (if 0 < saves_since(a.number, b.number) < 1 << 63 { last.store == :second })
      and if saves_since(b.number, a.number) < 1 << 63 { last.store == :first }
  }

  in_first = image.load(first)
    else return LastSave { saved: try image.load(second), store: :second, is_other_sound: false }

  in_second = image.load(second)
    else return LastSave { saved: in_first, store: :first, is_other_sound: false }

  if in_second.is_after(in_first) {
    LastSave { saved: in_second, store: :second, is_other_sound: true }
  } else {
    LastSave { saved: in_first, store: :first, is_other_sound: true }
  }
}

// How many saves it takes to get from one number to the other, as the count goes round.
internal spec fn saves_since(earlier: u64, later: u64) -> Int {
  Int(later) - earlier + if later < earlier { 1 << 64 } else { 0 }
}

fn resume(last: LastSave, settings: Settings) -> Restored {
  proved require image.is_lawful(last.saved.state, last.saved.entries)
  proved require image.has_counts_left(last.saved.state, last.saved.entries)
  proved require last.saved.state.interval == settings.interval

  claim result.resumes(last.saved, settings)
  claim result.store == last.store and result.is_other_sound == last.is_other_sound

  saved = last.saved
  state = saved.state

  // The oldest readings leave if the new ring has no room for them, as if they were overwritten.
  leaving = saved.entries[..max(saved.entries.size - settings.capacity, 0)]
  lost = leaving.filter(entry => entry.sends == 0).map(entry => entry.reading)
  cut_short = leaving.count(entry => schedule.is_cut_short(entry, settings))

  // With the same settings, marking again could find a change between two readings that only became
  // neighbors when one between them was overwritten.
  var kept = copy saved.entries[leaving.size..], margin_left = state.margin_left
  if state.sudden_change != settings.sudden_change
      or state.sudden_margin != settings.sudden_margin {
    margin_left = max(margin_left, marks.add_for_all(edit kept, settings))
  }

  var ring = Ring(settings.capacity), unsent: Size = 0, latest_time: Time = 0
  for done, entry in kept {
    invariant ring.size == done and ring.capacity() == settings.capacity and unsent <= done
    invariant every position in 0..done {
      ring.at(position) == kept[position]
        and kept[position].reading.time <= latest_time
        and (kept[position].sends == 0) == (position >= done - unsent)
    }

    _ = ring.push(entry)
    if entry.sends == 0 { unsent += 1 }
    latest_time = max(latest_time, entry.reading.time)
  }

  outbox = Outbox {
    settings,
    ring,
    unsent,
    cut_short: state.cut_short + u64(cut_short),
    latest_time,
    margin_left,
    sweep_position: max(state.sweep_position - leaving.size, 0),
    save_number: saved.number,
  }

  Restored { outbox, store: last.store, is_other_sound: last.is_other_sound, lost }
}
