// Carries an outbox through a power cut, and a change of settings.
part of outbox

pub data StoreTooSmall { needed: Int }

pub StoreTooSmall is Shown {
  fn text(self) -> Text { "saving this outbox needs {@needed} bytes" }
}

// Returns how many bytes `save` needs for a ring of this capacity, however full it is.
pub fn store_size(capacity: Capacity) -> Int { image.size_for(capacity) }

// Writes an image of the outbox at the start of these bytes, and returns its size. All that changes
// in the outbox is its count of saves, which tells `restore` which image is the last.
pub fn Outbox.save(edit self, edit store: [u8]) -> Size fails StoreTooSmall {
  // Less room would work while the gauge was being tried out, and fail once its ring had filled.
  needed = store_size(@settings.capacity)
  if store.size < needed { fail StoreTooSmall { needed } }

  @save_number +%= 1
  image.write(@save_number, @state(), @ring, edit store)
}

internal fn Outbox.state(self) -> State {
  State {
    interval: @settings.interval,
    sudden_change: @settings.sudden_change,
    sudden_margin: @settings.sudden_margin,
    margin_left: @margin_left,
    sweep_position: @sweep_position,
    cut_short: @cut_short,
  }
}
