// What counts as a sudden change. This is apart from marks.stet so that image.stet can use it,
// since nothing that an image imports may panic.

import ./reading { Reading }
import ./ring { Entry }
import ./settings { Settings }

// Whether the level changed suddenly between two readings. The change is averaged over any readings
// that were skipped, or the tide itself would look sudden after a pause.
pub fn is_sudden(before: Reading, after: Reading, settings: Settings) -> Bool {
  claim result
    == ((Int(after.level) - before.level).abs() * settings.interval
      >= (Int(after.time) - before.time).abs() * settings.sudden_change)

  change = u64((Int(after.level) - before.level).abs())
  elapsed = u64((Int(after.time) - before.time).abs())
  change * settings.interval >= elapsed * settings.sudden_change
}

// Whether two readings are an interval apart, in either order, with a sudden change between them.
pub spec fn is_step(a: Reading, b: Reading, interval: Int, sudden_change: Int) -> Bool {
  (Int(a.time) - b.time).abs() == interval and (Int(a.level) - b.level).abs() >= sudden_change
}

// Whether both ends of every such step are marked.
pub spec fn are_steps_marked(entries: [Entry], interval: Int, sudden_change: Int) -> Bool {
  every a in entries {
    every b in entries {
      if is_step(a.reading, b.reading, interval, sudden_change) { a.is_sudden and b.is_sudden }
    }
  }
}
