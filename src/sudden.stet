// What counts as a sudden change. This is apart from marks.stet so that image.stet can use it,
// since nothing that an image imports may panic.

import ./reading { Reading }
import ./ring { Entry }
import ./settings { Settings }

// Whether the level changed suddenly between two readings. The change is averaged over any readings
// that were skipped, or the tide itself would look sudden after a pause.
pub fn is_sudden(before: Reading, after: Reading, settings: Settings) -> Bool {
  claim result
    == ((Int(after.level) - before.level).abs() * settings.interval
      >= (Int(after.time) - before.time).abs() * settings.sudden_change)

  change = u64((Int(after.level) - before.level).abs())
  elapsed = u64((Int(after.time) - before.time).abs())
  change * settings.interval >= elapsed * settings.sudden_change
}

// Whether both ends of every sudden change in one interval are marked.
pub spec fn are_marked(entries: [Entry], interval: Int, sudden_change: Int) -> Bool {
  every from in entries {
    every to in entries {
      if to.reading.time == from.reading.time + interval
          and (Int(to.reading.level) - from.reading.level).abs() >= sudden_change {
        from.is_sudden and to.is_sudden
      }
    }
  }
}
