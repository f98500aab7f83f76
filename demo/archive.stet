// README.md's archiving example, which is here to be tested.
import io
import tidegauge { Reading, Receiver, Span, Time }

const month: Time = 30 * 24 * 60 * 60

// If the write fails, the readings wait in `unsaved` for the next call.
fn archive(edit receiver: Receiver, edit unsaved: List<Reading>, now: Time) {
  if now > month {
    unsaved += receiver.take_out(Span { first: 0, last: now - month - 1 })
  }

  // A crash can cut a line short, and the brackets show when it has.
  io.append_lines("archive.jsonl", unsaved.map(each => "[{each.time},{each.level}]\n").join(""))
  unsaved.clear()
}
