import system { FakeDisk }
import tidegauge { Level, Outbox, Settings }

with Fs, Disk, FileInfo, FileControl = FakeDisk.new()

const file = "archive.jsonl"

const readme: [u8] = embed "../README.md"
const source: [u8] = embed "archive.stet"

test "this is the example that README.md shows" {
  start = source.find_bytes("const month") else panic("the example starts there")
  expect readme.contains(concat([source[start..], "```"]))
}

// Sends readings to the shore, and archives them in one call.
fn add(readings: [Reading]) {
  var outbox = Outbox(Settings { interval: 60, capacity: 360, sudden_change: 50, slot_period: 300 })
  var receiver = Receiver(60), slot = [u8(0); 4000], unsaved = List<Reading>()
  for reading in readings { _ = outbox.record(reading) }
  size = outbox.fill(edit slot, now: 0)
  receiver.receive(slot[..size])
  archive(edit receiver, edit unsaved, now: u32.max_value())
}

// Reads a line as README.md says to.
fn read_line(line: Str) -> Reading? {
  (time, level) = (try (try line.strip_prefix("[")).strip_suffix("]")).cut(',')
  Reading { time: try Time.of(try time.to_int()), level: try i32.of(try (try level).to_int()) }
}

fn archived() -> List<Reading> { Fs.files[file].utf8_lossy().lines().filter_map(read_line) }

test "a line that's cut at any byte gives its own reading or none, and spoils no other" {
  before = Reading { time: 540, level: 2009 }
  cut = Reading { time: 600, level: -2010 }
  after = Reading { time: 660, level: 2011 }
  add([before])
  start = Fs.files[file].size
  add([cut])
  whole = copy Fs.files[file]
  for size in start..=whole.size {
    Fs.files[file] = whole[..size]
    add([after])

    // A line that has only lost its newline is still whole.
    expect archived() == if size >= whole.size - 1 { [before, cut, after] } else { [before, after] }
  }
}

// A minute that can be more than a month ago.
type Minute = u32 where it < (u32.max_value() - month) / 60

// A reading, and how many bytes a crash takes from the end of its line.
data Write { minute: Minute, level: Level, bytes_lost: u8 } where bytes_lost <= 24

test "through any crashes, the archive has just the readings whose lines were written out" (
  writes: List<Write>,
) {
  Fs.files[file] = []
  var whole = List<Reading>()
  for write in writes {
    reading = Reading { time: write.minute * 60, level: write.level }
    start = Fs.files[file].size
    add([reading])
    size = max(Fs.files[file].size - write.bytes_lost, start)
    Fs.files[file] = Fs.files[file][..size]
    if write.bytes_lost <= 1 { whole.push(reading) }
    expect archived() == whole
  }
}

// A disk can also lose the middle of a write, and keep its end.
test "a power cut in a long write makes up no reading, and spoils no other call's" (seed: u16) {
  before = Reading { time: 0, level: 2009 }
  many = List.filled_by(300, i => Reading { time: Time(60 + 60 * i), level: Level(-2010 - i) })
  after = Reading { time: 60_000, level: 2011 }
  add([before])
  Disk.power_loss_after = each(0..4)
  add(many) catch io.Error(_) {}
  Disk.restart(seed)
  add([after])
  expect archived().filter(reading => not many.has(reading)) == [before, after]
}
