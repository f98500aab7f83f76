import system { FakeDisk }
import tidegauge { Level, Outbox }
import /tests/gauge { keep, transmit, usual }

with Fs, Disk, FileInfo, FileControl = FakeDisk.new()

const file = "archive.jsonl"

const readme: [u8] = embed "../README.md"
const source: [u8] = embed "archive.stet"

test "this is the example that README.md shows" {
  start = source.find_bytes("const month") else panic("the example starts there")
  expect readme.contains(concat([source[start..], "```"]))
}

// Sends readings to the shore, from an outbox that has no others.
fn send(readings: [Reading], edit receiver: Receiver) {
  var outbox = Outbox(usual)
  for reading in readings { keep(edit outbox, reading.time, reading.level) }
  receiver.receive(transmit(edit outbox, now: 0, slot_size: 4000))
}

// Sends readings to the shore, and archives them in one call.
fn add(readings: [Reading]) {
  var receiver = Receiver(60), unsaved = List<Reading>()
  send(readings, edit receiver)
  archive(edit receiver, edit unsaved, now: u32.max_value())
}

// Reads a line as README.md says to.
fn read_line(line: Str) -> Reading? {
  (time, level) = (try (try line.strip_prefix("[")).strip_suffix("]")).cut(',')
  Reading { time: try Time.of(try time.to_int()), level: try i32.of(try (try level).to_int()) }
}

fn archived() -> List<Reading> { Fs.files[file].utf8_lossy().lines().filter_map(read_line) }

test "a line stays when its time is disputed, and a stray time in the future isn't archived" {
  var receiver = Receiver(60), unsaved = List<Reading>()
  send(
    [Reading { time: 600, level: 100 }, Reading { time: 4_000_000_020, level: 7 }],
    edit receiver,
  )
  archive(edit receiver, edit unsaved, now: 2_592_600)
  expect receiver.level_at(600) == 100

  archive(edit receiver, edit unsaved, now: 2_592_601)
  expect receiver.level_at(600) is none and Fs.files[file].utf8() == "[600,100]\n"

  for level in [Level(999), 500] { send([Reading { time: 600, level }], edit receiver) }
  archive(edit receiver, edit unsaved, now: 2_678_400)
  expect Fs.files[file].utf8() == "[600,100]\n"
  expect receiver.is_disputed(600) and receiver.level_at(4_000_000_020) == 7
}

test "a line that's cut at any byte gives its own reading or none, and spoils no other" {
  before = Reading { time: 540, level: 2009 }
  cut = Reading { time: 600, level: -2010 }
  after = Reading { time: 660, level: 2011 }
  add([before])
  start = Fs.files[file].size
  add([cut])
  whole = copy Fs.files[file]
  for size in start..=whole.size {
    Fs.files[file] = whole[..size]
    add([after])

    // A line that has only lost its newline is still whole.
    expect archived() == if size >= whole.size - 1 { [before, cut, after] } else { [before, after] }
  }
}

// A minute that can be more than a month ago.
type Minute = u32 where it < (u32.max_value() - month) / 60

// A reading, and how many bytes a crash takes from the end of its line.
data Write { minute: Minute, level: Level, bytes_lost: u8 } where bytes_lost <= 24

test "through any crashes, the archive has just the readings whose lines were written out" (
  writes: List<Write>,
) {
  Fs.files[file] = []
  var whole = List<Reading>()
  for write in writes {
    reading = Reading { time: write.minute * 60, level: write.level }
    start = Fs.files[file].size
    add([reading])
    size = max(Fs.files[file].size - write.bytes_lost, start)
    Fs.files[file] = Fs.files[file][..size]
    if write.bytes_lost <= 1 { whole.push(reading) }
    expect archived() == whole
  }
}

// A disk can also lose the middle of a write, and keep its end.
test "a power cut in a long write makes up no reading, and spoils no other call's" (seed: u16) {
  before = Reading { time: 0, level: 2009 }
  many = List.filled_by(300, i => Reading { time: Time(60 + 60 * i), level: Level(-2010 - i) })
  after = Reading { time: 60_000, level: 2011 }
  add([before])
  Disk.power_loss_after = each(0..4)
  add(many) catch io.Error(_) {}
  Disk.restart(seed)
  add([after])
  expect archived().filter(reading => not many.has(reading)) == [before, after]
}
