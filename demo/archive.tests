import system { FakeDisk }
import tidegauge { Outbox, Settings }

with Fs, Disk, FileInfo, FileControl = FakeDisk.new()

const file = "archive.csv"

const readme: [u8] = embed "../README.md"
const source: [u8] = embed "archive.stet"

test "this is the example that README.md shows" {
  start = source.find_bytes("const month") else panic("the example starts there")
  expect readme.contains(concat([source[start..], "```"]))
}

// Sends a reading to the shore, and archives it as soon as it's old enough.
fn add(reading: Reading) {
  var outbox = Outbox(Settings { interval: 60, capacity: 360, sudden_change: 50, slot_period: 300 })
  var receiver = Receiver(60), slot = [u8(0); 32], unsaved = List<Reading>()
  _ = outbox.record(reading)
  size = outbox.fill(edit slot, reading.time)
  receiver.receive(slot[..size])
  archive(edit receiver, edit unsaved, now: reading.time + month + 1)
}

fn read_line(line: Str) -> Reading? {
  (time, level) = line.cut(',')
  Reading { time: try Time.of(try time.to_int()), level: try i32.of(try (try level).to_int()) }
}

fn archived() -> List<Reading> { Fs.files[file].utf8_lossy().lines().filter_map(read_line) }

test "a line that's cut at any byte gives its own reading or none, and spoils no other" {
  before = Reading { time: 540, level: 2009 }
  cut = Reading { time: 600, level: -2010 }
  after = Reading { time: 660, level: 2011 }
  add(before)
  start = Fs.files[file].size
  add(cut)
  whole = copy Fs.files[file]
  for size in start..=whole.size {
    Fs.files[file] = whole[..size]
    add(after)

    // A line that has only lost its newline is still whole.
    expect archived() == if size >= whole.size - 1 { [before, cut, after] } else { [before, after] }
  }
}
