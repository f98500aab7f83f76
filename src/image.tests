import codec
import /tests/tamper

const usual = State {
  interval: 60,
  sudden_change: 50,
  sudden_margin: 3,
  margin_left: 2,
  sweep_position: 1,
  cut_short: 7,
}

const sent = Entry {
  reading: Reading { time: 600, level: -2 },
  is_sudden: true,
  sends: 3,
  first_sent: 610,
  last_sent: 900,
}

const unsent = Entry { reading: Reading { time: 720, level: 100 } }

fn written(entries: [Entry], state: State = usual) -> List<u8> {
  var ring = Ring(entries.size + 1), store = List.filled(size_for(entries.size) + 9, u8(0xee))
  for entry in entries { _ = ring.push(entry) }
  size = write(258, state, ring, edit store)
  expect store[size..] == [u8(0xee); 9]
  copy store[..size]
}

// Gauges have images in this form, so it has to stay readable.
const by_hand = [
  "7469646572696e67 00 01 0201000000000000 0200000000000000",
  "3c000000 32000000 0300000000000000 0200000000000000 0100000000000000 0700000000000000",
  "58020000 feffffff 03000000 62020000 84030000 01",
  "d0020000 64000000 00000000 00000000 00000000 00",
  "2c44519fea4257c0 0201000000000000",
]

test "the format, worked by hand" {
  bytes = codec.from_hex(by_hand.join("").replace(" ", "")) else panic("it's all hex")
  expect written([sent, unsent]) == bytes
  expect load(bytes) == Image { number: 258, state: usual, entries: [sent, unsent] }
}

test "bytes after an image are ignored" (rest: List<u8>) {
  expect load(written([sent, unsent]) + rest)
    == Image { number: 258, state: usual, entries: [sent, unsent] }
}

test "the extremes of every number read back" {
  most = u32.max_value()
  state = State {
    interval: most,
    sudden_change: most,
    sudden_margin: 1 << 56,
    margin_left: 1 << 56,
    sweep_position: 1,
    cut_short: u64.max_value() - 2,
  }

  entries: List<Entry> = [
    Entry { ..sent, reading: Reading { time: most, level: i32.min_value() }, sends: most - 1 },
    Entry { ..sent, reading: Reading { time: 0, level: i32.max_value() }, last_sent: most },
  ]
  expect load(written(entries, state)) == Image { number: 258, state, entries }
}

test "an image that's cut short, or has any one byte changed, isn't sound" {
  var bytes = written([sent, unsent])
  for at in 0..bytes.size {
    expect load(bytes[..at]) is none
    for flips in 1..256 {
      bytes[at] ^= u8(flips)
      expect load(bytes) is none
      bytes[at] ^= u8(flips)
    }
  }
}

// Whether the usual image is sound once a byte is changed, and its checksum is made to match.
fn is_accepted_with(at: Int, byte: u8) -> Bool {
  load(tamper.forged(written([sent, unsent]), at, [byte])) is not none
}

test is_accepted_with {
  tamper.cut_short, 9            => true
  tamper.name, 'T'               => false
  tamper.zero, 60                => false  // An interval, where a message has it.
  tamper.version, 0              => false
  tamper.version, 2              => false
  tamper.count, 3                => false  // More readings than there are bytes for.
  tamper.count + 6, 255          => false
  tamper.count + 7, 255          => false
  tamper.interval, 0             => false
  tamper.sudden_change, 0        => false
  tamper.sudden_margin, 0        => false
  tamper.sudden_margin + 7, 255  => false  // Margins that no setting allows.
  tamper.margin_left + 7, 255    => false
  tamper.sweep_position, 2       => false  // It's past the last reading.
  tamper.sweep_position + 7, 255 => false
  tamper.mark(1), 2              => false  // It's neither 0 nor 1.
}

fn is_accepted(entries: [Entry], state: State = usual) -> Bool {
  load(written(entries, state)) is not none
}

test "an undamaged image that would break the outbox's rules isn't sound" {
  expect not is_accepted([sent, sent])
  expect not is_accepted([sent, unsent, Entry { reading: Reading { time: 600, level: 5 } }])
  expect not is_accepted([sent, Entry { reading: Reading { time: 721, level: 100 } }])
  expect not is_accepted([unsent, sent])
  expect not is_accepted([Entry { ..sent, first_sent: 901 }, unsent])
  expect not is_accepted([Entry { ..sent, sends: 1 }, unsent])
  expect not is_accepted([Entry { ..sent, sends: u32.max_value() }, unsent])
  expect not is_accepted([sent, unsent], State { ..usual, cut_short: u64.max_value() - 1 })
}

test "a sudden change has to be marked at both ends, in whichever order they were recorded" {
  first = Entry { ..sent, is_sudden: each(false, true) }
  change = each(49, 50, -50)
  reading = Reading { time: u32(each(540, 660)), level: i32(change - 2) }
  last = Entry { reading, is_sudden: each(false, true) }
  stray = Entry { reading: Reading { time: 6000, level: 0 } }
  expect is_accepted([first, stray, last]) == (change == 49 or (first.is_sudden and last.is_sudden))
}
