import codec
import ./reading { Reading }

const usual = State {
  interval: 60,
  sudden_change: 50,
  sudden_margin: 3,
  margin_left: 2,
  sweep_position: 1,
  cut_short: 7,
}

const sent = Entry {
  reading: Reading { time: 600, level: -2 },
  is_sudden: true,
  sends: 3,
  first_sent: 610,
  last_sent: 900,
}

const unsent = Entry { reading: Reading { time: 720, level: 100 } }

fn written(entries: [Entry], state: State = usual) -> List<u8> {
  var ring = Ring(entries.size + 1), store = List.filled(size_for(entries.size) + 9, u8(0xee))
  for entry in entries { _ = ring.push(entry) }
  size = write(258, state, ring, edit store)
  expect store[size..] == [u8(0xee); 9]
  copy store[..size]
}

// Gauges have images in this form, so it has to stay readable.
const by_hand = [
  "7469646572696e67 00 01 0201000000000000 0200000000000000",
  "3c000000 32000000 0300000000000000 0200000000000000 0100000000000000 0700000000000000",
  "58020000 feffffff 03000000 62020000 84030000 01",
  "d0020000 64000000 00000000 00000000 00000000 00",
  "2c44519fea4257c0 0201000000000000",
]

test "the format, worked by hand" {
  bytes = codec.from_hex(by_hand.join("").replace(" ", "")) else panic("it's all hex")
  expect written([sent, unsent]) == bytes
}
