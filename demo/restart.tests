import system { FakeLog, FakeStdout }
import /tests/tamper

test "the power cut only costs the reading that was being saved" {
  var stdout = FakeStdout.new()
  code = with Console = edit stdout, Log = FakeLog.new() { main() }
  expect code == 0
  expect stdout.out.utf8_lossy().lines() == [
    "Started a new outbox.",
    "The power failed while the reading for 25140 was being saved.",
    "Restored 360 readings from the first store.",
    "The shore is missing 25140 to 25140.",
  ]
}

fn refusal(time: Int) -> Text {
  "the reading for {time} was refused: \"the ring already has a reading for that time\""
}

// Goes through main's storm, but after the power cut the gauge's clock is `clock_lag` seconds
// behind. Returns what that clock said as each message was sent.
fn run_with_lag(clock_lag: Time, edit receiver: Receiver) -> List<Time> {
  var flash = Flash {}, sent_at = List<Time>()
  var gauge = start_up(edit flash)
  for now in Time(0)..60_000 by 60 {
    flash.is_losing_power = now == power_cut_time
    clock = if now > power_cut_time { now - clock_lag } else { now }
    gauge.each_minute(clock, edit flash, message => {
      sent_at.push(clock)
      if outage.first <= now <= outage.last { return }
      expect receiver.receive(message) succeeds
    }) catch PowerCut(_) {
      gauge = start_up(edit flash)
    }
  }

  sent_at
}

test "a clock that's behind after the power cut stops nothing, and leaves no gap"
    with Console = FakeStdout.new(), Log = FakeLog.new() {
  (clock_lag, refused) = each((120, [25_080]), (300, [24_900, 24_960, 25_020, 25_080]))
  var receiver = Receiver(60)
  sent_at = run_with_lag(Time(clock_lag), edit receiver)
  expect Log.lines.filter(line => line.contains("refused")) == refused.map(time => refusal(time))
  expect receiver.gaps(Span { first: 0, last: 54_000 }) == []

  // Five minutes behind, the clock comes to one slot twice.
  expect sent_at.count(time => time == 24_900) == if clock_lag == 300 { 2 } else { 1 }
  expect sent_at.last() == if clock_lag == 300 { 59_400 } else { 59_700 }
}

// Half of these times are between intervals, and there are few, so that they come round again.
type HalfMinute = u8 where it <= 20

test "whatever its clock says, the gauge logs each refusal and uses each slot" (
  ticks: List<HalfMinute>,
) with Console = FakeStdout.new(), Log = FakeLog.new() {
  var flash = Flash {}, recorded = Set<Time>()
  var gauge = start_up(edit flash)
  for tick in ticks {
    now = Time(tick) * 30
    is_refused = now % 60 != 0 or recorded.has(now)
    if not is_refused { recorded.add(now) }

    // The ring has something to send, unless all of it went in this very second.
    has_news = not is_refused
      or gauge.outbox.entries().any(entry => entry.sends == 0 or entry.last_sent != now)
    var messages = 0
    Log.lines.clear()
    gauge.each_minute(now, edit flash, _ => { messages += 1 })
    expect messages == Int(now % 300 == 0 and has_news)
    expect Log.lines.size == Int(is_refused)
    expect Log.lines.all(line => line.starts_with("the reading for {now} was refused: "))
  }
}

fn warning(store: Store) -> Text {
  "the {store} store had no sound image, so a save may have been lost"
}

// Records 600 and saves to the first store, and then records 660 and saves to the second.
fn saved_twice() -> Flash {
  var flash = Flash {}
  var gauge = start_up(edit flash)
  for now in [Time(600), 660] {
    _ = gauge.outbox.record(Reading { time: now, level: 100 })
    gauge.save(edit flash)
  }

  flash
}

test "the keeper is told when the last save is passed over"
    with Console = FakeStdout.new(), Log = FakeLog.new() {
  var flash = saved_twice()
  flash.stores[1][tamper.level(0)] ^= 1
  expect start_up(edit flash).outbox.unsent == 1
  expect Log.lines == [warning(:second)]
}

// Each starts at some byte of a store, which may be past the end of its image.
type Damage = flip(u8) | erase_rest | cut_off

test "the keeper is told just when either store has been spoiled, in any way" (
  store: Store,
  at: u8,
  damage: Damage,
) with Console = FakeStdout.new(), Log = FakeLog.new() {
  var flash = saved_twice()
  image = copy flash.read(store)[..tidegauge.store_size(if store == :first { 1 } else { 2 })]
  edit bytes = flash.stores[Int(store)]
  match damage {
    :flip(bits) => bytes[at] ^= bits
    :erase_rest => bytes[at..].fill(255)
    :cut_off => bytes.truncate(at)
  }

  is_spoiled = not bytes.starts_with(image)
  _ = start_up(edit flash)
  expect Log.lines == if is_spoiled { [warning(store)] } else { [] }
}
