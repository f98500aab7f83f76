const usual = Settings {
  interval: 10,
  capacity: 200,
  sudden_change: 50,
  slot_period: 300,
  outage: 100,
  repeats: 3,
}

// The repeats are due 25, 50 and 100 seconds after the first transmission, which was at 1000.
fn calm_need(sends: u32, last_sent: Time, now: Time) -> Need {
  entry = Entry { reading: Reading { time: 0, level: 0 }, sends, first_sent: 1000, last_sent }
  need(entry, now, usual)
}

test calm_need {
  1, 1000, 1024 => :waiting
  1, 1000, 1025 => :due
  2, 1025, 1049 => :waiting
  2, 1049, 1050 => :due
  3, 1050, 1099 => :waiting
  9, 1099, 1100 => :due  // No number of early copies stands in for the last repeat.
  4, 1100, 9999 => :finished
  3, 1100, 1124 => :waiting
  3, 1100, 1125 => :owed
  4, 1100, 1099 => :due
}

fn is_sudden_move_to(time: Time, level: i32) -> Bool {
  is_sudden(Reading { time: 100, level: 0 }, Reading { time, level }, usual)
}

test is_sudden_move_to {
  110, 49              => false
  110, 50              => true
  110, -49             => false
  110, -50             => true
  130, 149             => false
  130, 150             => true
  90, 49               => false
  90, 50               => true
  110, i32.min_value() => true
}
