import ./reading { Reading }

const usual = Settings {
  interval: 10,
  capacity: 200,
  sudden_change: 50,
  slot_period: 300,
  outage: 100,
  repeats: 3,
}

// The repeats are due 25, 50 and 100 seconds after the first transmission, which was at 1000.
fn calm_need(sends: u32, last_sent: Time, now: Time) -> Need {
  entry = Entry { reading: Reading { time: 0, level: 0 }, sends, first_sent: 1000, last_sent }
  need(entry, now, usual)
}

test calm_need {
  1, 1000, 1024 => :waiting
  1, 1000, 1025 => :due
  2, 1025, 1049 => :waiting
  2, 1049, 1050 => :due
  3, 1050, 1099 => :waiting
  9, 1099, 1100 => :due  // No number of early copies stands in for the last repeat.
  4, 1100, 9999 => :finished
  3, 1100, 1124 => :waiting
  3, 1100, 1125 => :owed
  4, 1100, 1099 => :due
}
