fn is_sudden_move_to(time: u32, level: i32) -> Bool {
  settings = Settings { interval: 10, capacity: 750, sudden_change: 50, slot_period: 300 }
  is_sudden(Reading { time: 100, level: 0 }, Reading { time, level }, settings)
}

test is_sudden_move_to {
  110, 49              => false
  110, 50              => true
  110, -49             => false
  110, -50             => true
  130, 149             => false
  130, 150             => true
  90, 49               => false
  90, 50               => true
  110, i32.min_value() => true
}
