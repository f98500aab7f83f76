import system { FakeLog, FakeStdout }

test "the power cut only costs the reading that was being saved" {
  var stdout = FakeStdout.new()
  code = with Console = edit stdout, Log = FakeLog.new() { main() }
  expect code == 0
  expect stdout.out.utf8_lossy().lines() == [
    "Started a new outbox.",
    "The power failed while the reading for 25140 was being saved.",
    "Restored 360 readings from the first store.",
    "The shore is missing 25140 to 25140.",
  ]
}
