import system { FakeLog, FakeStdout }

test "the whole tsunami arrives, though the link was down for it" {
  var stdout = FakeStdout.new()
  code = with Console = edit stdout, Log = FakeLog.new() { main() }
  expect code == 0

  printed = stdout.out.utf8_lossy()
  expect printed.contains("The tsunami: 61 of 61 readings\nThe whole day: 1404 of 1440 readings\n")
  expect printed.contains("  missing from 08:46 to 08:50\n")
}
