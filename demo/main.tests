import system { FakeLog, FakeStdout }

test "the demo corrects the healthy joystick, and finds the faulty one's gap" {
  var stdout = FakeStdout.new()
  code = with Console = edit stdout, Log = FakeLog.new() { main() }
  printed = stdout.out.utf8_lossy()
  expect code == 0
  expect printed.contains("12345    0x32bb1      12528      12345")
  expect printed.contains("Gap at position 12, 183.736 wide: values are missing.")
  expect printed.count("values are missing") == 1
}
