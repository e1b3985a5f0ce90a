import system { FakeLog, FakeStdout }

test "the demo compares the methods and the delays, and draws a blended block" {
  var stdout = FakeStdout.new()
  with Console = edit stdout, Log = FakeLog.new() { main() }
  lines = stdout.out.utf8_lossy().lines().map(line => line.words().list().join(" "))
  expect lines.has("may speed up speed_change 60.000 Hz 3600 0 0 16.67 ms 0.00 ms 0")
  expect lines.has("default lead 16.67 ms 0 0") and lines.has("1 ms margin 9.97 ms 2 2")
  expect lines.has("|████ |░░██▓▓ |")
}
