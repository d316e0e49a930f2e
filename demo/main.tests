import system { FakeLog, FakeStdout }

test "the first checkout charges twice, and the second is safe" {
  var stdout = FakeStdout.new()
  code = with Console = edit stdout, Log = FakeLog.new() { main() }
  expect code == 0

  printed = stdout.out.utf8_lossy()
  expect printed.starts_with("# Without a key for the gateway\nNot safe to send twice.")
  expect printed.contains("doubled effect: charge(450) happened 2 times, and not 1")
  expect printed.contains("# With a key for the gateway\nSafe to send twice.")
}
