import system { FakeLog, FakeStdout }

test "every name catches the careless cut, and the impossible target is reported" {
  var stdout = FakeStdout.new()
  code = with Console = edit stdout, Log = FakeLog.new() { main() }
  printed = stdout.out.utf8_lossy()
  expect code == 0 and printed.count("] is corrupted\n") == 3
  expect printed.ends_with("19 bytes: no mixture of these characters can meet the target\n")
}
