import system { FakeLog, FakeStdout }

test "the demo draws five letters, with quadratic curves" {
  var stdout = FakeStdout.new()
  code = with Console = edit stdout, Log = FakeLog.new() { main() }
  picture = stdout.out.utf8_lossy()
  expect code == 0
  expect picture.starts_with("<svg") and picture.count("<g ") == 5
  expect picture.contains("d=\"M0 0L182 0Q")
}
