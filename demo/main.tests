import system { FakeLog, FakeStdout }

test "the demo's gauge starts out wrong, and learns the battery" {
  var stdout = FakeStdout.new()
  code = with Console = edit stdout, Log = FakeLog.new() { main() }
  expect code == 0

  text = stdout.out.utf8_lossy()
  lines = text.lines()
  expect lines[1].words().list() == ["1", "50.0", "60.7", "60.7", "+-7.9", "3000", "0.0"]
  expect lines[7].words().list() == ["30", "60.0", "60.0", "60.0", "+-0.8", "2399", "3.9"]
  expect lines[9] == "The sensor counted 44580 mAh in and 42480 out."
}
