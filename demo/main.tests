import system { FakeLog, FakeStdout }

test "the demo finds the known answers" {
  var stdout = FakeStdout.new()
  code = with Console = edit stdout, Log = FakeLog.new() { main() }
  expect code == 0

  printed = stdout.out.utf8_lossy()
  expect printed.contains("Light from the lamp: 0.79, and exactly 0.79\n")
  expect printed.contains("Rock samples: 30.0 degrees from vertical, concentration 134\n")
  expect printed.contains("Their alpha 95 is 13.1 degrees, with a chance of 0.031\n")
  expect printed.contains("Rock samples: the observations cancel out")
}
