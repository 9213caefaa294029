import system { FakeLog, FakeStdout }

test "the demo's answers are those of a plain scan" {
  var stdout = FakeStdout.new()
  with Console = edit stdout, Log = FakeLog.new() { main() }
  printed = stdout.out.utf8_lossy()
  expect printed.lines()[..6] == [
    "Minutes down in all: 4446",
    "Minutes down in the second year: 515",
    "The thousandth minute down: day 777, minute 48",
    "The millionth minute down: there is none",
    "The millionth minute up: day 695, minute 55",
    "The first outage from day 100 on: day 111, minute 0",
  ]
}
