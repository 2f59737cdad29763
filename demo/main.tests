import system { FakeLog, FakeStdout }

test "the seeker sees four jobs, and what four more hours would bring" {
  var stdout = FakeStdout.new()
  code = with Console = edit stdout, Log = FakeLog.new() { main() }
  expect code == 0
  expect stdout.out.utf8_lossy().lines() == [
    "$33.00 an hour, 26 hours a week: Home visits",
    "$32.22 an hour, 18 hours a week: Weekend cover",
    "$31.00 an hour, 20 hours a week: Clinic nurse",
    "$27.88 an hour, 24 hours a week: School nurse",
    "For $40 an hour, work 4 hours more:",
    "$41.00 an hour, 30 hours a week: Ward lead",
  ]
}
