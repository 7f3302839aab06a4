import system { FakeLog, FakeStdout }

with Log = FakeLog.new()

test "every hour is uploaded in order, and the one with the pump failure is invalid" {
  var stdout = FakeStdout.new()
  with Console = edit stdout { main() }
  expect stdout.out.utf8_lossy().lines() == [
    "2027-01-07T06:00:00.000Z 60 good, 0 capped: 24060.0 902.2 3.0",
    "2027-01-07T07:00:00.000Z 60 good, 0 capped: 1810854.4 72434.2 48.3",
    "2027-01-07T08:00:00.000Z 40 good, 0 capped: invalid",
    "2027-01-07T09:00:00.000Z 60 good, 0 capped: 1810854.4 72434.2 48.3",
  ]
}
