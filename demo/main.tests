import system { FakeLog, FakeStdout }

test "the demo tells of Paris's changes in 2027" {
  var stdout = FakeStdout.new()
  code = with Console = edit stdout, Log = FakeLog.new() { main() }
  expect code == 0

  // The first line has the table's size, which depends on the version of the tz database.
  expect stdout.out.utf8_lossy().lines()[1..] == [
    "At 2027-01-06 12:00 UTC, it's 2027-01-06 13:00 CET in Paris.",
    "It changes to CEST at 2027-03-28 01:00 UTC.",
    "2027-03-28 02:30 is skipped by the change at 2027-03-28 01:00 UTC.",
    "2027-07-14 12:00 is at 2027-07-14 10:00 UTC.",
    "2027-10-31 02:30 happens twice, at 2027-10-31 00:30 and 2027-10-31 01:30 UTC.",
  ]
}
