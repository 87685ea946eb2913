import system { FakeLog, FakeStdout }

test "the late filing is a peek of three days" {
  var stdout = FakeStdout.new()
  code = with Console = edit stdout, Log = FakeLog.new() { main() }
  expect code == 0
  expect stdout.out.utf8_lossy().lines() == [
    "1 leak found at 8 cutoffs.",
    "- From input sales to output reported: peeks 3 days (2 steps) ahead.",
    "  With the same data available at 1970-01-05T00:00:00.000Z,",
    "  output reported at 1970-01-05T00:00:00.000Z goes from 11.5 to 10.5.",
  ]
}
