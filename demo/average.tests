import system { FakeLog, FakeStdout }

test "it prints what README.md shows" {
  var stdout = FakeStdout.new()
  code = with Console = edit stdout, Log = FakeLog.new() { main() }
  expect code == 1
  expect stdout.out.utf8_lossy().lines() == [
    "1 leak found at 5 cutoffs.",
    "- From input price to output average: peeks 1 day (1 step) ahead.",
    "  With the same data available at 1970-01-02T00:00:00.000Z,",
    "  output average at 1970-01-02T00:00:00.000Z goes from 6 to 4.",
  ]
}
