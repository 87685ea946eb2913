import system { FakeLog, FakeStdout }

test "the first draft has three leaks, and the mended figures have none" {
  var stdout = FakeStdout.new()
  code = with Console = edit stdout, Log = FakeLog.new() { main() }
  expect code == 0

  printed = stdout.out.utf8_lossy()
  expect printed.lines().filter(line => line.starts_with("- ")) == [
    "- From input sales to output share: depends on the whole dataset.",
    "- From input sales to output trend: peeks 1 day (1 step) ahead.",
    "- From input refunds to output net: peeks 2 days (2 steps) ahead.",
  ]

  expect printed.ends_with("After mending: No leak found at 14 cutoffs.\n")
}
