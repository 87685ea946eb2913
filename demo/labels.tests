import system { FakeLog, FakeStdout }

test "the label is allowed, and the feature doesn't leak" {
  var stdout = FakeStdout.new()
  code = with Console = edit stdout, Log = FakeLog.new() { main() }
  expect code == 0
  expect stdout.out.utf8_lossy().lines() == [
    "No leak found at 19 cutoffs.",
    "Allowed: from input price to output next5: peeks 5 days (5 steps) ahead.",
  ]
}
