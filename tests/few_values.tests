// Questions about columns that hold a few distinct values, such as statuses, flags and ratings.
import lookahead { Extent, Input, Output, Report, Table, Value, detect }
import ../src/samples { daily }
import ./calculations { fill_gaps, leaks, prompt_column }

fn extents(report: Report) -> List<(Input, Output, Extent)> {
  leaks(report).map(leak => (leak.input, leak.output, leak.reach.extent))
}

fn is_whole_dataset(report: Report, column: Str) -> Bool {
  report.verdict is :leaks(_)
    and extents(report) == [(:column(column), :column("out"), :whole_dataset)]
    and report.gaps.is_empty()
}

fn ratings() -> Table {
  daily("rating", [3.0, 3.0, 3.0, none, 3.0, 2.0, 3.0, 3.0, 5.0, 3.0, 4.0, 3.0])
}

test "filling a gap with the most common rating depends on the whole dataset" {
  report = detect(ratings(), prompt_column("rating"), table => fill_gaps(table, "rating", none))
  expect is_whole_dataset(report, "rating")
}

test "filling it with the most common rating before it is clean" {
  report = detect(ratings(), prompt_column("rating"), table => fill_gaps(table, "rating", -1))
  expect report.verdict is :no_leak_found and report.gaps.is_empty()
}
