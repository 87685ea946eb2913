// Ways to read a report.
import lookahead { Extent, Input, Leak, Output, Report }

// The verdict's leaks, if it has any. It mustn't be unstable.
pub fn leaks_of(report: Report) -> List<Leak> {
  expect report.verdict is not :unstable(_)
  if report.verdict is :leaks(found) { found } else { [] }
}

// The same, where there has to be at least one.
pub fn leaks(report: Report) -> List<Leak> {
  :leaks(found) = report.verdict else panic("the calculation leaks")
  found
}

pub fn only_leak(report: Report) -> Leak {
  [leak] = leaks(report) else panic("there is just one leak")
  leak
}

pub fn blamed(report: Report) -> List<(Input, Output)> {
  leaks(report).map(leak => (leak.input, leak.output))
}

// Each leak's input and extent.
pub fn extents(report: Report) -> List<(Input, Extent)> {
  leaks(report).map(leak => (leak.input, leak.reach.extent))
}

// Whether there's no gap and just one leak, from this column to `out`, which depends on the whole
// dataset.
pub fn is_whole_dataset(report: Report, column: Str) -> Bool {
  :leaks([leak]) = report.verdict else return false
  leak.input == :column(column)
    and leak.output == :column("out")
    and leak.reach.extent == :whole_dataset
    and report.gaps.is_empty()
}
