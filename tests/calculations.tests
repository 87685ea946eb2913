// Calculations for the detector to examine, and ways to read its reports.
import lookahead { Inclusion, Input, Leak, Output, Report, Table, Timing }
import ../src/samples { daily, wiggles }

pub fn prices(count: Size = 30) -> Table { daily("price", wiggles(count)) }

// Each price is available from its own time on.
pub fn prompt() -> Timing { Timing([("price", 0s)], :included) }

// Each price arrives after a delay, but it's known beforehand that there will be a record.
pub fn scheduled(delay: Duration, rule: Inclusion) -> Timing {
  Timing { ..Timing([("price", delay)], rule), timestamp_delay: -1h }
}

// The mean of the numbers that aren't missing.
pub fn mean(numbers: [F64?]) -> F64? {
  known = numbers.filter_map(number => number)
  if known.is_empty() { none } else { known.sum() / F64(known.size) }
}

// Gives each record the mean of a column from `first` to `last` records after it.
pub fn window(table: Table, column: Str, first: Int, last: Int) -> List<F64?> {
  numbers = table.numbers(column)
  List.filled_by(numbers.size, row => {
    mean(numbers[(row + first).clamp(0, numbers.size)..(row + last + 1).clamp(0, numbers.size)])
  })
}

// An output with one column, and a record for each of the table's.
pub fn output(table: Table, numbers: [F64?]) -> Table {
  Table(table.times).with_numbers("out", numbers)
}

pub fn average(table: Table, first: Int, last: Int) -> Table {
  output(table, window(table, "price", first, last))
}

pub fn leaks(report: Report) -> List<Leak> {
  :leaks(found) = report.verdict else panic("the calculation leaks")
  found
}

pub fn only_leak(report: Report) -> Leak {
  [leak] = leaks(report) else panic("there is just one leak")
  leak
}

pub fn blamed(report: Report) -> List<(Input, Output)> {
  leaks(report).map(leak => (leak.input, leak.output))
}
