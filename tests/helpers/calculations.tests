// Calculations for the detector to examine, and the tables and timings to run them on.
import lookahead { Inclusion, Table, Timing, Value }
import ../../src/samples { daily, wiggles }

pub fn prices(count: Size = 30) -> Table { daily("price", wiggles(count)) }

// Each price is available from its own time on.
pub fn prompt() -> Timing { Timing([("price", 0s)], :included) }

pub fn prompt_column(name: Str) -> Timing { Timing([(name, 0s)], :included) }

// Each price arrives after a delay, but it's known beforehand that there will be a record.
pub fn scheduled(delay: Duration, rule: Inclusion) -> Timing {
  Timing { ..Timing([("price", delay)], rule), timestamp_delay: -1h }
}

// Each value is available from its own time on, and the records' times a year before. So removing
// records shows no leak ahead of the columns' own.
pub fn by_calendar(names: [Text]) -> Timing {
  Timing { ..Timing(names.map(name => (name, 0s)), :included), timestamp_delay: -24h * 365 }
}

pub data BadReading {}

// Fails if a reading is missing, or has run backward since the one before.
pub fn check_meter(readings: [F64?], is_rising: Bool) {
  numbers = readings.map(cell => cell else fail BadReading {})
  for row in 1..numbers.size {
    (earlier, later) = (numbers[row - 1], numbers[row])
    if (is_rising and later < earlier) or (not is_rising and later > earlier) { fail BadReading {} }
  }
}

// The mean of the numbers that aren't missing.
pub fn mean(numbers: [F64?]) -> F64? {
  known = numbers.filter_map(number => number)
  if known.is_empty() { none } else { known.sum() / F64(known.size) }
}

// The mean and the standard deviation of the numbers that are present.
pub fn spread(numbers: [F64?]) -> (F64, F64)? {
  center = try mean(numbers)
  (center, (try mean(numbers.map(x => some(((try x) - center).powi(2))))).sqrt())
}

// Gives each record the mean of a column from `first` to `last` records after it.
pub fn window(table: Table, column: Str, first: Int, last: Int) -> List<F64?> {
  numbers = table.numbers(column)
  List.filled_by(numbers.size, row => {
    mean(numbers[(row + first).clamp(0, numbers.size)..(row + last + 1).clamp(0, numbers.size)])
  })
}

// An output with one column, and a record for each of the table's.
pub fn output(table: Table, numbers: [F64?]) -> Table {
  Table(table.times).with_numbers("out", numbers)
}

pub fn average(table: Table, first: Int, last: Int) -> Table {
  output(table, window(table, "price", first, last))
}

// The most common value that isn't missing. A tie goes to the smallest.
pub fn most_common(values: [Value]) -> Value {
  known = values.filter(value => value is not :missing)
  known.min_by(value => {
    (-known.count(other => other == value), value.to_number() else 0.0, "{value}")
  }) else :missing
}

// Fills each gap with the most common value up to `last` records after it, or in the whole table.
pub fn fill_gaps(table: Table, column: Str, last: Int?) -> Table {
  values = table.values(column)
  Table(table.times).with_values("out", List.filled_by(values.size, row => {
    if values[row] is not :missing { return values[row] }
    most_common(if last is some(offset) { values.first_items(row + offset + 1) } else { values })
  }))
}

// Gives each record 1 if a value from `first` to `last` records after it is a wanted one, or
// else 0.
pub fn occurs(table: Table, column: Str, wanted: [Value], first: Int, last: Int) -> Table {
  values = table.values(column)
  output(table, List.filled_by(values.size, row => {
    near = values[(row + first).clamp(0, values.size)..(row + last + 1).clamp(0, values.size)]
    if near.any(value => wanted.has(value)) { some(1.0) } else { 0.0 }
  }))
}

// A column of 0 and 1 for each value that's in a column.
pub fn encoded(table: Table, column: Str) -> Table {
  var flags = Map<Text, List<Value>>()
  for row, value in table.values(column) {
    if value is :missing { continue }
    flags.get_or_insert_by("{value}", () => List.filled(table.size(), Value.number(0.0)))[row] =
      :number(1.0)
  }

  var encoding = Table(table.times)
  for name, values in take flags { encoding = encoding.with_values(name, values) }
  encoding
}

// More records than any table here has.
pub const endless = 1_000_000
