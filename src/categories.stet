// Decides which numbers are treated as categories, such as stores, and not as measurements.
//
// A calculation may make a column for each category, so a new number in every record would take the
// square of the table's size. Equal categories get the same outlier instead, as text does.
import ./availability { Timing }
import ./tables { Table }

// The columns that are treated as categories.
pub type Categories { columns: Set<Text> = Set() }

// No columns at all.
pub fn Categories.new() -> Categories { Categories {} }

// The columns that have at most half as many numbers as there are records.
pub fn Categories.of(table: Table, timing: Timing) -> Categories {
  repeating = table.columns.filter(column => {
    if timing.is_delay_column(column.name) { return false }
    distinct = Set.of(column.values.filter_map(value => (try value.to_number()).bits()))
    0 < 2 * distinct.size <= table.size()
  })

  Categories { columns: Set.of(repeating.map(column => column.name)) }
}

// Of columns that are altered together, it's all or none, so that they keep their relations.
pub fn Categories.among(self, names: [Text]) -> Categories {
  if names.any(name => @columns.has(name)) {
    Categories { columns: Set.of(names) }
  } else {
    Categories {}
  }
}

// How many records at the start of a future get draws of their own, even if they may be categories.
// Counts repeat too, and a peek at one is measured by altering from just where it ends.
const own_draws = 8

// Which of one column's rows are treated as categories, when its future is altered.
pub fn Categories.rows(
  self,
  column: Str,
  size: Size,
  is_in_future: fn(Int) -> Bool,
) -> CategoryRows {
  if not @columns.has(column) { return :no_rows }

  var passed = 0
  for row in 0..size {
    if not is_in_future(row) { continue }
    if passed == own_draws { return :from(row) }
    passed += 1
  }

  :no_rows
}

pub type CategoryRows = no_rows | from(Size)

pub fn CategoryRows.has(self, row: Int) -> Bool { self is :from(first) and row >= first }
