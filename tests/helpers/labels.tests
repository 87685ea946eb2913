// A market whose prices rise by 1 each day, and a label `next5` that looks ahead in it.
import lookahead { Input, Leak, Options, Output, Table, Timing }
import ../../src/samples { daily }

// Numbers that rise by 1 on each day.
pub fn rising(first: F64, count: Size = 20) -> List<F64?> {
  List.filled_by(count, day => some(first + F64(day)))
}

pub fn market(count: Size = 20) -> Table { daily("price", rising(0.5, count)) }

pub fn with_volume() -> Table { market().with_numbers("volume", rising(100.25)) }

pub fn volume_timing(delay: Duration) -> Timing {
  Timing([("price", 0s), ("volume", delay)], :included)
}

// Each record's value from `offset` records later.
pub fn later(table: Table, column: Str, offset: Int) -> List<F64?> {
  numbers = table.numbers(column)
  List.filled_by(numbers.size, row => try numbers.get(row + offset))
}

pub fn label(table: Table, numbers: [F64?]) -> Table {
  Table(table.times).with_numbers("next5", numbers)
}

pub fn next5(table: Table) -> Table { label(table, later(table, "price", 5)) }

pub fn allowing(allowance: Duration) -> Options { Options { allowances: [("next5", allowance)] } }

// What each leak is from and to, and its peek in days, which has to be bounded.
pub fn peeks(found: [Leak]) -> List<(Input, Output, Int)> {
  expect found.all(leak => leak.reach.extent == :bounded and leak.reach.peek % 24h == 0s)
  found.map(leak => (leak.input, leak.output, leak.reach.peek / 24h))
}

pub fn price_to(column: Str, days: Int) -> (Input, Output, Int) {
  (:column("price"), :column(column), days)
}

// One day's price is late by so many days, and the others are on time.
pub fn late_market(count: Size, late_day: Int, lag: F64) -> Table {
  lags = List.filled_by(count, row => some(if row == late_day { lag } else { 0.0 }))
  market(count).with_numbers("lag", lags)
}
