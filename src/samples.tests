// Helpers that the tests share.
import ./tables { Table }

// What a calculation fails with, when it won't take a table.
pub data Refusal {}

pub fn day(number: Int) -> Moment { Moment.epoch() + 24h * number }

pub fn days(count: Size) -> List<Moment> { List.filled_by(count, number => day(number)) }

// A table with one column, and a record on each day from day 0.
pub fn daily(name: Str, numbers: [F64?]) -> Table {
  Table(days(numbers.size)).with_numbers(name, numbers)
}

// Numbers that vary without a pattern, and are never equal.
pub fn wiggles(count: Size) -> List<F64?> {
  List.filled_by(count, at => some(100.0 + 10.0 * F64(at * at).sin()))
}
