// A filing that's later than the calculation assumes, by its delay column.
import lookahead { Table, Timing, detect }

// Assumes that every filing is in after two days.
fn reported(records: Table) -> Table {
  sales = records.numbers("sales")
  Table(records.times)
    .with_numbers("reported", List.filled_by(sales.size, day => try sales.get(day - 2)))
}

fn main() {
  days = List.filled_by(8, day => Moment.epoch() + 24h * day)
  records = Table(days)
    .with_numbers("sales", [10.5, 12.0, 11.5, 14.0, 13.5, 15.0, 12.5, 16.0])
    .with_numbers("lag", [2.0, 2.0, 5.0, 2.0, 1.0, 2.0, 2.0, 2.0])

  // Sales arrive `lag` days after their record's time. It's known that each day has a record.
  calendar = Timing { ..Timing([], :included), timestamp_delay: 0s }
  timing = calendar.with_delay_column("sales", "lag", 24h)
  Console.print("{detect(records, timing, reported)}")
}
