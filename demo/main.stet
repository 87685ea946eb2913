// A shop's daily figures have three leaks. This finds them, and then checks the mended figures.
import lookahead { Table, Timing, detect }
import time

fn shop_records() -> Table {
  start = time.Date.of(2026, 3, 2) else panic("that's a date")
  Table(List.filled_by(14, day => start.start_of_day() + 24h * day))
    .with_numbers(
      "sales",
      [12, 15, 9, 18, 24, 30, 21, 15, 12, 18, 21, 27, 33, 24].map(n => some(F64(n))),
    )
    .with_numbers("refunds", [1, 0, 2, 1, 3, 0, 4, 2, 1, 0, 2, 5, 1, 3].map(n => some(F64(n))))
}

// The total of the rows from `first` to `last`, or none if any of them is absent or missing.
fn total(numbers: [F64?], first: Int, last: Int) -> F64? {
  if first < 0 or last >= numbers.size { return none }
  var sum = 0.0
  for number in numbers[first..=last] { sum += try number }
  sum
}

fn first_draft(records: Table) -> Table {
  sales = records.numbers("sales")
  refunds = records.numbers("refunds")
  days = records.size()
  Table(records.times)
    .with_numbers("trend", List.filled_by(days, day => (try total(sales, day - 1, day + 1)) / 3.0))
    .with_numbers(
      "share",
      List.filled_by(days, day => (try sales[day]) / (try total(sales, 0, days - 1))),
    )
    .with_numbers("net", List.filled_by(days, day => (try sales[day]) - (try refunds[day])))
}

fn mended(records: Table) -> Table {
  sales = records.numbers("sales")
  refunds = records.numbers("refunds")
  days = records.size()
  Table(records.times)
    .with_numbers("trend", List.filled_by(days, day => (try total(sales, day - 2, day)) / 3.0))
    .with_numbers(
      "share",
      List.filled_by(days, day => (try sales[day]) / (try total(sales, 0, day))),
    )
    .with_numbers(
      "net",
      List.filled_by(days, day => (try sales[day]) - (try total(refunds, day - 2, day - 2))),
    )
}

fn main() {
  // Sales are known at once, but a day's refunds take two more days to come in.
  timing = Timing([("sales", 0s), ("refunds", 48h)], :included)

  report = detect(shop_records(), timing, first_draft)
  Console.print("{report}")

  if report.verdict is :leaks(leaks)
      and leaks.first_where(leak => leak.output == :column("trend")) is some(leak) {
    Console.print("\nThe two datasets that show the trend's leak begin:")
    Console.print("{leak.witness.original.first_records(4)}")
    Console.print("{leak.witness.altered.first_records(4)}")
  }

  Console.print("After mending: {detect(shop_records(), timing, mended)}")
}
