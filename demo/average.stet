// README.md's first example.
import lookahead { Table, Timing, detect }

// A centered average, which reads tomorrow's price.
fn smooth(records: Table) -> Table {
  prices = records.numbers("price")
  averages = List.filled_by(prices.size, day => {
    if day == 0 or day == prices.size - 1 { return none }
    some(((try prices[day - 1]) + (try prices[day]) + (try prices[day + 1])) / 3.0)
  })

  Table(records.times).with_numbers("average", averages)
}

fn main() -> u8 {
  days = List.filled_by(6, day => Moment.epoch() + 24h * day)
  records = Table(days).with_numbers("price", [3.0, 6.0, 9.0, 6.0, 12.0, 15.0])

  // A price is available 0s after its record's time, and one exactly at the cutoff counts.
  report = detect(records, Timing([("price", 0s)], :included), smooth)
  Console.print("{report}")
  if report.verdict is :no_leak_found { 0 } else { 1 }
}
