// A label that's meant to look ahead, and has an allowance for it.
import lookahead { Options, Table, Timing, detect }

// Yesterday's price is a feature, and the price five days later is the label.
fn training_set(records: Table) -> Table {
  prices = records.numbers("price")
  Table(records.times)
    .with_numbers("yesterday", List.filled_by(prices.size, day => try prices.get(day - 1)))
    .with_numbers("next5", List.filled_by(prices.size, day => try prices.get(day + 5)))
}

fn main() {
  days = List.filled_by(20, day => Moment.epoch() + 24h * day)
  records = Table(days).with_numbers("price", List.filled_by(20, day => some(F64(day) + 0.5)))

  options = Options { allowances: [("next5", 24h * 5)] }
  Console.print("{detect(records, Timing([("price", 0s)], :included), training_set, options)}")
}
