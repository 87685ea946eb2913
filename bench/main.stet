// Times the detector on a large table. The arguments are its numbers of records and columns.
import lookahead { Table, Timing, detect }
import random

fn noise(records: Size, columns: Size) -> Table {
  var rng = random.new(1)
  var table = Table(List.filled_by(records, row => Moment.epoch() + 1m * row))
  for column in 0..columns {
    table = table.with_numbers("x{column}", List.filled_by(records, _ => some(rng.normal())))
  }

  table
}

// Each record's value from `offset` records later, and its share of the total so far or in all.
fn features(table: Table, offset: Int, is_total_of_all: Bool) -> Table {
  numbers = table.numbers("x0")
  weights = table.numbers("x1").map(weight => (weight else 0.0).abs())
  whole = weights.sum()
  var so_far = 0.0
  Table(table.times)
    .with_numbers("shifted", List.filled_by(numbers.size, row => try numbers.get(row + offset)))
    .with_numbers("share", weights.map(weight => {
      so_far += weight
      some(weight / if is_total_of_all { whole } else { so_far })
    }))
}

fn main() -> u8 {
  sizes = Env.args().filter_map(arg => Size.of(try arg.to_int()))
  if not (sizes is [_, (2..)]) {
    Log.line("usage: bench RECORDS COLUMNS, with at least 2 columns")
    return 2
  }

  table = noise(sizes[0], sizes[1])
  timing = Timing(table.columns.map(column => (column.name, 0s)), :included)
  for (offset, is_total_of_all) in [(-5, false), (5, true)] {
    start = Clock.monotonic()
    var runs = 0
    report = detect(table, timing, records => {
      runs += 1
      features(records, offset, is_total_of_all)
    })

    Console.print("{report}\n{runs} runs in {Clock.monotonic() - start}")
  }

  0
}
