// Times the detector on a large table. The arguments are its numbers of records and columns.
import lookahead { Table, Timing, detect }
import random

fn noise(records: Size, columns: Size) -> Table {
  var rng = random.new(1)
  var table = Table(List.filled_by(records, row => Moment.epoch() + 1m * row))
  for column in 0..columns {
    table = table.with_numbers("x{column}", List.filled_by(records, _ => some(rng.normal())))
  }

  table
}

// Each record's value from `offset` records later, and its share of the total so far or in all.
fn features(table: Table, offset: Int, is_total_of_all: Bool) -> Table {
  numbers = table.numbers("x0")
  weights = table.numbers("x1").map(weight => (weight else 0.0).abs())
  whole = weights.sum()
  var so_far = 0.0
  Table(table.times)
    .with_numbers("shifted", List.filled_by(numbers.size, row => try numbers.get(row + offset)))
    .with_numbers("share", weights.map(weight => {
      so_far += weight
      some(weight / if is_total_of_all { whole } else { so_far })
    }))
}

// Times a clean check in which one more column is a lag of 1 to 9 minutes, first as an input like
// any other and then as the delay column of the rest.
fn compare_delays(records: Size, columns: Size) {
  var rng = random.new(2)
  values = noise(records, columns)
  table = values.with_numbers("lag", values.times.map(_ => some(1.0 + 8.0 * rng.float())))
  fixed = Timing {
    ..Timing(table.columns.map(column => (column.name, 9m)), :included),
    timestamp_delay: 0s,
  }

  var varying = Timing { ..fixed, delays: Map() }
  for column in values.columns { varying = varying.with_delay_column(column.name, "lag", 1m) }
  for (kind, timing) in [("fixed delays", fixed), ("a delay column", varying)] {
    Console.print("With {kind}:")
    time_check(table, timing, given => {
      numbers = given.numbers("x0")
      Table(given.times)
        .with_numbers("old", List.filled_by(numbers.size, row => try numbers.get(row - 9)))
    })
  }
}

fn time_check<E>(table: Table, timing: Timing, calculate: fn(Table) -> Table fails E) {
  start = Clock.monotonic()
  var runs = 0
  report = detect(table, timing, records => {
    runs += 1
    calculate(records)
  })

  Console.print("{report}\n{runs} runs in {Clock.monotonic() - start}")
}

fn main() -> u8 {
  sizes = Env.args().filter_map(arg => Size.of(try arg.to_int()))
  if not (sizes is [_, (2..)]) {
    Log.line("usage: bench RECORDS COLUMNS, with at least 2 columns")
    return 2
  }

  table = noise(sizes[0], sizes[1])
  timing = Timing(table.columns.map(column => (column.name, 0s)), :included)
  for (offset, is_total_of_all) in [(-5, false), (5, true)] {
    time_check(table, timing, records => features(records, offset, is_total_of_all))
  }

  compare_delays(sizes[0], sizes[1])
  0
}
