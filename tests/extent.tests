// Short peeks are told from dependence on the entire dataset.
import lookahead { Options, Reach, Table, Timing, detect }
import ../src/samples { daily, day, days, wiggles }
import ./helpers/calculations { average, endless, mean, output, prices, prompt, scheduled, spread }
import ./helpers/filings { lagged }
import ./helpers/labels { allowing, label, late_market, later, market, peeks, price_to }
import ./helpers/reports { extents, only_leak }

type Summary = mean | largest | smallest | median | last | total_from_here

fn summarize(summary: Summary, table: Table) -> Table {
  numbers = table.numbers("price")
  sorted = numbers.filter_map(x => x).sorted_by(x => x)
  output(table, List.filled_by(table.size(), row => match summary {
    :mean => mean(numbers)
    :largest => sorted.last()
    :smallest => sorted.first()
    :median => sorted.get(sorted.size / 2)
    :last => numbers[numbers.size - 1]
    :total_from_here => numbers[row..].sum(x => x else 0.0)
  }))
}

test "a summary of the whole table depends on the whole dataset" {
  summary = each(Summary.all)
  leak = only_leak(detect(prices(12), prompt(), table => summarize(summary, table)))
  expect leak.reach == Reach { peek: 24h * 11, steps: 11, extent: :whole_dataset }
}

test "so does a median whose ties hide the last records" {
  table = daily("price", List.filled(12, some(5.0)))
  leak = only_leak(detect(table, prompt(), records => summarize(:median, records)))
  expect leak.reach.steps < 11 and leak.reach.extent == :whole_dataset
}

test "so does asking whether something will ever happen, even if it happens often" {
  report = detect(daily("price", [1.0, 9.0, 1.0, 9.0, 1.0, 9.0]), prompt(), table => {
    numbers = table.numbers("price")
    output(table, List.filled_by(table.size(), row => {
      if numbers[row..].any(cell => cell is some(x) and x > 5.0) { some(1.0) } else { 0.0 }
    }))
  })

  expect only_leak(report).reach.extent == :whole_dataset
}

// Gives each record 1 if a later price passes the test, or else 0.
fn ever(table: Table, passes: fn(F64?) -> Bool) -> Table {
  numbers = table.numbers("price")
  output(table, List.filled_by(table.size(), row => {
    if numbers[row + 1..].any(cell => passes(cell)) { some(1.0) } else { 0.0 }
  }))
}

data Negative {}

test "even if the calculation refuses the low prices that would put it off" {
  report = detect(prices(), prompt(), table => {
    if table.numbers("price").any(cell => cell is some(x) and x < 0.0) { fail Negative {} }
    ever(table, cell => cell is some(x) and x > 105.0)
  })

  expect only_leak(report).reach.extent == :whole_dataset and report.gaps.is_empty()
}

test "and so does asking whether a price will ever be inside a range, or outside it" {
  is_inside = each(true, false)
  report = detect(prices(), prompt(), table => {
    ever(table, cell => cell is some(x) and (95.0 < x < 105.0) == is_inside)
  })

  expect only_leak(report).reach.extent == :whole_dataset and report.gaps.is_empty()
}

test "or which of two limits it will reach first" {
  table = daily("price", List.filled_by(30, row => {
    some(0.01 * F64(row) + if row % 4 == 1 { 120.0 } else { 100.0 })
  }))

  report = detect(table, prompt(), records => {
    numbers = records.numbers("price")
    output(records, List.filled_by(numbers.size, row => {
      first = numbers[row + 1..].filter_map(x => x).first_where(x => not (90.0 < x < 110.0))
      if first is some(x) and x < 100.0 { some(-1.0) } else { 1.0 }
    }))
  })

  expect only_leak(report).reach.extent == :whole_dataset
}

test "or whether one will ever be missing" {
  var numbers = wiggles(30)
  for row in 5..30 by 6 { numbers[row] = none }
  report = detect(daily("price", numbers), prompt(), table => ever(table, cell => cell is none))
  expect only_leak(report).reach.extent == :whole_dataset and report.gaps.is_empty()
}

test "or whether the column's only price will ever come" {
  report = detect(daily("price", [none, 20.5]), prompt(), table => {
    ever(table, cell => cell == some(20.5))
  })

  expect only_leak(report).reach.extent == :whole_dataset
}

test "or whether one will ever be in a range that only a lucky alteration hits" (seed: Int) {
  report = detect(
    prices(8),
    prompt(),
    table => ever(table, cell => cell is some(x) and 120.0 < x < 130.0),
    Options { seed },
  )

  if report.verdict is :leaks(_) { expect only_leak(report).reach.extent == :whole_dataset }
}

test "but filling a gap from the next price is still a short peek" {
  var numbers = wiggles(30)
  numbers[10] = none
  report = detect(daily("price", numbers), prompt(), table => {
    cells = table.numbers("price")
    output(table, List.filled_by(cells.size, row => cells[row..].filter_map(x => x).first()))
  })

  expect only_leak(report).reach == Reach { peek: 24h, steps: 1, extent: :bounded }
}

test "a week's peek by other records doesn't hide a late gap that's filled with the whole mean" {
  var numbers = wiggles(30)
  numbers[26] = none
  report = detect(daily("price", numbers), prompt(), table => {
    cells = table.numbers("price")
    output(table, List.filled_by(cells.size, row => {
      mean(if cells[row] is none { cells[..] } else { cells[row..].first_items(8) })
    }))
  })

  expect only_leak(report).reach.extent == :whole_dataset
}

test "one cutoff near the end is enough to tell them apart" {
  options = Options { cutoffs: :at([day(28)]) }
  expect only_leak(
    detect(prices(), prompt(), table => summarize(:mean, table), options)
  ).reach.extent == :whole_dataset
  expect only_leak(detect(prices(), prompt(), table => average(table, 0, 1), options)).reach.extent
    == :to_end_of_data
}

test "a long window isn't the whole dataset" {
  leak = only_leak(detect(prices(), prompt(), table => average(table, 0, 28)))
  expect leak.reach == Reach { peek: 24h * 28, steps: 28, extent: :bounded }
}

test "nor is a delay that's longer than the table" {
  timing = scheduled(24h * 1000, :included)
  cutoff = each(day(0), day(500))
  report =
    detect(prices(), timing, table => average(table, 0, 0), Options { cutoffs: :at([cutoff]) })
  expect only_leak(report).reach.extent != :whole_dataset
}

test "nor is a short peek by outputs whose calendar runs on after the table" {
  count = each(25, 100)
  report = detect(prices(10), prompt(), table => {
    numbers = table.numbers("price")
    Table(days(count)).with_numbers("out", List.filled_by(count, row => try numbers.get(row + 1)))
  })

  expect only_leak(report).reach == Reach { peek: 24h, steps: 1, extent: :bounded }
  expect report.gaps.is_empty()
}

data TooLong {}

test "if a longer table is refused or ruled out, the peek is only known to reach the end" {
  extend = each(true, false)
  report = detect(
    prices(),
    prompt(),
    table => {
      expect extend or table.size() <= 30
      if table.size() > 30 { fail TooLong {} }
      summarize(:mean, table)
    },
    Options { extend },
  )

  expect only_leak(report).reach.extent == :to_end_of_data
  expect report.gaps.has(:whole_dataset) == extend
}

// Treats each label by 3 deviations of the prices up to `last` records after its own.
fn judged(table: Table, is_flag: Bool, last: Int) -> Table {
  (prices, labels) = (table.numbers("price"), later(table, "price", 5))
  of_all = spread(prices)
  label(table, List.filled_by(table.size(), row => {
    price = try labels[row]
    (center, deviation) = try if last == endless { of_all } else { spread(prices[..=row + last]) }
    (low, high) = (center - 3.0 * deviation, center + 3.0 * deviation)
    some(if is_flag { F64(Int(price > high)) } else { price.clamp(low, high) })
  }))
}

test "a label that's clipped or flagged by all of the prices depends on the whole dataset" {
  is_flag = each(false, true)
  report = detect(
    market(each(60, 80)),
    prompt(),
    table => judged(table, is_flag, endless),
    allowing(24h * 5),
  )
  expect only_leak(report).input == :column("price") and report.allowed.is_empty()
  expect only_leak(report).reach.extent == :whole_dataset
}

test "so does one that's clipped by all of them, if a price is late" {
  report = detect(
    late_market(60, 30, 3.0),
    Timing { ..lagged("price"), timestamp_delay: 0s },
    table => judged(table, false, endless),
    allowing(24h * 30),
  )

  expect extents(report) == [(:column("price"), :whole_dataset)] and report.allowed.is_empty()
}

test "one that's clipped by the prices so far is allowed" {
  report = detect(market(60), prompt(), table => judged(table, false, 0), allowing(24h * 5))
  expect report.verdict is :no_leak_found and peeks(report.allowed) == [price_to("next5", 5)]
}
