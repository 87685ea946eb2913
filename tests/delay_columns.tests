// Values that arrive late, each by its own record's delay.
import lookahead { Options, Perturbation, Reach, Table, Timing, detect }
import ../src/samples { daily, day, days }
import ./helpers/calculations { check_meter, output }
import ./helpers/filings {
  arrivals, earlier_sales, lagged, latest_sales, sales_table, sales_timing, sales_with_lags,
}
import ./helpers/reports { blamed, leaks, only_leak }

test "a calculation that waits for each figure is clean" {
  report = detect(sales_table(), sales_timing(), table => latest_sales(table, :included))
  expect report.verdict is :no_leak_found and report.gaps.is_empty()
}

test "the inclusion rule applies to each arrival, and to its delay" {
  timing = sales_timing(:excluded)
  report = detect(sales_table(), timing, table => latest_sales(table, :included))
  expect leaks(report).map(leak => (leak.input, leak.reach.peek))
    == [(:column("sales"), 0s), (:column("lag"), 0s)]
  expect detect(sales_table(), timing, table => latest_sales(table, :excluded)).verdict
    is :no_leak_found
}

test "one that assumes the usual delay peeks until the late figure arrives, in any unit" {
  (per_day, unit) = each((1.0, 24h), (24.0, 1h))
  table = sales_with_lags(sales_table().numbers("lag").filter_map(lag => (try lag) * per_day))
  leak =
    only_leak(detect(table, sales_timing().with_delay_column("sales", "lag", unit), earlier_sales))
  expect leak.input == :column("sales") and leak.witness.difference.time == day(7)
  expect leak.reach == Reach { peek: 180h, steps: 8, extent: :bounded }
}

test "it's clean if no figure is late" {
  expect detect(sales_table(2.0), sales_timing(), earlier_sales).verdict is :no_leak_found
}

// Each record's own lag. It also checks that no lag has been made invalid or shorter.
fn own_lag(table: Table) -> Table {
  lags = table.numbers("lag")
  if table.times[..] == days(20) {
    for row, real in sales_table().numbers("lag") {
      expect lags[row] is some(lag) and lag.is_finite() and real is some(least) and lag >= least
    }
  }

  output(table, lags)
}

fn with_fixed_lag(delay: Duration) -> Timing {
  Timing { ..sales_timing(), delays: Map.of_pairs([("lag", delay)]) }
}

test "knowing that a filing will be late is a leak, whichever perturbations are chosen" {
  perturbations: List<Perturbation> = each(Options {}.perturbations, [:lowered], [:blanked], [])
  timing = each(sales_timing(), with_fixed_lag(24h * 30))
  leak = only_leak(detect(sales_table(), timing, own_lag, Options { perturbations }))
  expect leak.input == :column("lag") and leak.reach.peek == 228h and leak.reach.extent == :bounded
}

test "unless the lags are published beforehand" {
  expect detect(sales_table(), with_fixed_lag(-24h * 365), own_lag).verdict is :no_leak_found
}

data BadLag {}

test "a calculation that limits the lags is still tested, unless none could be longer" {
  limit = each(2.0, 9.5)
  report = detect(sales_table(limit, 19), sales_timing(), table => {
    if table.numbers("lag").any(lag => lag is some(days) and days > limit) { fail BadLag {} }
    latest_sales(table, :included)
  })

  expect report.gaps == if limit == 2.0 { [:refused_column("lag", days(20))] } else { [] }
}

// Records on these days, each with its lag, and its position plus 0.5 in the named column.
fn numbered(name: Str, records: [(Int, F64)]) -> Table {
  Table(records.map(record => day(record.0)))
    .with_numbers(name, List.filled_by(records.size, row => some(F64(row) + 0.5)))
    .with_numbers("lag", records.map(record => some(record.1)))
}

fn distinct_times(table: Table) -> List<Moment> { Set.of(table.times).keys() }

// Day 3 has a second order, which comes 4 days late.
fn orders() -> Table {
  var records = List.filled_by(10, number => (number, 0.0))
  records.insert(4, (3, 4.0))
  numbered("amount", records)
}

fn counts(table: Table, stamps: [Moment]) -> Table {
  times = distinct_times(table)
  Table(times)
    .with_numbers("orders", times.map(now => some(F64(stamps.count(time => time == now)))))
}

test "a late record is withheld from the middle of the table" {
  report = detect(orders(), lagged("amount"), table => counts(table, table.times))
  expect blamed(report) == [(:records, :column("orders"))]
  leak = only_leak(report)
  expect leak.reach == Reach { peek: 96h, steps: 4, extent: :bounded }
  expect leak.witness.altered.times[..] == days(7)
  expect leak.witness.altered.numbers("amount") == [0.5, 1.5, 2.5, 3.5, 5.5, 6.5, 7.5]
}

test "counting orders as they arrive is clean" {
  expect detect(orders(), lagged("amount"), table => counts(table, arrivals(table))).verdict
    is :no_leak_found
}

test "a revised figure leaks, and the first one doesn't" {
  is_revised = each(true, false)
  figures = numbered("figure", [0, 10, 20, 30].flat_map(number => [(number, 3.0), (number, 25.0)]))
  report = detect(figures, lagged("figure"), table => {
    times = distinct_times(table)
    Table(times.map(time => time + 72h)).with_numbers("out", times.map(now => {
      row = if is_revised {
        table.times.find_last_where(time => time == now)
      } else {
        table.times.find(now)
      }

      table.numbers("figure")[try row]
    }))
  })

  if is_revised {
    leak = only_leak(report)
    expect leak.input == :column("figure") and leak.reach.peek == 24h * 22
    expect leak.reach.extent == :bounded
  } else {
    expect report.verdict is :no_leak_found
  }
}

// Whether both columns will be huge in a filing that arrives tomorrow.
fn both_huge_tomorrow(table: Table) -> Table {
  (sales, costs, dues) = (table.numbers("sales"), table.numbers("costs"), arrivals(table))
  output(table, table.times.map(now => {
    row = dues.find(now + 24h) else return some(0.0)
    some(F64(Int(is_huge(sales[row]) and is_huge(costs[row]))))
  }))
}

fn is_huge(number: F64?) -> Bool { number is some(x) and x > 500.0 }

test "longer delays don't hide a leak of other columns together" {
  table = sales_table().with_numbers("costs", sales_table().numbers("sales"))
  timing = sales_timing().with_delay_column("costs", "lag", 24h)
  leak = only_leak(detect(table, timing, both_huge_tomorrow))
  expect leak.input == :columns(["sales", "costs"]) and leak.reach.peek == 24h
}

test "a column may leak only together with its delay" {
  leak = only_leak(detect(sales_table(), sales_timing(), table => {
    (sales, lags) = (table.numbers("sales"), table.numbers("lag"))
    output(table, List.filled_by(sales.size, row => {
      some(F64(Int(is_huge(sales[row]) and is_huge(lags[row]))))
    }))
  }))

  expect leak.input == :columns(["sales", "lag"]) and leak.reach.peek == 228h
}

test "a meter whose readings arrive in order is tested like any other" {
  table = sales_with_lags(List.filled_by(20, row => 2.0 + F64(row % 2) / 2.0))
  leak = only_leak(detect(table, sales_timing(), records => {
    check_meter(records.numbers("sales"), true)
    earlier_sales(records)
  }))

  expect leak.input == :column("sales")
  expect leak.reach == Reach { peek: 12h, steps: 1, extent: :bounded }
}

test "one whose late reading is read too soon is never called clean" {
  report = detect(sales_table(each(3.0, 9.5, 100.0), each(0..18)), sales_timing(), records => {
    check_meter(records.numbers("sales"), true)
    earlier_sales(records)
  })

  expect report.verdict is :leaks(_) | :inconclusive
}

data Unexpected {}

test "a peek isn't bounded if the next arrival can't be altered first, wherever its record is" {
  // Day 1's sales arrive on day 10, straight after day 5's, and may not change unless those do.
  table = sales_with_lags([2.0, 9.0, 2.0, 2.0, 2.0, 4.0, 2.0, 4.0])
  report = detect(table, sales_timing(), records => {
    sales = records.numbers("sales")
    if sales[1] != 1.5 and sales[5] == 5.5 { fail Unexpected {} }
    Table([day(7)]).with_numbers("out", [sales[5]])
  })

  expect only_leak(report).reach == Reach { peek: 48h, steps: 2, extent: :refused_beyond }
}

test "a figure that hasn't come yet is a missing value with a long delay" {
  var sales = sales_table().numbers("sales")
  sales[5] = none
  table = daily("sales", sales).with_numbers("lag", sales_table(36_500.0).numbers("lag"))
  expect detect(table, sales_timing(), records => latest_sales(records, :included)).verdict
    is :no_leak_found
  expect only_leak(detect(table, sales_timing(), earlier_sales)).reach.extent == :to_end_of_data
}
