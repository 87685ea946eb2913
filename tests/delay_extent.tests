// A long delay isn't dependence on the whole dataset.
import lookahead { Options, Table, Timing, detect }
import ../src/samples { daily, day, days }
import ./helpers/calculations { mean, most_common, output, window }
import ./helpers/filings {
  arrivals, earlier_sales, lagged, sales_table, sales_timing, sales_with_lags,
}
import ./helpers/reports { extents, leaks, only_leak }

test "a figure that comes long after the table's end is a long peek, and no more" {
  report = detect(sales_table(100.0), sales_timing(), earlier_sales)
  expect extents(report) == [(:column("sales"), :to_end_of_data)] and report.gaps.is_empty()
  expect only_leak(report).reach.peek == 24h * 98
}

test "that holds wherever the straggler is" {
  report = detect(sales_table(100.0, each(0, 17)), sales_timing(), earlier_sales)
  expect extents(report) == [(:column("sales"), :to_end_of_data)]
}

test "a mean of all the sales, or of all the lags, depends on the whole dataset" {
  name = each("sales", "lag")
  report = detect(sales_table(each(9.5, 100.0)), sales_timing(), table => {
    output(table, table.times.map(_ => mean(table.numbers(name))))
  })

  expect extents(report) == [(:column(name), :whole_dataset)]
}

test "outputs that are stamped on arrival don't bring the far records near" {
  report = detect(sales_table(100.0, 0), sales_timing(), table => {
    Table(arrivals(table)).with_numbers("out", window(table, "sales", 1, 1))
  })

  expect extents(report) == [(:column("sales"), :bounded)]
}

test "the next figure to arrive is a short peek" {
  report = detect(sales_table(), sales_timing(), table => {
    dues = arrivals(table)
    rows = List.filled_by(table.size(), row => row)
    output(table, table.times.map(now => {
      table.numbers("sales")[try rows.filter(row => dues[row] > now).min_by(row => dues[row])]
    }))
  })

  expect extents(report) == [(:column("sales"), :bounded), (:column("lag"), :bounded)]
}

test "the shortest lag of all, or whether a filing is ever on time, depends on the whole dataset" {
  allowed = each(none, some(2.0), some(5.0))
  report = detect(sales_table(), sales_timing(), table => {
    shortest = table.numbers("lag").filter_map(lag => lag).min()
    answer = if allowed is some(days) {
      shortest.map(lag => F64(Int(lag <= days)))
    } else {
      shortest
    }

    output(table, table.times.map(_ => answer))
  })

  expect extents(report) == [(:column("lag"), :whole_dataset)]
}

test "the wait for the next few arrivals doesn't, however late a straggler is" {
  skipped = each(0, 2, 15)
  report = detect(sales_table(each(2.0, 9.5, 30.0, 100.0)), sales_timing(), table => {
    dues = arrivals(table).sorted()
    output(table, table.times.map(now => {
      some(((try dues.filter(due => due > now).get(skipped)) - now).float_seconds())
    }))
  })

  expect only_leak(report).input == :column("lag")
  expect only_leak(report).reach.extent != :whole_dataset
}

test "nor does an output that's stamped on an arrival long before its record's time" {
  table = Table([day(0), day(1), day(1)])
    .with_numbers("sales", [0.5, 1.5, 2.5])
    .with_numbers("lag", [0.0, 0.0, -3.0])
  report = detect(table, sales_timing(:excluded), records => {
    Table(arrivals(records)).with_numbers("out", window(records, "sales", 1, 1))
  })

  expect leaks(report)[0].input == :column("sales")
  expect leaks(report).all(leak => leak.reach.extent != :whole_dataset)
}

fn known_on_time(column: Str) -> Timing { Timing { ..lagged(column), timestamp_delay: 0s } }

test "one very late rating doesn't make the most common one a short peek" {
  lag = each(60.0, 70.0, 100.0, 200.0, 36_500.0)
  table = daily(
    "rating",
    List.filled_by(20, row => some([4.0, 4.0, 4.0, 4.0, 3.0, 4.0, 4.0, 4.0, 4.0, 5.0][row % 10])),
  ).with_numbers("lag", List.filled_by(20, row => some(if row == 10 { lag } else { 0.0 })))
  report = detect(
    table,
    known_on_time("rating"),
    records => Table(days(365))
      .with_values("y", List.filled(365, most_common(records.values("rating")))),
    Options { allowances: [("y", 24h * 30)] },
  )

  expect extents(report) == [(:column("rating"), :whole_dataset)]
}

// For each day of a calendar, the total of the sales that have arrived by the next.
fn total_by_tomorrow(table: Table, calendar: Size) -> Table {
  (sales, dues) = (table.numbers("sales"), arrivals(table))
  var total = 0.0
  var waiting = List.filled_by(table.size(), row => row).sorted_by(row => dues[row]).reversed()
  Table(days(calendar)).with_numbers("y", days(calendar).map(now => {
    while waiting.last() is some(row) and dues[row] <= now + 24h {
      total += sales[row] else 0.0
      _ = waiting.pop()
    }

    some(total)
  }))
}

fn check_peeks_a_day(table: Table, calendar: Size) {
  timing = known_on_time("sales")
  report = detect(table, timing, records => total_by_tomorrow(records, calendar))
  expect extents(report) == [(:column("sales"), :bounded), (:column("lag"), :bounded)]
  expect leaks(report).all(leak => leak.reach.peek == 24h) and report.gaps.is_empty()

  options = Options { allowances: [("y", 24h)] }
  expect detect(table, timing, records => total_by_tomorrow(records, calendar), options).verdict
    is :no_leak_found
}

test "a figure that hasn't come yet doesn't make a day's peek depend on the whole dataset" {
  table = sales_table(36_500.0, 10, each(90, 92, 120, 180))
  var sales = table.numbers("sales")
  sales[10] = none
  check_peeks_a_day(daily("sales", sales).with_numbers("lag", table.numbers("lag")), 365)
}

test "nor does one that comes on the calendar's last day" {
  lag = each(55, 60, 100)
  check_peeks_a_day(sales_table(F64(lag), 10, 30), 10 + lag + 1)
}

test "a calendar that reads one late record by its time has no gap, whichever record it is" {
  report = detect(
    sales_table(45.0, each(3..12), 12),
    known_on_time("sales"),
    table => {
      sales = table.numbers("sales")
      Table(days(150)).with_numbers("y", List.filled_by(150, row => try sales.get(row + 3)))
    },
    Options { cutoffs: :spread(16), seed: each(0..4) },
  )

  expect only_leak(report).reach.extent != :whole_dataset and report.gaps.is_empty()
}

test "a calendar's short peek isn't endless if every value is later than the table is long" {
  timing = each(known_on_time("sales"), Timing {
    ..Timing([("sales", 2400h), ("lag", 0s)], :included),
    timestamp_delay: 0s,
  })

  report = detect(
    sales_with_lags(List.filled(10, 100.0)),
    timing,
    table => {
      sales = table.numbers("sales")
      Table(days(150)).with_numbers("y", List.filled_by(150, row => try sales.get(row + 1)))
    },
    Options { cutoffs: :at([day(0)]) },
  )

  expect extents(report) == [(:column("sales"), :bounded)] and report.gaps.is_empty()
}
