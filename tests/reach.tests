// How far a leak peeks.
import lookahead { Inclusion, Options, Reach, Report, Table, Timing, detect }
import ../src/samples { Refusal, daily, day, wiggles }
import ./helpers/calculations {
  average, by_calendar, mean, output, prices, prompt, scheduled, window,
}
import ./helpers/filings { lagged }
import ./helpers/labels { allowing, late_market, next5, peeks, price_to }
import ./helpers/reports { blamed, leaks, only_leak }

test "a centered average peeks by half of its width" {
  half = each(1, 2, 7)
  leak = only_leak(detect(prices(), prompt(), table => average(table, -half, half)))
  expect leak.reach == Reach { peek: 24h * half, steps: half, extent: :bounded }
}

test "the witness alters only what's as far away as the peek" {
  witness = only_leak(detect(prices(), prompt(), table => average(table, -3, 3))).witness
  expect witness.difference.time == day(0)
  expect witness.altered.records()[..3] == prices().records()[..3]
  expect witness.altered.records()[3] != prices().records()[3]
}

test "a peek includes the input's delay" {
  rule = each(Inclusion.all)
  timing = scheduled(48h, rule)
  leak = only_leak(detect(prices(), timing, table => average(table, 0, 1)))
  expect leak.reach
    == Reach { peek: 72h, steps: if rule == :included { 3 } else { 4 }, extent: :bounded }
}

test "using a value at an excluded cutoff is a peek of no time, and one step" {
  leak = only_leak(detect(prices(), scheduled(0s, :excluded), table => average(table, 0, 0)))
  expect leak.reach == Reach { peek: 0s, steps: 1, extent: :bounded }
}

test "with uneven times, the longest peek is reported" {
  table = Table([3, 4, 5, 8, 9, 10].map(day)).with_numbers("price", wiggles(6))
  leak = only_leak(detect(table, prompt(), records => average(records, 1, 1)))
  expect leak.reach == Reach { peek: 72h, steps: 1, extent: :bounded }
  expect leak.witness.difference.time == day(5)
}

test "a short peek is bounded even if its longest gap is the last" {
  table = Table([3, 4, 5, 8].map(day)).with_numbers("price", wiggles(4))
  leak = only_leak(detect(table, prompt(), records => average(records, 1, 1)))
  expect leak.reach == Reach { peek: 72h, steps: 1, extent: :bounded }
}

test "a weekly mean peeks from the week's first day to its last, wherever the cutoff is" {
  cutoff = day(each(7..13))
  report = detect(
    prices(),
    prompt(),
    table => {
      weeks = table.numbers("price").chunks(7).map(week => mean(week))
      output(table, List.filled_by(table.size(), row => weeks[row / 7]))
    },
    Options { cutoffs: :at([cutoff]) },
  )

  expect only_leak(report).reach == Reach { peek: 24h * 6, steps: 6, extent: :bounded }
}

test "a peek that's cut off by the end of the data says so" {
  report = detect(
    prices(),
    prompt(),
    table => output(table, window(table, "price", 0, 5)),
    Options { cutoffs: :at([day(28)]) },
  )
  expect only_leak(report).reach.extent == :to_end_of_data
}

fn eight_weeks() -> Table {
  daily("price", List.filled_by(56, day => some(F64(day) + 0.5)))
}

test "a peek at the records isn't bounded if one more record was refused" {
  report = detect(
    eight_weeks(),
    prompt(),
    table => {
      if table.size() % 7 != 0 { fail Refusal {} }
      output(table, List.filled_by(table.size(), row => some(F64(Int(row + 20 < table.size())))))
    },
    Options { cutoffs: :at([day(6)]) },
  )

  expect blamed(report) == [(:records, :column("out"))]
  expect only_leak(report).reach == Reach { peek: 24h * 7, steps: 7, extent: :refused_beyond }
  expect "{only_leak(report).reach}"
    == "peeks at least 7 days (7 steps) ahead, and the calculation refused what would have shown more"
}

// Fails unless the first price that isn't the real one is at the start of a week.
fn check_restated_by_week(table: Table) {
  (prices, real) = (table.values("price"), eight_weeks().values("price"))
  first = List.filled_by(prices.size, row => prices[row] == real[row % 56]).find(false) else 0
  if first % 7 != 0 { fail Refusal {} }
}

test "nor is a peek at a column, if every alteration from the next record on was refused" {
  report = detect(
    eight_weeks(),
    by_calendar(["price"]),
    table => {
      check_restated_by_week(table)
      average(table, 0, 20)
    },
    Options { cutoffs: :at([day(6)]) },
  )

  expect blamed(report) == [(:column("price"), :column("out"))]
  expect only_leak(report).reach == Reach { peek: 24h * 7, steps: 7, extent: :refused_beyond }
}

test "dependence on the whole dataset comes before that" {
  report = detect(
    eight_weeks(),
    prompt(),
    table => {
      check_restated_by_week(table)
      average(table, 0, 1000)
    },
    Options { cutoffs: :at([day(6)]) },
  )

  expect only_leak(report).reach.extent == :whole_dataset
}

test "even if it's a later output that depends on it" {
  report = detect(
    eight_weeks(),
    by_calendar(["price"]),
    table => {
      check_restated_by_week(table)
      var means = window(table, "price", 0, 20)
      means[50] = mean(table.numbers("price"))
      output(table, means)
    },
    Options { cutoffs: :at([day(6)]) },
  )

  expect only_leak(report).reach.extent == :whole_dataset
}

test "a bounded peek at one cutoff doesn't vouch for one as long that was cut short at another" {
  far_peeker = each(10, 30)
  report = detect(
    eight_weeks(),
    by_calendar(["price"]),
    table => {
      numbers = table.numbers("price")
      real = eight_weeks().numbers("price")
      first = List.filled_by(56, row => numbers[row] == real[row]).find(false) else 0
      if first > far_peeker + 3 and first <= far_peeker + 9 { fail Refusal {} }
      output(table, List.filled_by(56, row => {
        mean(numbers[row..].first_items(if row == far_peeker { 10 } else { 4 }))
      }))
    },
    Options { cutoffs: :at([day(far_peeker), day(20)]), extend: false },
  )

  expect only_leak(report).reach == Reach { peek: 72h, steps: 3, extent: :refused_beyond }
}

fn with_late_price(count: Size, late_day: Int, lag: F64, options: Options) -> Report {
  timing = Timing { ..lagged("price"), timestamp_delay: 0s }
  detect(late_market(count, late_day, lag), timing, next5, options)
}

test "one late price among a thousand takes a label beyond its allowance" {
  report = with_late_price(1000, each(300, 500), 5.0, allowing(24h * 5))
  expect peeks(leaks(report)) == [price_to("next5", 10)] and report.allowed.is_empty()
  expect only_leak(report).reach.steps == 9
}

test "an allowance that covers the late price lets it pass" {
  report = with_late_price(1000, 500, 5.0, allowing(24h * 10))
  expect report.verdict is :no_leak_found and peeks(report.allowed) == [price_to("next5", 10)]
}

test "the longest peek at a cutoff needn't be the one that reads the latest arrival" {
  report = with_late_price(20, 10, 3.0, Options { ..allowing(24h * 5), cutoffs: :at([day(12)]) })
  expect peeks(leaks(report)) == [price_to("next5", 8)] and report.allowed.is_empty()
  expect only_leak(report).reach.steps == 7 and only_leak(report).witness.difference.time == day(5)
}

test "a late price lengthens a label's peek if the cutoff is excluded too" {
  timing = Timing { ..lagged("price", :excluded), timestamp_delay: -1h }
  report = detect(late_market(20, 10, 4.0), timing, next5, allowing(24h * 5))
  expect peeks(leaks(report)) == [price_to("next5", 9)] and report.allowed.is_empty()
  expect only_leak(report).reach.steps == 9
}
