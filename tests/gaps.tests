// What couldn't be tested is never passed as clean.
import lookahead { Options, Reach, Report, Table, Timing, detect }
import ../src/samples { Refusal, daily, day, days, wiggles }
import ./helpers/calculations {
  average, by_calendar, output, prices, prompt, prompt_column, window,
}
import ./helpers/labels { market }
import ./helpers/reports { blamed, only_leak }

test "a calculation that refuses all altered data is inconclusive" {
  report = detect(prices(3), prompt(), table => {
    if table != prices(3) { fail Refusal {} }
    average(table, 0, 1)
  })

  expect report.verdict is :inconclusive
  expect report.gaps
    == [:refused_column("price", days(2)), :input(:records), :cutoff(day(0)), :cutoff(day(1))]
  expect report.refusals == 20
}

test "one that refuses short tables and odd prices is tested in the other ways" {
  ahead = each(0, 1)
  report = detect(prices(), prompt(), table => {
    if table.size() < 10 or not table.numbers("price").all(cell => cell is some(x) and x > 0.0) {
      fail Refusal {}
    }

    average(table, -9, ahead)
  })

  expect report.gaps.is_empty() and report.refusals > 0
  expect if ahead == 0 {
    report.verdict is :no_leak_found
  } else {
    blamed(report) == [(:column("price"), :column("out"))]
  }
}

test "columns that have to match are tested together" {
  ahead = each(0, 1)
  table = prices().with_numbers("twin", wiggles(30))
  report = detect(table, Timing([("price", 0s), ("twin", 0s)], :included), records => {
    if records.numbers("price") != records.numbers("twin") { fail Refusal {} }
    average(records, 0, ahead)
  })

  expect report.gaps.is_empty()
  expect if ahead == 0 {
    report.verdict is :no_leak_found
  } else {
    blamed(report) == [(:columns(["price", "twin"]), :column("out"))]
  }
}

test "a gap is reported beside the leaks" {
  report = detect(prices(), prompt(), table => {
    if table.size() != 30 { fail Refusal {} }
    average(table, 0, 1)
  })

  expect report.verdict is :leaks(_) and report.gaps == [:input(:records), :whole_dataset]
}

test "an alteration that changes nothing tests nothing" {
  options = Options { perturbations: [:resampled], truncate: false, cutoffs: :at([day(0)]) }
  report = detect(daily("price", [1.0, 1.0]), prompt(), table => average(table, 0, 1), options)
  expect report.verdict is :inconclusive
  expect report.gaps == [:input(:column("price")), :cutoff(day(0))]
}

test "a cutoff needs an output before it and some input after it" {
  cutoffs: List<Moment> = each([], [day(-1)], [day(29)])
  report =
    detect(prices(), prompt(), table => average(table, 0, 1), Options { cutoffs: :at(cutoffs) })
  expect report.verdict is :inconclusive and report.gaps == [:nothing_to_watch]
}

fn own_price_at(cutoffs: [Int]) -> Report {
  options = Options { cutoffs: :at(cutoffs.map(day)) }
  detect(market(30), prompt(), table => output(table, table.numbers("price")), options)
}

test "one such cutoff is enough, and the others are counted too" {
  expect "{own_price_at([-5, 3, 900, 901])}" == "No leak found at 4 cutoffs."

  report = own_price_at([-5, 900, 901])
  expect report.verdict is :inconclusive and report.gaps == [:nothing_to_watch]
}

test "too little data, or no output, is inconclusive" {
  expect detect(prices(each(0, 1)), prompt(), table => average(table, 0, 1)).gaps
    == [:nothing_to_watch]
  expect detect(prices(), prompt(), _ => Table([])).gaps == [:nothing_to_watch]
}

test "a column that's wholly known in advance leaves no gap" {
  table = prices().with_numbers("holiday", wiggles(30))
  timing = Timing([("price", 0s), ("holiday", -24h * 365)], :included)
  report = detect(table, timing, records => output(records, window(records, "holiday", 0, 7)))
  expect report.verdict is :no_leak_found
}

fn ratings() -> Table {
  daily("rating", [3.0, 1.0, 3.0, 5.0, 3.0, 3.0, 3.0, 3.0, 3.0, 3.0, 3.0, 3.0])
}

fn check_calendar(table: Table) {
  if table.times.any(time => time > day(11)) { fail Refusal {} }
}

fn median_by_calendar(table: Table) -> Table {
  check_calendar(table)
  sorted = table.numbers("rating").filter_map(x => x).sorted_by(x => x)
  output(table, table.times.map(_ => sorted.get(sorted.size / 2)))
}

test "if the longer table is refused, the report says that the whole dataset wasn't tested" {
  report = detect(ratings(), prompt_column("rating"), median_by_calendar)
  expect blamed(report) == [(:column("rating"), :column("out"))]
  expect only_leak(report).reach == Reach { peek: 24h * 7, steps: 7, extent: :bounded }
  expect report.gaps == [:whole_dataset]
  expect "{report}".lines().last() == "Not tested: dependence on the whole dataset."
}

test "so it does if the longer table gives only its latest outputs" {
  report = detect(prices(), prompt(), table => {
    numbers = table.numbers("price")
    ever_high = List.filled_by(table.size(), row => {
      if numbers[row + 1..].any(cell => cell is some(x) and x > 105.0) { some(1.0) } else { 0.0 }
    })

    Table(table.times.last_items(30)).with_numbers("out", ever_high.last_items(30))
  })

  expect blamed(report) == [(:column("price"), :column("out"))]
  expect report.gaps == [:whole_dataset]
}

test "or if a price that stays the same for long is refused" {
  report = detect(prices(), prompt(), table => {
    numbers = table.numbers("price")
    if numbers.chunks_by(cell => "{cell else 0.0}").any(run => run.size > 30) { fail Refusal {} }
    average(table, 0, 1)
  })

  expect only_leak(report).reach.extent == :bounded and report.gaps == [:whole_dataset]
}

test "that's no gap if longer tables were ruled out" {
  report = detect(ratings(), prompt_column("rating"), median_by_calendar, Options { extend: false })
  expect blamed(report) == [(:column("rating"), :column("out"))]
  expect only_leak(report).reach == Reach { peek: 24h * 7, steps: 7, extent: :bounded }
  expect report.gaps.is_empty()
}

test "or if there's no leak" {
  report = detect(ratings(), prompt_column("rating"), table => {
    check_calendar(table)
    output(table, table.numbers("rating"))
  })

  expect report.verdict is :no_leak_found and report.gaps.is_empty()
}

fn readings() -> Table {
  daily("meter", List.filled_by(28, day => some(F64(day * day))))
    .with_numbers("temp", List.filled_by(28, day => some(F64(day) + 0.5)))
}

fn copy_temp_if_settled(table: Table) -> Table {
  if table.values("meter").first_items(21) != readings().values("meter")[..21] { fail Refusal {} }
  output(table, table.numbers("temp"))
}

test "a column that can be altered only at the later cutoffs is a gap at the others" {
  report = detect(readings(), by_calendar(["meter", "temp"]), copy_temp_if_settled)
  expect report.verdict is :inconclusive and report.gaps == [:refused_column("meter", days(20))]
  expect "{report}".lines().filter(line => line.starts_with("Not tested")) == [
    "Not tested: input meter, whose every alteration was refused at 20 cutoffs, the first being "
      + "1970-01-01T00:00:00.000Z.",
  ]
}

test "that gap comes with another column's leak too" {
  report = detect(readings(), by_calendar(["meter", "temp"]), table => {
    output(table, window(copy_temp_if_settled(table), "out", 1, 1))
  })

  expect blamed(report) == [(:column("temp"), :column("out"))]
  expect report.gaps == [:refused_column("meter", days(20))]
}

test "a cutoff where nothing changes a column isn't a refusal" {
  table = daily("price", [1.5, 2.5, none])
  report = detect(table, prompt(), records => records, Options { perturbations: [:blanked] })
  expect report.verdict is :no_leak_found
}

test "prices that have to stay within their low and high are tested at every cutoff" {
  closes = List.filled_by(28, day => F64(100 + 11 * day % 28))
  table = daily("close", closes.map(x => some(x)))
    .with_numbers("low", closes.map(x => some(x - 1.0)))
    .with_numbers("high", closes.map(x => some(x + 1.0)))
  report = detect(table, Timing([("close", 0s), ("low", 0s), ("high", 0s)], :included), records => {
    if records.size() < 10 { fail Refusal {} }
    for record in records.records() {
      [:number(close), :number(low), :number(high)] = record.values else fail Refusal {}
      if not (low <= close <= high) { fail Refusal {} }
    }

    output(records, records.numbers("close"))
  })

  expect report.verdict is :no_leak_found and report.gaps.is_empty()
}
