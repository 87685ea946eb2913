// What couldn't be tested is never passed as clean.
import lookahead { Options, Table, Timing, detect }
import ../src/samples { daily, day, wiggles }
import ./calculations { average, blamed, output, prices, prompt, window }

data Refusal {}

test "a calculation that refuses all altered data is inconclusive" {
  report = detect(prices(3), prompt(), table => {
    if table != prices(3) { fail Refusal {} }
    average(table, 0, 1)
  })

  expect report.verdict is :inconclusive
  expect report.gaps
    == [:input(:column("price")), :input(:records), :cutoff(day(0)), :cutoff(day(1))]
  expect report.refusals == 12
}

test "one that refuses short tables and odd prices is tested in the other ways" {
  ahead = each(0, 1)
  report = detect(prices(), prompt(), table => {
    if table.size() < 10 or not table.numbers("price").all(cell => cell is some(x) and x > 0.0) {
      fail Refusal {}
    }

    average(table, -9, ahead)
  })

  expect report.gaps.is_empty() and report.refusals > 0
  expect if ahead == 0 {
    report.verdict is :no_leak_found
  } else {
    blamed(report) == [(:column("price"), :column("out"))]
  }
}

test "columns that have to match are tested together" {
  ahead = each(0, 1)
  table = prices().with_numbers("twin", wiggles(30))
  report = detect(table, Timing([("price", 0s), ("twin", 0s)], :included), records => {
    if records.numbers("price") != records.numbers("twin") { fail Refusal {} }
    average(records, 0, ahead)
  })

  expect report.gaps.is_empty()
  expect if ahead == 0 {
    report.verdict is :no_leak_found
  } else {
    blamed(report) == [(:columns(["price", "twin"]), :column("out"))]
  }
}

test "a gap is reported beside the leaks" {
  report = detect(prices(), prompt(), table => {
    if table.size() != 30 { fail Refusal {} }
    average(table, 0, 1)
  })

  expect report.verdict is :leaks(_) and report.gaps == [:input(:records)]
}

test "an alteration that changes nothing tests nothing" {
  options = Options { perturbations: [:resampled], truncate: false, cutoffs: :at([day(0)]) }
  report = detect(daily("price", [1.0, 1.0]), prompt(), table => average(table, 0, 1), options)
  expect report.verdict is :inconclusive
  expect report.gaps == [:input(:column("price")), :cutoff(day(0))]
}

test "a cutoff needs an output before it and some input after it" {
  cutoffs: List<Moment> = each([], [day(-1)], [day(29)])
  report =
    detect(prices(), prompt(), table => average(table, 0, 1), Options { cutoffs: :at(cutoffs) })
  expect report.verdict is :inconclusive and report.gaps == [:nothing_to_watch]
}

test "too little data, or no output, is inconclusive" {
  expect detect(prices(each(0, 1)), prompt(), table => average(table, 0, 1)).gaps
    == [:nothing_to_watch]
  expect detect(prices(), prompt(), _ => Table([])).gaps == [:nothing_to_watch]
}

test "a column that's wholly known in advance leaves no gap" {
  table = prices().with_numbers("holiday", wiggles(30))
  timing = Timing([("price", 0s), ("holiday", -24h * 365)], :included)
  report = detect(table, timing, records => output(records, window(records, "holiday", 0, 7)))
  expect report.verdict is :no_leak_found
}
