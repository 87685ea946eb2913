// A calculation that varies on unchanged input is unstable, and neither leaky nor clean.
import lookahead { Table, detect }
import ./calculations { average, output, prices, prompt }

data Outage {}

fn constant(table: Table, number: Int) -> Table {
  output(table, table.times.map(_ => some(F64(number))))
}

test "random output is unstable, whether or not it leaks too" {
  ahead = each(0, 1)
  report = detect(prices(), prompt(), table => {
    average(table, 0, ahead)
      .with_numbers("noise", table.times.map(_ => some(F64(Random.below(1000)))))
  })

  :unstable(instability) = report.verdict else panic("it's unstable")
  expect instability.input == prices()
  expect instability.variation is :differed([difference]) and difference.output == :column("noise")
}

test "a calculation that drifts partway through is unstable" {
  steady_calls = each(1, 3, 4, 20)
  var calls = 0
  report = detect(prices(8), prompt(), table => {
    calls += 1
    constant(table, if calls > steady_calls { 1 } else { 0 })
  })

  expect report.verdict is :unstable(_)
}

test "a single glitch isn't taken for a leak" {
  glitch = each(1..30)
  var calls = 0
  report = detect(prices(8), prompt(), table => {
    calls += 1
    constant(table, if calls == glitch { 1 } else { 0 })
  })

  expect report.verdict is :unstable(_)
}

test "varying only on altered data is unstable" {
  var calls = 0
  report = detect(prices(), prompt(), table => {
    calls += 1
    constant(table, if table == prices() { 0 } else { calls })
  })

  expect report.verdict is :unstable(instability) and instability.input != prices()
}

test "failing on input that worked before is unstable" {
  var calls = 0
  report = detect(prices(), prompt(), table => {
    calls += 1
    if calls > 1 { fail Outage {} }
    table
  })

  expect report.verdict is :unstable(instability) and instability.variation is :failed
}

test "a NaN in the output isn't instability" {
  expect detect(
    prices(),
    prompt(),
    table => output(table, table.times.map(_ => some(F64.nan()))),
  ).verdict is :no_leak_found
}
