// A calculation that varies on unchanged input is unstable, and neither leaky nor clean.
import lookahead { Options, Reach, Report, Table, Timing, detect }
import random
import ../src/samples { Refusal }
import ./helpers/calculations { average, output, prices, prompt, window }
import ./helpers/reports { only_leak }

fn constant(table: Table, number: Int) -> Table {
  output(table, table.times.map(_ => some(F64(number))))
}

test "random output is unstable, whether or not it leaks too" {
  ahead = each(0, 1)
  report = detect(prices(), prompt(), table => {
    average(table, 0, ahead)
      .with_numbers("noise", table.times.map(_ => some(F64(Random.below(1000)))))
  })

  :unstable(instability) = report.verdict else panic("it's unstable")
  expect instability.input == prices()
  expect instability.variation is :differed([difference]) and difference.output == :column("noise")
}

test "a calculation that drifts partway through is unstable" {
  steady_calls = each(1, 3, 4, 20)
  var calls = 0
  report = detect(prices(8), prompt(), table => {
    calls += 1
    constant(table, if calls > steady_calls { 1 } else { 0 })
  })

  expect report.verdict is :unstable(_)
}

test "a single glitch isn't taken for a leak" {
  glitch = each(1..30)
  var calls = 0
  report = detect(prices(8), prompt(), table => {
    calls += 1
    constant(table, if calls == glitch { 1 } else { 0 })
  })

  expect report.verdict is :unstable(_)
}

test "nor does one on the longer table make a short peek depend on the whole dataset" {
  glitch = each(1..=6)
  var longer_calls = 0
  report = detect(prices(8), Timing { ..prompt(), timestamp_delay: -1000h }, table => {
    if table.size() > 8 { longer_calls += 1 }
    if table.size() > 8 and longer_calls == glitch {
      constant(table, 0)
    } else {
      average(table, 0, 1)
    }
  })

  expect report.verdict is :unstable(instability) and instability.input.size() > 8
}

test "varying only on altered data is unstable" {
  var calls = 0
  report = detect(prices(), prompt(), table => {
    calls += 1
    constant(table, if table == prices() { 0 } else { calls })
  })

  expect report.verdict is :unstable(instability) and instability.input != prices()
}

test "failing on input that worked before is unstable" {
  var calls = 0
  report = detect(prices(), prompt(), table => {
    calls += 1
    if calls > 1 { fail Refusal {} }
    table
  })

  expect report.verdict is :unstable(instability) and instability.variation is :failed
}

test "a NaN in the output isn't instability" {
  expect detect(
    prices(),
    prompt(),
    table => output(table, table.times.map(_ => some(F64.nan()))),
  ).verdict is :no_leak_found
}

// Examines a calculation that ignores its input, and gives 0 plus an error that depends on the
// call.
fn report_with_errors(error_at: fn(Int) -> F64) -> Report {
  var calls = 0
  detect(
    prices(4),
    prompt(),
    table => {
      calls += 1
      error = error_at(calls)
      output(table, table.times.map(_ => some(error)))
    },
    Options { tolerance: 0.01 },
  )
}

test "noise that strays past the tolerance once isn't a leak, though each repeat is within it" {
  stray = each(2..20)
  report =
    report_with_errors(call => if call == 1 { 0.0 } else if call == stray { 0.012 } else { 0.006 })
  expect report.verdict is :unstable(instability) and instability.variation is :differed([_])
}

test "noise that stays within the tolerance is ignored" (seed: Int) {
  var rng = random.new(seed)
  expect report_with_errors(_ => 0.0099 * rng.float()).verdict is :no_leak_found
}

test "and doesn't hide a leak, or make it unstable" (seed: Int) {
  var rng = random.new(seed)
  report = detect(
    prices(6),
    prompt(),
    table => output(
      table,
      window(table, "price", 0, 1).map(cell => cell.map(x => x + 1e-12 * rng.float())),
    ),
    Options { tolerance: 1e-9 },
  )

  expect only_leak(report).reach == Reach { peek: 24h, steps: 1, extent: :bounded }
}
