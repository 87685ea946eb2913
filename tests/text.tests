// How a report reads.
import lookahead { Options, Table, Timing, detect }
import ../src/samples { Refusal, daily, day }
import ./helpers/calculations { average, output, prices, prompt, scheduled }
import ./helpers/reports { only_leak }

test "a clean report says how much was tried" {
  expect "{detect(prices(), prompt(), table => average(table, -1, 0))}"
    == "No leak found at 29 cutoffs."
}

test "a leak names its columns, its reach and its evidence" {
  options = Options { perturbations: [:blanked] }
  report = detect(daily("price", [1.0, 3.0, 5.0]), prompt(), table => average(table, 0, 1), options)
  expect "{report}".lines() == [
    "1 leak found at 2 cutoffs.",
    "- From input price to output out: peeks 1 day (1 step) ahead.",
    "  With the same data available at 1970-01-01T00:00:00.000Z,",
    "  output out at 1970-01-01T00:00:00.000Z goes from 2 to 1.",
  ]
}

test "a peek is given in the largest unit that fits it exactly" {
  (delay, words) =
    each((36h, "36 hours (2 steps)"), (90m, "90 minutes (1 step)"), (1.5s, "1.5s (1 step)"))
  leak = only_leak(detect(prices(8), scheduled(delay, :included), table => average(table, 0, 0)))
  expect "{leak.reach}" == "peeks {words} ahead"
}

test "a leak of the records suggests declaring the calendar" {
  report = detect(prices(3), Timing([("price", 0s)], :excluded), table => Table(table.times))
  expect "{report}".lines()[1..] == [
    "- From which records there will be to the set of output records: peeks 0s (1 step) ahead.",
    "  With the same data available at 1970-01-01T00:00:00.000Z,",
    "  an output record at 1970-01-01T00:00:00.000Z disappears.",
    "  If the records' times are known in advance, declare a timestamp_delay.",
  ]
}

test "an unstable report shows what varied" {
  var calls = 0.0
  report = detect(prices(1), prompt(), table => {
    calls += 1.0
    output(table, [calls])
  })

  expect "{report}".lines() == [
    "Unstable: the calculation varies on unchanged input.",
    "- On a second run, output out at 1970-01-01T00:00:00.000Z goes from 1 to 2.",
  ]
}

test "an inconclusive report lists its gaps" {
  report = detect(
    prices(),
    prompt(),
    table => {
      if table != prices() { fail Refusal {} }
      table
    },
    Options { cutoffs: :at([day(0)]) },
  )

  expect "{report}".lines() == [
    "Inconclusive: no leak found, but not everything could be tested.",
    "Not tested: input price, whose every alteration was refused at 1 cutoff, the first being "
      + "1970-01-01T00:00:00.000Z.",
    "Not tested: which records there will be.",
    "Not tested: the cutoff 1970-01-01T00:00:00.000Z.",
    "The calculation failed on 10 altered tables.",
  ]
}
