// Labels that are meant to look ahead, and are given an allowance for it.
import lookahead { Input, Options, Output, Reach, Report, SetupError, Table, Timing, Value, detect }
import ../src/samples { Refusal, day, days }
import ./helpers/calculations { by_calendar, endless, prompt, window }
import ./helpers/labels {
  allowing, label, later, market, next5, peeks, price_to, rising, volume_timing, with_volume,
}
import ./helpers/reports { extents, leaks, only_leak }

fn report_and_runs(options: Options) -> (Report, Int) {
  var runs = 0
  report = detect(market(), prompt(), table => {
    runs += 1
    next5(table)
  }, options)

  (report, runs)
}

const allowed_line = "Allowed: from input price to output next5: peeks 5 days (5 steps) ahead."

test "a leak within its allowance moves to the allowed list, after just as many runs" {
  (plain, plain_runs) = report_and_runs(Options {})
  expect peeks(leaks(plain)) == [price_to("next5", 5)] and plain.allowed.is_empty()

  (report, runs) = report_and_runs(allowing(24h * each(5, 6)))
  expect report.verdict is :no_leak_found and report.gaps.is_empty()
  expect report.allowed == leaks(plain)
  expect runs == plain_runs and report.cutoffs == plain.cutoffs
  expect "{report}".lines() == ["No leak found at 19 cutoffs.", allowed_line]
}

test "a longer peek is reported as with no allowance" {
  expect report_and_runs(allowing(each(24h * 4, 24h * 5 - 1us))) == report_and_runs(Options {})
}

test "the last of a column's allowances counts" {
  shortened = Options { allowances: [("next5", 24h * 5), ("next5", 24h * 4)] }
  expect report_and_runs(shortened) == report_and_runs(Options {})

  lengthened = Options { allowances: [("next5", 24h * 4), ("next5", 24h * 5)] }
  expect report_and_runs(lengthened) == report_and_runs(allowing(24h * 5))
}

fn with_step(table: Table) -> Table { next5(table).with_numbers("step", later(table, "price", 1)) }

test "an allowance covers only its own column" {
  report = detect(market(), prompt(), with_step, allowing(24h * 5))
  expect peeks(leaks(report)) == [price_to("step", 1)]
  expect peeks(report.allowed) == [price_to("next5", 5)]
  expect "{report}" == "1 leak found at 19 cutoffs.\n{only_leak(report)}\n{allowed_line}"
}

test "allowed leaks keep the order of the leaks, and not that of the allowances" {
  options = Options { allowances: [("step", 24h), ("next5", 24h * 5)] }
  report = detect(market(), prompt(), with_step, options)
  expect report.verdict is :no_leak_found
  expect peeks(report.allowed) == [price_to("next5", 5), price_to("step", 1)]
  expect "{report}".lines()[1..]
    == [allowed_line, "Allowed: from input price to output step: peeks 1 day (1 step) ahead."]
}

fn price_plus_volume(table: Table) -> Table {
  prices = later(table, "price", 5)
  volumes = later(table, "volume", 5)
  label(table, List.filled_by(table.size(), row => some((try prices[row]) + (try volumes[row]))))
}

test "each input's leak is judged by itself" {
  from_volume = (Input.column("volume"), Output.column("next5"), 7)
  short = detect(with_volume(), volume_timing(48h), price_plus_volume, allowing(24h * 5))
  expect peeks(short.allowed) == [price_to("next5", 5)] and peeks(leaks(short)) == [from_volume]

  long = detect(with_volume(), volume_timing(48h), price_plus_volume, allowing(24h * 7))
  expect long.verdict is :no_leak_found
  expect peeks(long.allowed) == [price_to("next5", 5), from_volume]
}

// The label also says whether there's a record 7 later, or whether both columns spike there.
fn reaching_further(table: Table, input: Input) -> Table {
  prices = later(table, "price", 5)
  far = [later(table, "price", 7), later(table, "volume", 7)]
  label(table, List.filled_by(table.size(), row => {
    is_spike = far.all(column => column[row] is some(x) and x > 500.0)
    is_marked = if input is :records { row + 7 < table.size() } else { is_spike }
    some((prices[row] else 0.0) + F64(Int(is_marked)))
  }))
}

test "and so is a leak of the records, or of several columns" {
  input = each(Input.records, :columns(["price", "volume"]))
  further = (input, Output.column("next5"), 7)
  (table, timing) = (with_volume(), volume_timing(0s))
  short = detect(table, timing, given => reaching_further(given, input), allowing(24h * 5))
  expect peeks(short.allowed) == [price_to("next5", 5)] and peeks(leaks(short)) == [further]

  long = detect(table, timing, given => reaching_further(given, input), allowing(24h * 7))
  expect long.verdict is :no_leak_found and peeks(long.allowed) == [price_to("next5", 5), further]
}

test "an allowance is a time and not a count of steps, even if the cutoff is excluded" {
  report = detect(
    market(),
    Timing { ..by_calendar(["price"]), at_cutoff: :excluded },
    table => next5(table).with_numbers("today", table.numbers("price")),
    allowing(24h * 5),
  )

  expect peeks(report.allowed) == [price_to("next5", 5)] and report.allowed[0].reach.steps == 6
  expect peeks(leaks(report)) == [price_to("today", 0)]
}

test "dropping the records that have no label is still a leak" {
  report = detect(
    market(),
    prompt(),
    table => next5(table).first_records(max(table.size() - 5, 0)),
    allowing(24h * 5),
  )

  expect peeks(report.allowed) == [price_to("next5", 5)]
  expect peeks(leaks(report)) == [(:records, :records, 5)]
}

fn insisting_on_volumes(table: Table) -> Table {
  volumes = table.numbers("volume").first_items(20)
  if volumes != rising(100.25)[..volumes.size] { fail Refusal {} }
  next5(table)
}

test "with gaps and only allowed leaks, the verdict is inconclusive" {
  report = detect(with_volume(), volume_timing(0s), insisting_on_volumes, allowing(24h * 5))
  expect report.verdict is :inconclusive and report.gaps is [:refused_column("volume", _)]
  expect peeks(report.allowed) == [price_to("next5", 5)]
  expect "{report}".lines()[..3] == [
    "Inconclusive: no leak found, but not everything could be tested.",
    allowed_line,
    "Not tested: {report.gaps[0]}.",
  ]
}

fn never_run(options: Options) -> Report {
  detect(market(), prompt(), _ => panic("the calculation isn't run"), options)
}

test "an allowance that isn't positive is refused before any run, even if it's replaced" {
  bad = each(0s, -24h)
  expect never_run(allowing(bad)) fails :bad_allowance("next5")
  replaced = Options { allowances: [("next5", bad), ("next5", 24h * 5)] }
  expect never_run(replaced) fails :bad_allowance("next5")
  expect "{SetupError.bad_allowance("next5")}" == "the allowance for next5 has to be positive"
}

test "the shortest positive allowance is accepted" {
  expect report_and_runs(allowing(1us)) == report_and_runs(Options {})
}

test "an allowance has to be for a column of the output, and not an input or a set" {
  name: Text = each("next6", "price", "records", "columns")
  options = Options { allowances: [("next5", 24h * 5), (name, 24h * 5)] }
  expect detect(market(), prompt(), next5, options) fails :unknown_allowed_output(name)
  expect "{SetupError.unknown_allowed_output(name)}"
    == "an allowance is given for {name}, which isn't a column of the output"
}

test "an allowance doesn't excuse instability" {
  var runs = 0.0
  report = detect(market(), prompt(), table => {
    numbers = later(table, "price", 5).map(price => some((try price) + runs))
    runs += 1.0
    label(table, numbers)
  }, allowing(24h * 5))

  expect report.verdict is :unstable(_) and report.allowed.is_empty()
}

test "dependence on the whole dataset is never allowed, even if the data answers it in a day" {
  report = detect(
    market(),
    prompt(),
    table => {
      numbers = table.numbers("price")
      label(table, List.filled_by(table.size(), row => {
        some(F64(Int(numbers[row + 1..].any(cell => cell is some(x) and x > 0.0))))
      }))
    },
    Options { ..allowing(24h * 365), cutoffs: :at([day(18)]) },
  )

  expect only_leak(report).reach == Reach { peek: 24h, steps: 1, extent: :whole_dataset }
  expect report.allowed.is_empty()
}

test "nor is a peek that the data was too short to measure" {
  (last, extend) = each((25, true), (endless, false))
  report = detect(
    market(),
    prompt(),
    table => label(table, window(table, "price", 1, last)),
    Options { ..allowing(24h * 20), extend, cutoffs: :at([day(0)]) },
  )

  expect only_leak(report).reach == Reach { peek: 24h * 19, steps: 19, extent: :to_end_of_data }
  expect report.allowed.is_empty()
}

test "nor is one that refusals cut short" {
  report = detect(
    market(),
    by_calendar(["price"]),
    table => {
      // The first four prices are a batch, and later ones may be restated only along with it.
      numbers = table.numbers("price")
      if numbers[..4] == rising(0.5)[..4] and numbers[..20] != rising(0.5) { fail Refusal {} }
      label(table, window(table, "price", 1, 8))
    },
    Options { ..allowing(24h * 5), cutoffs: :at([day(0)]) },
  )

  expect only_leak(report).reach == Reach { peek: 24h * 3, steps: 3, extent: :refused_beyond }
  expect report.allowed.is_empty()
}

test "an allowed leak keeps its gap, if it couldn't be tested for the whole dataset" {
  report = detect(
    market(),
    prompt(),
    table => if table.size() > 20 { fail Refusal {} } else { next5(table) },
    allowing(24h * 5),
  )

  expect report.verdict is :inconclusive and report.gaps == [:whole_dataset]
  expect peeks(report.allowed) == [price_to("next5", 5)]
}

test "a calculation that takes only whole batches has its records blamed too" {
  report = detect(
    market(),
    prompt(),
    table => if table.size() % 4 != 0 { fail Refusal {} } else { next5(table) },
    allowing(24h * 5),
  )

  expect only_leak(report).input == :records and only_leak(report).reach == cut_short
  expect peeks(report.allowed) == [price_to("next5", 5)] and report.refusals > 0
}

// The label is blank unless there's a record nine later.
fn refusing_short_tables(table: Table) -> Table {
  if 6 <= table.size() <= 19 { fail Refusal {} }
  prices = later(table, "price", 5)
  label(table, List.filled_by(table.size(), row => if row + 9 < table.size() {
    prices[row]
  } else {
    none
  }))
}

const cut_short = Reach { peek: 24h * 5, steps: 5, extent: :refused_beyond }

test "an allowed leak doesn't hide a leak of the records that refusals cut short" {
  cutoffs = each(Options {}.cutoffs, :at([day(0)]))
  report =
    detect(market(), prompt(), refusing_short_tables, Options { ..allowing(24h * 5), cutoffs })
  leak = only_leak(report)
  expect (leak.input, leak.output, leak.reach) == (:records, :column("next5"), cut_short)
  expect peeks(report.allowed) == [price_to("next5", 5)]
}

test "with no allowance, both are reported" {
  expect leaks(detect(market(), prompt(), refusing_short_tables))
      .map(leak => (leak.input, leak.reach))
    == [(:column("price"), Reach { ..cut_short, extent: :bounded }), (:records, cut_short)]
}

test "refusing only tables that are too short cuts no peek short" {
  report = detect(
    market(),
    prompt(),
    table => if table.size() < 10 { fail Refusal {} } else { next5(table) },
    allowing(24h * 5),
  )

  expect report.verdict is :no_leak_found and peeks(report.allowed) == [price_to("next5", 5)]
}

// The price of the same ticker, five of its records later.
fn next5_by_ticker(table: Table) -> Table {
  (tickers, prices) = (table.values("ticker"), table.numbers("price"))
  rows = List.filled_by(table.size(), row => row)
  label(table, rows.map(row => {
    prices[try rows[row..].filter(other => tickers[other] == tickers[row]).get(5)]
  }))
}

fn ticker_report(ticker_delay: Duration) -> Report {
  table = Table(List.filled_by(60, row => day(row / 3)))
    .with_values("ticker", List.filled_by(60, row => Value.text(["A", "B", "C"][row % 3])))
    .with_numbers("price", rising(0.5, 60))
  timing = Timing([("ticker", ticker_delay), ("price", 0s)], :included)
  detect(table, timing, next5_by_ticker, allowing(24h * 5))
}

test "a label that counts a ticker's own records passes only if the tickers are known ahead" {
  (unknown, known) = (ticker_report(0s), ticker_report(-24h * 365))
  expect extents(unknown) == [(:column("ticker"), :whole_dataset)]
  expect known.verdict is :no_leak_found
  for report in [unknown, known] {
    expect peeks(report.allowed) == [price_to("next5", 5)] and report.allowed[0].reach.steps == 5
  }
}

// The sum of the prices that are stamped later than each record, by at most 5 days.
fn sum_of_next_days(table: Table) -> Table {
  prices = table.numbers("price")
  label(table, table.times.map(now => {
    first = table.times.partition_point(time => time <= now)
    end = table.times.partition_point(time => time <= now + 24h * 5)
    some(prices[first..end].sum(price => price else 0.0))
  }))
}

test "a label can't pass if it takes the most steps just where the data ends" {
  table = Table((days(60) + [day(58) + 12h]).sorted()).with_numbers("price", rising(0.5, 61))
  report = detect(table, prompt(), sum_of_next_days, allowing(24h * 30))
  expect only_leak(report).input == :column("price") and report.allowed.is_empty()
  expect only_leak(report).reach == Reach { peek: 24h * 5, steps: 6, extent: :to_end_of_data }
}
