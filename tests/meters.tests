// Calculations that refuse a meter's reading if it's missing or runs backward.
import lookahead { Options, Reach, Report, Table, Timing, Value, detect }
import ../src/samples { daily, day, days }
import ./helpers/calculations { BadReading, by_calendar, check_meter, prices, prompt }
import ./helpers/labels { allowing, market, next5, peeks, price_to }
import ./helpers/reports { blamed, leaks, only_leak }

fn series(value_on: fn(F64) -> F64) -> List<F64?> {
  List.filled_by(28, day => some(value_on(F64(day))))
}

fn meter_table(is_rising: Bool = true) -> Table {
  daily("meter", series(day => if is_rising { day * day } else { 1000.0 - day * day }))
    .with_numbers("temp", series(day => day + 0.5))
}

// Gives every so many records the reading `last` records later, less the one `first` records later.
fn usage(readings: [F64?], first: Int, last: Int, period: Int) -> List<F64?> {
  List.filled_by(readings.size, row => {
    if row % period != 0 { return none }
    (try (try readings.get(row + last))) - (try (try readings.get(row + first)))
  })
}

fn checked_usage(table: Table, is_rising: Bool, first: Int, last: Int, period: Int) -> Table {
  readings = table.numbers("meter")
  check_meter(readings, is_rising)
  Table(table.times).with_numbers("use", usage(readings, first, last, period))
}

fn bounded(days: Size) -> Reach { Reach { peek: 24h * days, steps: days, extent: :bounded } }

fn expect_meter_leak(report: Report, days: Size) {
  expect blamed(report) == [(:column("meter"), :column("use"))]
  expect only_leak(report).reach == bounded(days)
  expect report.gaps == [:whole_dataset]
}

test "the coming week's use peeks 7 days into the meter, whether it rises or falls" {
  is_rising = each(true, false)
  timing = each(by_calendar(["meter", "temp"]), Timing([("meter", 0s), ("temp", 0s)], :included))
  report = detect(meter_table(is_rising), timing, table => checked_usage(table, is_rising, 0, 7, 7))
  expect_meter_leak(report, 7)
}

test "the use in a week that begins tomorrow peeks 8 days" {
  report = detect(meter_table(), by_calendar(["meter", "temp"]), table => {
    checked_usage(table, true, 1, 8, 7)
  })

  expect_meter_leak(report, 8)
}

test "the past week's use is clean, with or without another column" {
  table = each(meter_table(), daily("meter", meter_table().numbers("meter")))
  timing = by_calendar(table.columns.map(column => column.name))
  report = detect(table, timing, records => checked_usage(records, true, -7, 0, 1))
  expect report.verdict is :no_leak_found and report.gaps.is_empty()
}

test "whether the coming week has any use peeks too, though more use never changes the answer" {
  is_rising = each(true, false)
  report = detect(meter_table(is_rising), by_calendar(["meter", "temp"]), table => {
    used = checked_usage(table, is_rising, 0, 7, 7).numbers("use")
    Table(table.times).with_numbers("use", used.map(cell => cell.map(x => F64(Int(x != 0.0)))))
  })

  // Tomorrow's real reading settles it.
  expect_meter_leak(report, 1)
}

fn two_meters() -> Table {
  Table(List.filled_by(56, row => day(row / 2)))
    .with_values(
      "name",
      List.filled_by(56, row => Value.text(if row % 2 == 0 { "A" } else { "B" })),
    )
    .with_numbers("meter", List.filled_by(56, row => {
      today = row / 2
      some(F64(if row % 2 == 0 { today * today } else { 5000 + 3 * today }))
    }))
}

fn usage_by_name(table: Table, offset: Int) -> Table {
  (names, readings) = (table.values("name"), table.numbers("meter"))
  rows = List.filled_by(table.size(), row => row)
  var used: List<F64?> = List.filled(table.size(), none)
  for _, own_rows in rows.group_by(row => "{names[row]}") {
    own = own_rows.map(row => readings[row])
    check_meter(own, true)
    for at, amount in usage(own, 0, offset, 1) {
      if [0, 7, 14].map(day).has(table.times[own_rows[at]]) { used[own_rows[at]] = amount }
    }
  }

  Table(table.times).with_numbers("use", used)
}

test "several meters in one column, each checked by itself, are tested too" {
  timing = by_calendar(["name", "meter"])
  report = detect(two_meters(), timing, table => usage_by_name(table, 7))
  from_meter = leaks(report).filter(leak => leak.input == :column("meter"))
  expect from_meter.map(leak => (leak.output, leak.reach)) == [(:column("use"), bounded(7))]
  expect detect(two_meters(), timing, table => usage_by_name(table, -7)).verdict is :no_leak_found
}

test "a calculation that refuses nothing gets no runs for meters" {
  var runs = 0
  report = detect(meter_table(), by_calendar(["meter", "temp"]), table => {
    runs += 1
    table
  })

  // Each column, and the two together, get five perturbations at each cutoff. The real table is run
  // once, and twice more both before and after the search.
  expect report.verdict is :no_leak_found and runs <= 3 * 5 * report.cutoffs.size + 5
}

test "nor does one that refuses low prices, once it has accepted many that are shuffled" {
  var runs = 0
  report = detect(
    prices(),
    by_calendar(["price"]),
    table => {
      runs += 1
      if table.numbers("price").any(cell => cell is some(x) and x < 0.0) { fail BadReading {} }
      table
    },
    Options { cutoffs: :at([day(0)]) },
  )

  expect report.verdict is :no_leak_found and report.refusals == 1 and runs == 5 + 5
}

test "a long table's meters are tested all the same" {
  table = daily("meter", List.filled_by(200, day => some(F64(day * day))))
  report = detect(table, by_calendar(["meter"]), records => checked_usage(records, true, 1, 8, 1))
  expect_meter_leak(report, 8)
}

fn checked_next5(table: Table) -> Table {
  check_meter(table.numbers("price"), true)
  next5(table)
}

test "a label on a meter is inconclusive, unless longer tables are ruled out" {
  report = detect(market(), prompt(), checked_next5, allowing(24h * 5))
  expect report.verdict is :inconclusive and report.gaps == [:whole_dataset]
  expect peeks(report.allowed) == [price_to("next5", 5)]

  short = detect(market(), prompt(), checked_next5, Options { ..allowing(24h * 5), extend: false })
  expect short.verdict is :no_leak_found and short.gaps.is_empty()
  expect peeks(short.allowed) == [price_to("next5", 5)]
}
