// Values that arrive in any order. What's known when is worked out from README.md, in whole
// hours, and without the detector's own arithmetic.
import lookahead { Inclusion, Options, Report, Table, Timing, Value, Witness, detect }
import ./helpers/calculations { endless, occurs, output }
import ./helpers/reports { leaks_of }
import ./helpers/schedules { Distance, has_arrived, hour, hour_of }

type Gap = Int where 0 <= it <= 3
type Offset = Int where -3 <= it <= 3
type Hours = Int where -4 <= it <= 6

// `lag` is in hours and times `a`. `wait` is in units of four hours and times `b`. `c` has a fixed
// delay, or shares `lag`.
type Name = a | b | c | lag | wait

// A straggler's lag is longer than any of these tables.
data Row { gap: Gap, value: Offset?, lag: Hours, wait: Hours, is_straggler: Bool }
type Rows = List<Row> where it.size <= 8

data Case {
  rows: Rows,
  delay_c: Hours?,
  published_lag: Hours?,
  timestamp_delay: Hours?,
  rule: Inclusion,
  seed: Int,
}

fn Case.hours(self) -> List<Int> {
  List.filled_by(@rows.size, row => @rows[..=row].sum(each => each.gap))
}

// The values of `c` are measurements, and the others are a few values.
fn Case.table(self) -> Table {
  values = @rows.map(row => row.value.map(n => F64(n)))
  Table(@hours().map(hour))
    .with_numbers(
      "lag",
      @rows.map(row => some(F64(row.lag + if row.is_straggler { 100 } else { 0 }))),
    )
    .with_numbers("a", values)
    .with_numbers("b", values.reversed())
    .with_numbers("c", List.filled_by(@rows.size, row => some(F64(row) + 0.5)))
    .with_numbers("wait", @rows.map(row => some(F64(row.wait) / 4.0)))
}

fn Case.timing(self) -> Timing {
  var timing =
    Timing([], @rule).with_delay_column("a", "lag", 1h).with_delay_column("b", "wait", 4h)
  timing.timestamp_delay = @timestamp_delay.map(hours => 1h * hours)
  if @published_lag is some(hours) { timing.delays["lag"] = 1h * hours }
  hours = @delay_c else return timing.with_delay_column("c", "lag", 1h)
  timing.delays["c"] = 1h * hours
  timing
}

fn hours_in(table: Table, name: Str, row: Int, unit: F64) -> Int {
  hours = unit * (table.numbers(name)[row] else panic("a delay is never missing"))
  expect hours == hours.trunc()
  hours.to_int() else panic("a delay is finite")
}

// The hour at which a value arrives, by the delays in its own table.
fn Case.due(self, table: Table, name: Name, row: Int) -> Int {
  lag = hours_in(table, "lag", row, 1.0)
  hour_of(table.times[row]) + match name {
    :a => lag
    :b | :wait => hours_in(table, "wait", row, 4.0)
    :c => @delay_c else lag
    :lag => min(lag, @published_lag else lag)
  }
}

fn Case.record_due(self, table: Table, row: Int, calendar: Int?) -> Int {
  first = Name.all.map(name => @due(table, name, row)).min() else panic("there are columns")
  min(first, calendar.map(hours => hour_of(table.times[row]) + hours) else first)
}

// What someone can see of a table: the known records in order, with the values that have arrived.
fn Case.seen(self, table: Table, now: Int, calendar: Int?) -> List<(Moment, List<(Name, Value)>)> {
  rows_of(table)
    .filter(row => has_arrived(@record_due(table, row, calendar), now, @rule))
    .map(row => {
      arrived = Name.all.filter(name => has_arrived(@due(table, name, row), now, @rule))
      (table.times[row], arrived.map(name => (name, table.values(name.name)[row])))
    })
}

fn rows_of(table: Table) -> List<Int> { List.filled_by(table.size(), row => row) }

// With a calendar, only values can leak.
const long_before = -10_000

fn Case.report<E>(self, calendar: Int?, calculate: fn(Table) -> Table fails E) -> Report {
  timing = Timing { ..@timing(), timestamp_delay: calendar.map(hours => 1h * hours) }
  real = @table()
  report = detect(
    real,
    timing,
    table => {
      @check_no_sooner(real, table)
      calculate(table)
    },
    Options { seed: @seed },
  )

  for leak in leaks_of(report) { @check(leak.witness, calendar) }
  report
}

// A table with all of the records, or with copies of them too, has no shorter delay.
fn Case.check_no_sooner(self, real: Table, table: Table) {
  if table.size() < real.size() or table.times[..real.size()] != real.times[..] { return }
  if table.size() != real.size() and table.size() != 4 * real.size() { return }
  for name in ["lag", "wait"] {
    (before, after) = (real.numbers(name), table.numbers(name))
    for row, delay in after {
      expect delay is some(x) and before[row % before.size] is some(least) and x >= least
    }
  }
}

fn Case.check(self, witness: Witness, calendar: Int?) {
  now = hour_of(witness.cutoff)
  expect @seen(witness.original, now, calendar) == @seen(witness.altered, now, calendar)
}

// The longest of the peeks from an hour to an arrival, among those that come too soon.
fn Case.longest(self, reads: [(Int, Int)], arrivals: [Int]) -> Distance? {
  reads
    .filter(((now, due)) => not has_arrived(due, now, @rule))
    .map(((now, due)) => Distance.between(now, due, arrivals, @rule))
    .max()
}

test "a calculation that shows all that has arrived, and no more, is never accused" (case: Case) {
  calendar = case.timestamp_delay.map(hours => Int(hours))
  report = case.report(calendar, table => {
    Table(case.hours().map(hour))
      .with_values("seen", case.hours().map(now => Value.text("{case.seen(table, now, calendar)}")))
  })

  expect report.verdict is :no_leak_found or report.gaps == [:nothing_to_watch]
  expect report.verdict is :no_leak_found | :inconclusive
}

test "a copy of another record's value peeks until that really arrives, and no further" (
  case: Case,
  source: Name,
  offset: Offset,
) {
  report = case.report(long_before, table => {
    numbers = table.numbers(source.name)
    output(table, rows_of(table).map(row => try numbers.get(row + offset)))
  })

  table = case.table()
  dues = rows_of(table).map(row => case.due(table, source, row))
  reads = rows_of(table).filter_map(row => (case.hours()[row], try dues.get(row + offset)))
  expected = case.longest(reads, dues) else {
    expect leaks_of(report).is_empty()
    return
  }

  [leak] = leaks_of(report) else panic("there's one leak")
  expect leak.input == :column(source.name) and Distance.of(leak.reach) == expected

  // With no more records than the offset, a copy does read further than the table is long.
  expect leak.reach.extent != :whole_dataset or case.rows.size <= offset
}

test "a count of the records that share a time peeks until the last of them is known" (case: Case) {
  calendar = case.timestamp_delay.map(hours => Int(hours))
  report = case.report(calendar, table => {
    times = case.hours().map(hour)
    Table(times)
      .with_numbers("out", times.map(now => some(F64(table.times.count(time => time == now)))))
  })

  table = case.table()
  dues = rows_of(table).map(row => case.record_due(table, row, calendar))
  expected = case.longest(rows_of(table).map(row => (case.hours()[row], dues[row])), dues)
  expect leaks_of(report).map(leak => (leak.input, Distance.of(leak.reach)))
    == if expected is some(distance) { [(:records, distance)] } else { [] }
  expect leaks_of(report).all(leak => leak.reach.extent != :whole_dataset)
}

test "a total of a column depends on the whole dataset, whenever its values arrive" (
  case: Case,
  source: Name,
) {
  report = case.report(long_before, table => {
    total = table.numbers(source.name).sum(number => number else 0.0)
    output(table, table.times.map(_ => some(total)))
  })

  table = case.table()
  dues = rows_of(table).map(row => case.due(table, source, row))
  expected = case.longest(dues.map(due => (case.hours()[0], due)), dues)
  expect leaks_of(report).map(leak => (leak.input, Distance.of(leak.reach), leak.reach.extent))
    == if expected is some(distance) {
      [(:column(source.name), distance, :whole_dataset)]
    } else {
      []
    }
}

test "so does whether one of a few values ever occurs" (case: Case, wanted: Offset) {
  value = Value.number(F64(wanted))
  if not case.table().values("a").has(value) { return }
  report = case.report(long_before, table => occurs(table, "a", [value], -endless, endless))
  expect leaks_of(report)
    .all(leak => leak.input == :column("a") and leak.reach.extent == :whole_dataset)
}

test "stamping outputs on arrival makes no copy endless, and no total short" (
  case: Case,
  offset: Offset?,
) {
  check_stamped_on_arrival(case, offset)
}

test "even if a copy's output reads exactly the table's length ahead" {
  row = Row { gap: 0, value: none, lag: 0, wait: 0, is_straggler: false }
  rows: Rows = [
    Row { ..row, is_straggler: true },
    Row { ..row, gap: 1 },
    row,
    Row { ..row, lag: -2 },
  ]
  check_stamped_on_arrival(
    Case { rows, delay_c: 1, published_lag: none, timestamp_delay: none, rule: :included, seed: 0 },
    2,
  )
}

// Each output is a copy of the value at an offset, or else the total.
fn check_stamped_on_arrival(case: Case, offset: Offset?) {
  if case.rows.size <= (offset else 0).abs() { return }
  report = case.report(long_before, table => {
    numbers = table.numbers("c")
    Table(rows_of(table).map(row => hour(case.due(table, :a, row))))
      .with_numbers("out", rows_of(table).map(row => {
        if offset is some(rows) {
          try numbers.get(row + rows)
        } else {
          some(numbers.sum(x => x else 0.0))
        }
      }))
  })

  leak = leaks_of(report).first_where(leak => leak.input == :column("c")) else return
  if offset is none {
    expect leak.reach.extent == :whole_dataset or report.gaps.has(:whole_dataset)
  } else {
    expect leak.reach.extent != :whole_dataset
  }
}
