// Draws tables of meters and calculations on them. Checking the readings mustn't change the report,
// so each is judged by the same calculation without its checks, which the other models cover.
import lookahead {
  Cutoffs, Inclusion, Input, Options, Output, Reach, Report, Table, Timing, Value, detect,
}
import random
import ./helpers/calculations { check_meter }
import ./helpers/schedules { Spacing, hour }

type Name = a | b | c
type Rows = Int where 2 <= it <= 30
type Meters = Int where 1 <= it <= 3
type Offset = Int where -2 <= it <= 4
type Delay = Int where -2 <= it <= 3
type Percent = Int where 0 <= it <= 100

type Kind = rising | falling | unchecked

data Column { kind: Kind, delay: Delay, is_whole: Bool, idle_share: Percent }

data Case {
  rows: Rows,
  spacing: Spacing,
  // Each record belongs to one of the meters, whose readings may overlap with the others'.
  meters: Meters,
  are_meters_numbered: Bool,
  columns: [Column; 3],
  // One output is the difference between two of the first column's values.
  offsets: (Offset, Offset),
  // Another is whether the columns other than this one both go wild, which neither shows by itself.
  calm: Name,
  wild_offset: Offset,
  rule: Inclusion,
  knows_calendar: Bool,
  only_cutoff: Percent?,
  seed: Int,
}

fn Case.hours(self) -> List<Int> { @spacing.hours(@rows, @seed) }

fn Case.table(self) -> Table {
  var rng = random.new(@seed)
  owners = List.filled_by(@rows, _ => rng.below(@meters))
  var table = Table(@hours().map(hour)).with_values("meter", owners.map(meter => {
    if @are_meters_numbered { Value.number(F64(meter)) } else { :text("meter {meter}") }
  }))

  for name in Name.all {
    column = @columns[Int(name)]
    var latest = List.filled_by(@meters, _ => 40.0 * rng.float() - 20.0)
    table = table.with_numbers(name.name, owners.map(meter => {
      step = if rng.below(100) < column.idle_share { 0.0 } else { 5.0 * rng.float() }
      latest[meter] += match column.kind {
        :rising => step
        :falling => -step
        :unchecked => step - 2.5
      }

      some(if column.is_whole { latest[meter].round() } else { latest[meter] })
    }))
  }

  table
}

fn Case.check(self, table: Table) {
  owners = table.values("meter")
  for _, rows in List.filled_by(table.size(), row => row).group_by(row => "{owners[row]}") {
    for name in Name.all {
      kind = @columns[Int(name)].kind
      if kind == :unchecked { continue }
      readings = table.numbers(name.name)
      check_meter(rows.map(row => readings[row]), kind == :rising)
    }
  }
}

// A missing value counts as 0, or it could show a leak that the checks really do rule out.
fn Case.calculate(self, table: Table) -> Table {
  a = table.numbers("a").map(cell => cell else 0.0)
  others = Name.all.filter(name => name != @calm).map(name => table.numbers(name.name))
  Table(table.times)
    .with_numbers("use", List.filled_by(a.size, row => {
      (try a.get(row + @offsets.1)) - (try a.get(row + @offsets.0))
    }))
    .with_numbers("wild", List.filled_by(a.size, row => {
      is_wild = others.all(numbers => {
        numbers.get(row + @wild_offset) is some(some(x)) and x.abs() > 500.0
      })

      some(F64(Int(is_wild)))
    }))
}

fn Case.report(self, is_checked: Bool) -> Report {
  delays = Name.all.map(name => (Text(name.name), 1h * @columns[Int(name)].delay))
  timing = Timing {
    ..Timing(delays + [("meter", 0s)], @rule),
    timestamp_delay: if @knows_calendar { some(-10_000h) } else { none },
  }

  cutoffs: Cutoffs = if @only_cutoff is some(percent) {
    :at([hour(@hours()[(@rows - 1) * percent / 100])])
  } else {
    :every_time
  }

  detect(
    @table(),
    timing,
    table => {
      if is_checked { @check(table) }
      @calculate(table)
    },
    Options { cutoffs, extend: false, seed: @seed },
  )
}

fn findings(report: Report) -> Map<(Input, Output), Reach> {
  expect report.verdict is not :unstable(_)
  :leaks(leaks) = report.verdict else return Map()
  Map.of(leaks, leak => ((leak.input, leak.output), leak.reach))
}

test "checking that readings are present and in order changes no leak, reach or gap" (case: Case) {
  check_same_report(case)
}

test "even if idle meters are still in order when they're shuffled with their names" {
  busy = Column { kind: :unchecked, delay: 0, is_whole: false, idle_share: 0 }
  check_same_report(Case {
    rows: 30,
    spacing: :shared,
    meters: 3,
    are_meters_numbered: false,
    columns: [busy, busy, Column { ..busy, kind: :falling, idle_share: 94 }],
    offsets: (0, 0),
    calm: :a,
    wild_offset: 3,
    rule: :excluded,
    knows_calendar: false,
    only_cutoff: none,
    seed: -36_000_000_000_000,
  })
}

fn check_same_report(case: Case) {
  (checked, unchecked) = (case.report(true), case.report(false))
  expect findings(checked) == findings(unchecked)
  expect checked.gaps == unchecked.gaps
}
