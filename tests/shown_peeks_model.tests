// Judges each peek by a log of the runs. Whichever table changed an output, and however the search
// came to try it, the peek is at least the time from that output to the first altered arrival.
import lookahead { Inclusion, Leak, Options, Perturbation, Table, Timing, detect }
import random
import ../src/samples { Refusal, wiggles }
import ./helpers/reports { blamed, leaks_of }
import ./helpers/schedules { Spacing, hour }

type Rows = Int where 2 <= it <= 16
type Row = Int where 0 <= it <= 15
type Percent = Int where 0 <= it <= 100
type Name = x | lag

data Case {
  rows: Rows,
  spacing: Spacing,
  source: Name,
  // Whether an output only says if two neighbors are the same, which altering both may not change.
  compares: Bool,
  refused_starts: Set<Row>,
  ruled_out: Set<Perturbation>,
  rule: Inclusion,
  cutoff_at: Percent,
  seed: Int,
}

// For each record, one of the choices. Each `salt` gives other ones.
fn Case.drawn(self, salt: Int, choices: [Int]) -> List<Int> {
  var rng = random.new(@seed +% salt)
  List.filled_by(@rows, _ => choices[rng.below(choices.size)])
}

fn Case.hours(self) -> List<Int> { @spacing.hours(@rows, @seed) }

fn Case.lags(self) -> List<Int> { @drawn(1, [0, 0, 0, 0, 1, 3, 8]) }

fn Case.cutoff(self) -> Int { @hours()[@rows - 1] * (100 - @cutoff_at) / 100 }

// Some alterations leave a 0 or a missing value as it was, and so begin later than they meant to.
fn Case.table(self) -> Table {
  Table(@hours().map(hour))
    .with_numbers("x", @drawn(2, [-1, 0, 0, 1, 7])
      .map(n => if n < 0 { none } else { some(F64(n)) }))
    .with_numbers("lag", @lags().map(lag => some(F64(lag))))
}

// Each record of each of two outputs reads its own distance ahead.
fn Case.calculate(self, table: Table) -> Table {
  numbers = table.numbers(@source.name)
  var output = Table(table.times)
  for at in 0..2 {
    aheads = @drawn(3 + at, [0, 1, 3, 3, 6])
    output = output.with_numbers("{at}", List.filled_by(@rows, row => {
      far = row + aheads[row]
      if not @compares { return try numbers.get(far) }
      some(F64(Int(numbers.get(far) == numbers.get(far - 1))))
    }))
  }

  output
}

fn changed_rows(before: Table, after: Table, name: Str) -> List<Int> {
  List
    .filled_by(before.size(), row => row)
    .filter(row => before.values(name)[row] != after.values(name)[row])
}

// Returns the leaks, and each table that the calculation accepted.
fn Case.run(self) -> (List<Leak>, List<Table>) {
  real = @table()
  timing = Timing([], @rule).with_delay_column("x", "lag", 1h)
  var accepted = List<Table>()
  report = detect(
    real,
    Timing { ..timing, timestamp_delay: -1000h },
    table => {
      first = Name.all.flat_map(name => changed_rows(real, table, name.name)).min()
      if first is some(row) and @refused_starts.has(row) { fail Refusal {} }
      accepted.push(table)
      @calculate(table)
    },
    Options {
      cutoffs: :at([hour(@cutoff())]),
      perturbations: Perturbation.all.filter(way => not @ruled_out.has(way)),
      extend: false,
      seed: @seed,
    },
  )

  (leaks_of(report), accepted)
}

// In hours, the peek that a table shows for an output column, if just the source was altered.
fn Case.shown(self, altered: Table, column: Str) -> Int? {
  (real, hours, lags) = (@table(), @hours(), @lags())
  if Name.all.filter(name => real.values(name.name) != altered.values(name.name)) != [@source] {
    return none
  }

  dues = changed_rows(real, altered, @source.name).map(row => hours[row] + lags[row])
  now = hours[try changed_rows(@calculate(real), @calculate(altered), column).first()]
  if now > @cutoff() { none } else { (try dues.min()) - now }
}

test "a peek is the longest that any run showed, and its witness shows it" (case: Case) {
  (leaks, accepted) = case.run()
  for column in ["0", "1"] {
    // Altering both columns may happen to change just one, and that run is part of their search.
    found = leaks.filter(leak => leak.output == :column(column))
    for shown in accepted.filter_map(table => case.shown(table, column)) {
      expect found.any(leak => leak.reach.peek >= 1h * shown)
    }

    if found.first_where(leak => leak.input is :column(_)) is some(leak) {
      expect case.shown(leak.witness.altered, column) == leak.reach.peek / 1h
    }
  }
}

type Ahead = Int where 17 <= it <= 40

test "a long peek that one input's search steps over isn't blamed on another's" (
  aheads: [Ahead; 2],
  cutoff_row: Row,
  seed: Int,
) {
  times = Spacing.uneven.hours(100, seed).map(hour)
  table = Table(times).with_numbers("x", wiggles(100)).with_numbers("idle", wiggles(100))
  timing = Timing([("x", 0s), ("idle", 30m)], :included)
  report = detect(
    table,
    timing,
    records => {
      numbers = records.numbers("x")
      var labels = Table(records.times)
      for at, ahead in aheads {
        labels = labels.with_numbers(
          "{at}",
          List.filled_by(numbers.size, row => try numbers.get(row + ahead)),
        )
      }

      labels
    },
    Options { cutoffs: :at([times[40 + cutoff_row]]), extend: false, seed },
  )

  expect blamed(report) == [(:column("x"), :column("0")), (:column("x"), :column("1"))]
}
