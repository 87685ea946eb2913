// Gives a calculation drawn reasons to refuse a table, and judges the report's gaps by a log of the
// tables that it accepted.
import lookahead {
  Cutoffs, Gap, Inclusion, Input, Options, Perturbation, Report, Table, Timing, Value, detect,
}
import random
import ../src/samples { Refusal }
import ./helpers/schedules { Spacing, has_arrived, hour, hour_of, known_times, known_values }

type Name = a | b
type Rows = Int where 0 <= it <= 8
type Delay = Int where -3 <= it <= 2
type Hour = Int where -1 <= it <= 8
type Row = Int where 0 <= it <= 7
type Share = Int where 2 <= it <= 6

type Contents = measurements | statuses | constant | empty

type Rule =
  // The column can't be altered at all, or can't be in its first records.
  | fixed(Name)
  | settled(Name, Row)
  | only_real_values(Name)
  | no_gaps(Name)
  | altered_together
  | every_record
  // All but one in this many altered tables are refused, for no reason that the detector could
  // find.
  | whim(Share)

type Rules = List<Rule> where it.size <= 3

data Case {
  rows: Rows,
  spacing: Spacing,
  contents: [Contents; 2],
  delays: [Delay; 2],
  inclusion: Inclusion,
  rules: Rules,
  first_output: Hour,
  // Whether the output reads the last value of the first column.
  does_leak: Bool,
  ruled_out: Set<Perturbation>,
  truncate: Bool,
  seed: Int,
}

fn Case.hours(self) -> List<Int> { @spacing.hours(@rows, @seed) }

fn Case.table(self) -> Table {
  var rng = random.new(@seed), table = Table(@hours().map(hour))
  for name in Name.all {
    table = table.with_values(name.name, List.filled_by(@rows, _ => match @contents[Int(name)] {
      :measurements => Value.number(rng.float())
      :statuses => :text("status {rng.below(3)}")
      :constant => :number(0.0)
      :empty => :missing
    }))
  }

  table
}

fn Rule.accepts(self, real: Table, table: Table) -> Bool {
  match self {
    :fixed(name) => not alters(table, real, :column(name.name))
    :settled(name, last) =>
      table.values(name.name).first_items(last + 1) == real.values(name.name).first_items(last + 1)
    :only_real_values(name) =>
      table.values(name.name).all(value => real.values(name.name).has(value))
    :no_gaps(name) => not table.values(name.name).has(:missing)
    :altered_together => alters(table, real, :column("a")) == alters(table, real, :column("b"))
    :every_record => table.size() == real.size()
    :whim(share) => "{table}".bytes.sum(byte => Int(byte)) % share == 0
  }
}

// Removing a record doesn't count as altering its values.
fn alters(table: Table, real: Table, input: Input) -> Bool {
  :column(name) = input else return table.size() < real.size()
  table.size() == real.size() and table.values(name) != real.values(name)
}

fn Case.delay(self, input: Input) -> Int {
  :column(name) = input else return min(@delays[0], @delays[1])
  @delays[Int(name == "b")]
}

// The inputs that could leak at an hour, since there's an output by then and more of them to come.
fn Case.open_inputs(self, now: Int) -> List<Input> {
  last = @hours().last() else return []
  inputs: List<Input> = [:column("a"), :column("b"), :records]
  inputs.filter(input => {
    now >= @first_output
      and not has_arrived(last + @delay(input), now, @inclusion)
      and (input != :records or @truncate)
  })
}

data Outcome { report: Report, accepted: List<Table>, refused: List<Table> }

fn Case.outcome(self, cutoffs: Cutoffs) -> Outcome {
  real = @table()
  var accepted = List<Table>(), refused = List<Table>()
  report = detect(
    real,
    Timing([("a", 1h * @delays[0]), ("b", 1h * @delays[1])], @inclusion),
    table => {
      if table != real and not @rules.all(rule => rule.accepts(real, table)) {
        refused.push(table)
        fail Refusal {}
      }

      accepted.push(table)
      value = if @does_leak { table.values("a").last() else :missing } else { Value.missing }
      Table([hour(@first_output)]).with_values("out", [value])
    },
    Options {
      cutoffs,
      perturbations: Perturbation.all.filter(way => not @ruled_out.has(way)),
      truncate: @truncate,
      extend: false,
      seed: @seed,
    },
  )

  Outcome { report, accepted, refused }
}

// Whether one of the tables had this input altered, and was the real one as far as `now` can tell.
fn Case.was_altered(self, tables: [Table], input: Input, now: Int) -> Bool {
  real = @table()
  tables.any(table => {
    alters(table, real, input)
      and known_times(table, @delay(:records), now, @inclusion)
        == known_times(real, @delay(:records), now, @inclusion)
      and ["a", "b"].all(name => {
        delay = @delay(:column(name))
        known_values(table, name, delay, now, @inclusion)
          == known_values(real, name, delay, now, @inclusion)
      })
  })
}

test "at one cutoff, the gaps are just what no accepted table altered" (case: Case, now: Hour) {
  outcome = case.outcome(:at([hour(now)]))
  open = case.open_inputs(now)
  untested = open.filter(input => not case.was_altered(outcome.accepted, input, now))

  var gaps = untested.map(input => match input {
    :column(name) if case.was_altered(outcome.refused, input, now) =>
      Gap.refused_column(name, [hour(now)])
    else => :input(input)
  })

  if untested == open {
    gaps.push(if open.is_empty() { :nothing_to_watch } else { :cutoff(hour(now)) })
  }

  // Measuring a leak alters just the end of a future, which shows in the log but closes no gap.
  if case.does_leak and outcome.report.verdict is :leaks(_) {
    expect gaps.all(gap => outcome.report.gaps.has(gap))
    return
  }

  expect outcome.report.gaps == gaps
  expect if gaps.is_empty() {
    outcome.report.verdict is :no_leak_found
  } else {
    outcome.report.verdict is :inconclusive
  }

  expect outcome.report.refusals == outcome.refused.size
}

// The cutoffs in a column's gap for refusals, which is its only gap.
fn refused_at(report: Report, column: Str) -> List<Moment> {
  lists = report.gaps.filter_map(gap => match gap {
    :refused_column(name, cutoffs) if name == column => some(cutoffs)
    else => none
  })

  cutoffs = lists.first() else return []
  expect lists.size == 1 and not report.gaps.has(:input(:column(column)))
  cutoffs
}

type Count = Int where 1 <= it <= 4

test "at several, an input that no accepted table altered is a gap, and never clean" (
  case: Case,
  count: Count?,
) {
  outcome = case.outcome(if count is some(most) { :spread(most) } else { :every_time })
  Report { verdict, gaps, .. } = outcome.report

  // The output's own time is where the most is still to come, so the chosen cutoffs can't excuse
  // one.
  open = case.open_inputs(case.first_output)
  for input in open {
    if case.was_altered(outcome.accepted, input, case.first_output) { continue }
    if input is :column(name) and case.was_altered(outcome.refused, input, case.first_output) {
      expect not refused_at(outcome.report, name).is_empty()
    } else {
      expect gaps.has(:input(input))
    }
  }

  expect gaps.has(:nothing_to_watch) == open.is_empty()
  expect (verdict is :no_leak_found) == (gaps.is_empty() and verdict is not :leaks(_))
}

// Whether a table has this column altered, and each column that it alters is altered in just what's
// still to come at `now`.
fn Case.alters_from(self, table: Table, name: Str, now: Int) -> Bool {
  real = @table()
  alters(table, real, :column(name)) and ["a", "b"].all(other => {
    not alters(table, real, :column(other)) or List.filled_by(@rows, row => row).all(row => {
      (table.values(other)[row] == real.values(other)[row])
        == has_arrived(@hours()[row] + @delay(:column(other)), now, @inclusion)
    })
  })
}

test "a column has a gap if every alteration of it was refused at even one cutoff" (
  drawn: Case,
  count: Count?,
) {
  // Every alteration of these changes all that's to come, so the log shows which cutoff it's for.
  case = Case { ..drawn, contents: [:measurements, :measurements], does_leak: false }
  outcome = case.outcome(if count is some(most) { :spread(most) } else { :every_time })
  Report { verdict, cutoffs, .. } = outcome.report
  for name in ["a", "b"] {
    refused = cutoffs.filter(cutoff => {
      now = hour_of(cutoff)
      case.open_inputs(now).has(:column(name))
        and outcome.refused.any(table => case.alters_from(table, name, now))
        and not outcome.accepted.any(table => case.alters_from(table, name, now))
    })

    reported = refused_at(outcome.report, name)
    expect refused.all(cutoff => reported.has(cutoff))
    if not refused.is_empty() { expect verdict is :inconclusive }

    // With two delays, a table that's for a cutoff where only this column is to come could pass for
    // an earlier one's.
    if case.delays[0] == case.delays[1] { expect reported == refused }
  }
}

test "a cutoff is a gap just when its whole future is refused" (case: Case, last: Row) {
  // Every alteration that's allowed changes every value that's still to come.
  strict = Case {
    ..case,
    contents: [:measurements, :measurements],
    rules: [:settled(:a, last), :settled(:b, last), :every_record],
    does_leak: false,
    ruled_out: Set.of([Perturbation.resampled]),
  }

  report = strict.outcome(:every_time).report
  settled = case.hours().first_items(last + 1).last() else return
  refused = report.cutoffs.filter(cutoff => {
    now = hour_of(cutoff)
    open = case.open_inputs(now)
    not open.is_empty() and open.all(input => {
      input == :records or not has_arrived(settled + case.delay(input), now, case.inclusion)
    })
  })

  expect report.gaps.filter(gap => gap is :cutoff(_)) == refused.map(Gap.cutoff)
  if not refused.is_empty() { expect report.verdict is :inconclusive }

  // So is each column, at just the cutoffs where a settled value of its own is still to come.
  for name in ["a", "b"] {
    expect refused_at(report, name) == report.cutoffs.filter(cutoff => {
      now = hour_of(cutoff)
      now >= case.first_output
        and not has_arrived(settled + case.delay(:column(name)), now, case.inclusion)
    })
  }
}
