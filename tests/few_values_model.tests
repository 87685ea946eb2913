// Draws columns of a few values, and works out what has to be reported without the detector's help.
import lookahead { Options, Perturbation, Reach, Report, Table, Timing, Value, detect }
import random
import ../src/samples { Refusal, day, days }
import ./helpers/calculations { endless, fill_gaps, most_common, occurs, output, prompt_column }
import ./helpers/reports { is_whole_dataset, only_leak }

type Rows = Int where 2 <= it <= 24
type Kinds = Int where 1 <= it <= 12
type Percent = Int where 0 <= it <= 100

// A column in which one value is the usual one, and each record may have another of its kinds.
data Case { rows: Rows, kinds: Kinds, usual_share: Percent, is_text: Bool, seed: Int }

fn Case.values(self) -> List<Value> {
  var rng = random.new(@seed)
  usual = rng.below(@kinds)
  List.filled_by(@rows, _ => {
    kind = if rng.below(100) < @usual_share { usual } else { rng.below(@kinds) }
    if @is_text { Value.text("status {kind}") } else { :number(F64(kind)) }
  })
}

fn Case.report<E>(self, values: [Value], calculate: fn(Table) -> Table fails E) -> Report {
  table = Table(days(values.size)).with_values("x", copy values)
  detect(table, prompt_column("x"), calculate, Options { seed: @seed })
}

test "the most common value depends on the whole dataset wherever the future could change it" (
  case: Case,
  gap_at: Percent,
) {
  var values = case.values()
  gap = (case.rows - 1) * gap_at / 100
  values[gap] = :missing
  could_change = values.any(value => {
    most_common(values[..=gap] + List.filled(case.rows - gap - 1, value)) != most_common(values)
      and value is not :missing
  })

  report = case.report(values, table => fill_gaps(table, "x", none))
  if could_change or report.verdict is :leaks(_) { expect is_whole_dataset(report, "x") }
}

test "the most common value so far is never accused" (case: Case, gap_at: Percent) {
  var values = case.values()
  values[(case.rows - 1) * gap_at / 100] = :missing
  expect case.report(values, table => fill_gaps(table, "x", 0)).verdict is :no_leak_found
}

// The values of some of the records.
type Picks = List<Percent> where 1 <= it.size <= 3

fn picked(values: [Value], picks: Picks) -> List<Value> {
  picks.map(pick => values[(values.size - 1) * pick / 100])
}

test "whether some values ever occur depends on the whole dataset wherever the future could tell" (
  case: Case,
  picks: Picks,
  is_only_later: Bool,
  is_picky: Bool,
) {
  values = case.values()
  wanted = picked(values, picks)
  report = case.report(values, table => {
    if is_picky and not table.values("x").all(value => values.has(value)) { fail Refusal {} }
    occurs(table, "x", wanted, if is_only_later { 1 } else { -endless }, endless)
  })

  could_change = if is_only_later {
    values.any(value => not wanted.has(value))
  } else {
    not wanted.has(values[0])
  }

  if could_change or not is_picky and is_only_later { expect is_whole_dataset(report, "x") }
}

test "nor does a longer peek by other records hide that" (case: Case, pick: Percent, ahead: Kinds) {
  values = case.values()
  wanted = picked(values, [pick])
  report = case.report(values, table => {
    ever = occurs(table, "x", wanted, -endless, endless).numbers("out")
    soon = occurs(table, "x", wanted, ahead, ahead).numbers("out")
    output(table, List.filled_by(table.size(), row => 2.0 * (try ever[row]) + (try soon[row])))
  })

  if report.verdict is :leaks(leaks) { expect leaks.all(leak => leak.reach.extent != :bounded) }
}

test "whether a value occurs in the next few records is a peek of just that length" (
  case: Case,
  pick: Percent,
  ahead: Kinds,
) {
  values = case.values()
  wanted = picked(values, [pick])
  report = case.report(values, table => occurs(table, "x", wanted, 1, ahead))

  // The last record of a window matters only if none of the others has settled the answer.
  is_unsettled = List
    .filled_by(max(0, case.rows - ahead - 1), row => row)
    .any(row => not values[row + 1..row + ahead].has(wanted[0]))
  if is_unsettled {
    expect only_leak(report).reach == Reach { peek: 24h * ahead, steps: ahead, extent: :bounded }
  } else if ahead <= case.rows {
    expect only_leak(report).reach.steps <= ahead
      and only_leak(report).reach.extent != :whole_dataset
  }

  expect report.gaps.is_empty()
}

test "whether a value has occurred so far is never accused" (case: Case, picks: Picks) {
  values = case.values()
  report = case.report(values, table => occurs(table, "x", picked(values, picks), -endless, 0))
  expect report.verdict is :no_leak_found
}

test "with any cutoff and few perturbations, a leak that's found is still its column's alone" (
  case: Case,
  pick: Percent,
  cutoff_at: Percent,
  others: Set<Perturbation>,
  is_only_later: Bool,
) {
  values = case.values()
  wanted = picked(values, [pick])
  table = Table(days(case.rows))
    .with_values("x", values)
    .with_numbers("unused", List.filled_by(case.rows, row => some(F64(10 + row % 2))))
  report = detect(
    table,
    Timing([("x", 0s), ("unused", 0s)], :included),
    records => occurs(records, "x", wanted, if is_only_later { 1 } else { -endless }, endless),
    Options {
      cutoffs: :at([day((case.rows - 2) * cutoff_at / 100)]),
      perturbations: [Perturbation.resampled] + others.keys(),
    },
  )

  // Only a made-up value can take the place of a column's only one.
  if values.all(value => wanted.has(value)) { return }
  if report.verdict is :leaks(_) { expect is_whole_dataset(report, "x") }
}
