// Draws columns of a few values, and works out what has to be reported without the detector's help.
import lookahead { Options, Report, Table, Value, detect }
import random
import ../src/samples { days }
import ./calculations { fill_gaps, most_common, prompt_column }

type Rows = Int where 2 <= it <= 24
type Kinds = Int where 1 <= it <= 12
type Percent = Int where 0 <= it <= 100

// A column in which one value is the usual one, and each record may have another of its kinds.
data Case { rows: Rows, kinds: Kinds, usual_share: Percent, is_text: Bool, seed: Int }

fn Case.values(self) -> List<Value> {
  var rng = random.new(@seed)
  usual = rng.below(@kinds)
  List.filled_by(@rows, _ => {
    kind = if rng.below(100) < @usual_share { usual } else { rng.below(@kinds) }
    if @is_text { Value.text("status {kind}") } else { :number(F64(kind)) }
  })
}

fn Case.report<E>(self, values: [Value], calculate: fn(Table) -> Table fails E) -> Report {
  table = Table(days(values.size)).with_values("x", copy values)
  detect(table, prompt_column("x"), calculate, Options { seed: @seed })
}

// Whether one leak is reported, from the column, and it depends on the whole dataset.
fn is_whole_dataset(report: Report) -> Bool {
  :leaks([leak]) = report.verdict else return false
  leak.input == :column("x") and leak.reach.extent == :whole_dataset and report.gaps.is_empty()
}

test "the most common value depends on the whole dataset wherever the future could change it" (
  case: Case,
  gap_at: Percent,
) {
  var values = case.values()
  gap = (case.rows - 1) * gap_at / 100
  values[gap] = :missing
  could_change = values.any(value => {
    most_common(values[..=gap] + List.filled(case.rows - gap - 1, value)) != most_common(values)
      and value is not :missing
  })

  report = case.report(values, table => fill_gaps(table, "x", none))
  if could_change or report.verdict is :leaks(_) { expect is_whole_dataset(report) }
}

test "the most common value so far is never accused" (case: Case, gap_at: Percent) {
  var values = case.values()
  values[(case.rows - 1) * gap_at / 100] = :missing
  expect case.report(values, table => fill_gaps(table, "x", 0)).verdict is :no_leak_found
}
