// Finds where a calculation over time uses information that it couldn't yet have had.

pub module

import ./src/availability
import ./src/categories { Categories }
import ./src/compare
import ./src/coverage
import ./src/cutoffs
import ./src/delays
import ./src/evidence
import ./src/experiment { Experiment }
import ./src/inputs
import ./src/perturb
import ./src/reach
import ./src/report
import ./src/search { Search }
import ./src/setup { check_allowed_outputs, check_output_keys, check_setup }
import ./src/tables

// The data.
pub type Table = tables.Table
pub type Column = tables.Column
pub type Record = tables.Record
pub type Value = tables.Value
pub type TableError = tables.TableError

// What the analyst declares.
pub type Timing = availability.Timing
pub type DelayColumn = delays.DelayColumn
pub type Inclusion = availability.Inclusion
pub type Options = setup.Options
pub type Cutoffs = cutoffs.Cutoffs
pub type Count = cutoffs.Count
pub type Perturbation = perturb.Perturbation
pub type SetupError = setup.SetupError

// What's found.
pub type Report = report.Report
pub type Verdict = report.Verdict
pub type Gap = coverage.Gap
pub type Leak = report.Leak
pub type Input = inputs.Input
pub type Output = compare.Output
pub type Reach = reach.Reach
pub type Extent = reach.Extent
pub type Witness = evidence.Witness
pub type Comparison = compare.Comparison
pub type Difference = compare.Difference
pub type Change = compare.Change
pub type ValueChange = compare.ValueChange
pub type Instability = experiment.Instability
pub type Variation = experiment.Variation

// Runs `calculate` on the table, and on copies in which what isn't available at a cutoff has been
// altered or withheld, and reports the earlier outputs that change.
//
// The table has to be in order of time. If `calculate` fails on its first run, so does this.
pub fn detect<E>(
  table: Table,
  timing: Timing,
  calculate: fn(Table) -> Table fails E,
  options: Options = Options {},
) -> Report fails SetupError | E {
  check_setup(table, timing, options)
  output = calculate(table)
  check_output_keys(output, options)
  check_allowed_outputs(output, options)

  categories = Categories.of(table, timing)
  var search = Search(Experiment { table, output, timing, options, categories })
  search.report(calculate)
}
