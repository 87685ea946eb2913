// The evidence for a leak. Only this module can make it, and it never calls the analyst's function,
// so its claims hold whatever that function does.
import ./alter { Alteration, Future }
import ./availability { Timing }
import ./categories { Categories }
import ./compare { Comparison, Difference }
import ./tables { Table }

// A table, and a copy of it with another future.
pub type Trial { timing: Timing, cutoff: Moment, original: Table, pub readonly altered: Table }
  claim @timing.agree(@original, @altered, @cutoff)

// Two datasets that are identical in everything that's available at the cutoff, and the outputs
// that they gave, which differ by then.
pub type Witness {
  pub readonly timing: Timing,
  pub readonly cutoff: Moment,
  pub readonly original: Table,
  pub readonly altered: Table,
  pub readonly original_output: Table,
  pub readonly altered_output: Table,
  pub readonly comparison: Comparison,
  pub readonly difference: Difference,
}
  claim @timing.agree(@original, @altered, @cutoff)
  claim @difference.time <= @cutoff
  claim @comparison.is_real(@difference, @original_output, @altered_output)
  claim not identical(@original_output, @altered_output)

pub fn Trial.new(
  table: Table,
  timing: Timing,
  alteration: Alteration,
  future: Future,
  seed: Int,
  categories: Categories,
) -> Trial {
  altered = alteration.apply(table, timing, future, seed, categories)
  Trial { timing, cutoff: future.cutoff, original: table, altered }
}

// Returns a witness for each part of the output that changed by the cutoff.
pub fn Trial.witnesses(
  self,
  original_output: Table,
  altered_output: Table,
  comparison: Comparison,
) -> List<Witness> {
  comparison.differences(original_output, altered_output, @cutoff).map(difference => Witness {
    timing: @timing,
    cutoff: @cutoff,
    original: @original,
    altered: @altered,
    original_output,
    altered_output,
    comparison,
    difference,
  })
}
