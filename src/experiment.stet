// Runs a calculation on a table and on altered copies of it, and keeps the evidence.
import ./alter { Alteration, Future }
import ./availability { Timing }
import ./compare { Comparison, Difference, Output }
import ./evidence { Trial, Witness }
import ./setup { Options }
import ./tables { Table }

// An input on which the calculation didn't repeat its first output.
pub data Instability { input: Table, first_output: Table, variation: Variation }

pub type Variation = differed(List<Difference>) | failed

type Outcome =
  // The calculation failed on the altered table, which is no evidence either way.
  | refused
  // There's a witness for each part of the output that changed by the cutoff.
  | ran(List<Witness>)

// A table, and the output that the calculation gave for it.
pub data Experiment { table: Table, output: Table, timing: Timing, options: Options }

// Returns the same experiment on another table, or none if the calculation refuses that.
pub fn Experiment.on<E>(self, table: Table, calculate: fn(Table) -> Table fails E) -> Experiment? {
  output = calculate(table) catch _ { return none }
  Experiment { table, output, timing: @timing, options: @options }
}

fn Experiment.run<E>(
  self,
  alteration: Alteration,
  future: Future,
  calculate: fn(Table) -> Table fails E,
) -> Outcome {
  trial = Trial(@table, @timing, alteration, future, @options.seed)
  altered_output = calculate(trial.altered) catch _ { return :refused }
  :ran(trial.witnesses(@output, altered_output, @comparison()))
}

// Tries each alteration, and returns the earliest change to each part of the output.
pub fn Experiment.probe<E>(
  self,
  alterations: [Alteration],
  future: Future,
  calculate: fn(Table) -> Table fails E,
) -> Map<Output, Witness> {
  var earliest = Map<Output, Witness>()
  for alteration in alterations {
    :ran(witnesses) = @run(alteration, future, calculate) else continue
    for witness in witnesses {
      Difference { output, time, .. } = witness.difference
      if earliest.get(output) is some(known) and known.difference.time <= time { continue }
      earliest[output] = witness
    }
  }

  earliest
}

// Fails unless the unaltered table still gives its first output.
pub fn Experiment.check_stable<E>(self, calculate: fn(Table) -> Table fails E) fails Instability {
  for _ in 0..@options.repeats { @check_repeats(@table, @output, calculate) }
}

// Fails unless both of a witness's datasets give their outputs again. Otherwise chance, or state
// that the calculation keeps, could pass for a leak.
pub fn Experiment.confirm<E>(self, witness: Witness, calculate: fn(Table) -> Table fails E)
    fails Instability {
  for _ in 0..@options.repeats {
    @check_repeats(witness.original, witness.original_output, calculate)
    @check_repeats(witness.altered, witness.altered_output, calculate)
  }
}

fn Experiment.check_repeats<E>(
  self,
  input: Table,
  first_output: Table,
  calculate: fn(Table) -> Table fails E,
) fails Instability {
  output = calculate(input) catch _ { fail Instability { input, first_output, variation: :failed } }
  differences = @comparison().differences(first_output, output, none)
  if not differences.is_empty() {
    fail Instability { input, first_output, variation: :differed(differences) }
  }
}

fn Experiment.comparison(self) -> Comparison {
  Comparison { keys: @options.output_keys, tolerance: @options.tolerance }
}
