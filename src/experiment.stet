// Runs a calculation on a table and on altered copies of it, and keeps the evidence.
import ./alter { Alteration, Future }
import ./availability { Arrival, Timing }
import ./categories { Categories }
import ./changes { Changes }
import ./compare { Comparison, Difference, Output }
import ./evidence { Trial, Witness }
import ./inputs { Input }
import ./meters { Trend }
import ./setup { Options }
import ./tables { Table }

// An input on which the calculation didn't repeat its first output.
pub data Instability { input: Table, first_output: Table, variation: Variation }

pub type Variation = differed(List<Difference>) | failed

// A witness, and when the first thing arrives that it really alters.
pub data Peek { witness: Witness, due: Arrival }

// From the output that changed to that arrival.
pub fn Peek.length(self) -> Duration { peek_from(@witness.difference.time, @due) }

pub fn peek_from(time: Moment, due: Arrival) -> Duration { 1us * (due - time.micros()) }

// What came of several alterations of one future.
pub data Probe {
  // The longest peek by each part of the output.
  peeks: Map<Output, Peek> = Map(),
  // The inputs that were really altered in a run that gave an output.
  tested: Set<Input> = Set(),
  // Those that were in a run that failed.
  refused: Set<Input> = Set(),
  // How many runs gave an output.
  answers: Int = 0,
  // How many runs failed. A failure on altered data is no evidence either way.
  refusals: Int = 0,
  // Whether a run that gave an output altered what arrives just at the future's `from`. An
  // alteration may happen to leave its first values as they were.
  is_start_tested: Bool = false,
  // Whether a run gave an output with the columns so shuffled that none of them can be a meter.
  is_order_free: Bool = false,
  // The way that a column was allowed to go, if it took stand-ins to alter it.
  meters: Map<Text, Trend> = Map(),
}

// Whether the calculation refused every alteration that begins where the future does.
pub fn Probe.is_start_refused(self) -> Bool { @refusals > 0 and not @is_start_tested }

// Whether it shows a peek by this output that's at least so long.
pub fn Probe.shows(self, output: Output, length: Duration) -> Bool {
  @peeks.get(output) is some(peek) and peek.length() >= length
}

fn Probe.keep_if_longest(edit self, take peek: Peek) {
  if @shows(peek.witness.difference.output, peek.length()) { return }
  @peeks[peek.witness.difference.output] = peek
}

// A table, and the output that the calculation gave for it.
pub data Experiment {
  table: Table,
  output: Table,
  timing: Timing,
  options: Options,
  // The columns that the calculation has been seen to treat as meters.
  meters: Map<Text, Trend> = Map(),
  // These are chosen by the analyst's own table, since every number repeats in a longer one.
  categories: Categories = Categories(),
}

// Returns the same experiment on another table, or none if the calculation refuses that.
pub fn Experiment.on<E>(self, table: Table, calculate: fn(Table) -> Table fails E) -> Experiment? {
  output = calculate(table) catch _ { return none }
  Experiment {
    table,
    output,
    timing: @timing,
    options: @options,
    meters: @meters,
    categories: @categories,
  }
}

pub fn Experiment.altered(self, alteration: Alteration, future: Future) -> Table {
  alteration.apply(@table, @timing, future, @options.seed, @categories)
}

pub fn Experiment.probe<E>(
  self,
  alterations: [Alteration],
  future: Future,
  calculate: fn(Table) -> Table fails E,
) -> Probe {
  var probe = Probe {}
  @add_to(edit probe, alterations, future, calculate)
  probe
}

// Tries more alterations of the same future, and then the stand-ins for any that are refused.
pub fn Experiment.add_to<E>(
  self,
  edit probe: Probe,
  alterations: [Alteration],
  future: Future,
  calculate: fn(Table) -> Table fails E,
) {
  var stand_ins = List<Alteration>(), trend: (Text, Trend)? = none
  for alteration in alterations {
    match @attempt(edit probe, alteration, future, calculate) {
      :accepted => trend = alteration.trend() else trend
      :refused => for other in alteration.stand_ins(@meters) { stand_ins.push_unique(other) }
      :changed_nothing => {}
    }
  }

  if probe.is_order_free { return }
  for stand_in in stand_ins {
    if @attempt(edit probe, stand_in, future, calculate) == :accepted {
      trend = stand_in.trend() else trend
    }
  }

  if not stand_ins.is_empty() and trend is some((name, way)) { probe.meters[name] = way }
}

type Outcome = accepted | refused | changed_nothing

fn Experiment.attempt<E>(
  self,
  edit probe: Probe,
  alteration: Alteration,
  future: Future,
  calculate: fn(Table) -> Table fails E,
) -> Outcome {
  trial = Trial(@table, @timing, alteration, future, @options.seed, @categories)
  changes = Changes(@table, @timing, alteration, future, trial.altered) else return :changed_nothing

  altered_output = calculate(trial.altered) catch _ {
    probe.refusals += 1
    probe.refused.extend(changes.inputs())
    return :refused
  }

  probe.answers += 1
  probe.tested.extend(changes.inputs())
  probe.is_start_tested = probe.is_start_tested or changes.includes_start()
  probe.is_order_free = probe.is_order_free or @is_shuffled(alteration, changes)

  witnesses = trial.witnesses(@output, altered_output, @comparison())
  if witnesses.is_empty() { return :accepted }

  due = changes.first_arrival()
  for witness in take witnesses { probe.keep_if_longest(Peek { witness, due }) }
  :accepted
}

// A few resampled readings may be in order by luck. This many are about once in a million times,
// even if each belongs to a different meter.
const too_many_for_luck = 20

fn Experiment.is_shuffled(self, alteration: Alteration, changes: Changes) -> Bool {
  :perturb(names, :resampled) = alteration else return false

  // Idle meters stay in order if their names are shuffled with them.
  if names.any(name => @meters.has(name)) { return false }
  changes.columns_differing(too_many_for_luck) == names.size
}

// Fails unless the unaltered table still gives its first output.
pub fn Experiment.check_stable<E>(self, calculate: fn(Table) -> Table fails E) fails Instability {
  claim fails == (check_repeat failed _)
  claim if succeeds { check_repeat.calls.size == @options.repeats }

  for _ in 0..@options.repeats { _ = @repeated(@table, @output, calculate) }
}

// Fails unless both of a witness's datasets give their outputs again, and those still differ.
// Otherwise chance, or state that the calculation keeps, could pass for a leak.
pub fn Experiment.confirm<E>(self, witness: Witness, calculate: fn(Table) -> Table fails E)
    fails Instability {
  claim fails == (check_repeat failed _)

  exact = Comparison { keys: @options.output_keys }
  for _ in 0..@options.repeats {
    original_output = @repeated(witness.original, witness.original_output, calculate)
    altered_output = @repeated(witness.altered, witness.altered_output, calculate)
    differences = @comparison().differences(original_output, altered_output, witness.cutoff)
    if differences.any(difference => difference.output == witness.difference.output) { continue }

    // Each output varied by less than the tolerance, but that was enough to make the witness.
    _ = check_repeat(exact, witness.original, witness.original_output, original_output)
    _ = check_repeat(exact, witness.altered, witness.altered_output, altered_output)
  }
}

// Runs the calculation again, and fails unless it gives the same output within the tolerance.
fn Experiment.repeated<E>(
  self,
  input: Table,
  first_output: Table,
  calculate: fn(Table) -> Table fails E,
) -> Table fails Instability {
  output = some(calculate(input)) catch _ { none }
  check_repeat(@comparison(), input, first_output, output)
}

// Returns the output of a repeated run, which is none if that was refused. Every instability is
// found here.
internal fn check_repeat(
  comparison: Comparison,
  input: Table,
  first_output: Table,
  take output: Table?,
) -> Table fails Instability {
  claim if succeeds {
    identical(output, some(result)) and comparison.are_same(first_output, result, none)
  }

  claim if identical(output, some(first_output)) { succeeds }

  given = output else fail Instability { input, first_output, variation: :failed }
  differences = comparison.differences(first_output, given, none)
  if not differences.is_empty() {
    fail Instability { input, first_output, variation: :differed(differences) }
  }

  given
}

fn Experiment.comparison(self) -> Comparison {
  Comparison { keys: @options.output_keys, tolerance: @options.tolerance }
}
