// Runs a calculation on a table and on altered copies of it, and keeps the evidence.
import ./alter { Alteration, Future }
import ./availability { Arrival, Timing, arrival }
import ./categories { Categories }
import ./compare { Comparison, Difference, Output }
import ./delays { Delays }
import ./evidence { Trial, Witness }
import ./inputs { Input }
import ./meters { Trend }
import ./setup { Options }
import ./tables { Table, Value }

// An input on which the calculation didn't repeat its first output.
pub data Instability { input: Table, first_output: Table, variation: Variation }

pub type Variation = differed(List<Difference>) | failed

// What came of several alterations of one future.
pub data Probe {
  // The longest peek by each part of the output.
  witnesses: Map<Output, Witness> = Map(),
  // When the first thing arrives that each of those witnesses really alters.
  dues: Map<Output, Arrival> = Map(),
  // The inputs that were really altered in a run that gave an output.
  tested: Set<Input> = Set(),
  // Those that were in a run that failed.
  refused: Set<Input> = Set(),
  // How many runs gave an output.
  answers: Int = 0,
  // How many runs failed. A failure on altered data is no evidence either way.
  refusals: Int = 0,
  // Whether a run that gave an output altered what arrives just at the future's `from`. An
  // alteration may happen to leave its first values as they were.
  is_start_tested: Bool = false,
  // Whether a run gave an output with the columns so shuffled that none of them can be a meter.
  is_order_free: Bool = false,
  // The way that a column was allowed to go, if it took stand-ins to alter it.
  meters: Map<Text, Trend> = Map(),
}

// Whether the calculation refused every alteration that begins where the future does.
pub fn Probe.is_start_refused(self) -> Bool { @refusals > 0 and not @is_start_tested }

// From the output that changed to the first arrival that was altered, or none if it didn't change.
pub fn Probe.peek(self, output: Output) -> Duration? {
  peek_from((try @witnesses.get(output)).difference.time, @dues[output])
}

pub fn peek_from(time: Moment, due: Arrival) -> Duration { 1us * (due - time.micros()) }

// A table, and the output that the calculation gave for it.
pub data Experiment {
  table: Table,
  output: Table,
  timing: Timing,
  options: Options,
  // The columns that the calculation has been seen to treat as meters.
  meters: Map<Text, Trend> = Map(),
  // These are chosen by the analyst's own table, since every number repeats in a longer one.
  categories: Categories = Categories(),
}

// Returns the same experiment on another table, or none if the calculation refuses that.
pub fn Experiment.on<E>(self, table: Table, calculate: fn(Table) -> Table fails E) -> Experiment? {
  output = calculate(table) catch _ { return none }
  Experiment {
    table,
    output,
    timing: @timing,
    options: @options,
    meters: @meters,
    categories: @categories,
  }
}

pub fn Experiment.probe<E>(
  self,
  alterations: [Alteration],
  future: Future,
  calculate: fn(Table) -> Table fails E,
) -> Probe {
  var probe = Probe {}
  @add_to(edit probe, alterations, future, calculate)
  probe
}

// Tries more alterations of the same future, and then the stand-ins for any that are refused.
pub fn Experiment.add_to<E>(
  self,
  edit probe: Probe,
  alterations: [Alteration],
  future: Future,
  calculate: fn(Table) -> Table fails E,
) {
  var stand_ins = List<Alteration>(), trend: (Text, Trend)? = none
  for alteration in alterations {
    match @attempt(edit probe, alteration, future, calculate) {
      :accepted => trend = alteration.trend() else trend
      :refused => for other in alteration.stand_ins(@meters) { stand_ins.push_unique(other) }
      :changed_nothing => {}
    }
  }

  if probe.is_order_free { return }
  for stand_in in stand_ins {
    if @attempt(edit probe, stand_in, future, calculate) == :accepted {
      trend = stand_in.trend() else trend
    }
  }

  if not stand_ins.is_empty() and trend is some((name, way)) { probe.meters[name] = way }
}

type Outcome = accepted | refused | changed_nothing

fn Experiment.attempt<E>(
  self,
  edit probe: Probe,
  alteration: Alteration,
  future: Future,
  calculate: fn(Table) -> Table fails E,
) -> Outcome {
  trial = Trial(@table, @timing, alteration, future, @options.seed, @categories)
  changed = changed_inputs(alteration, @table, trial.altered)
  if changed.is_empty() { return :changed_nothing }

  altered_output = calculate(trial.altered) catch _ {
    probe.refusals += 1
    probe.refused.extend(changed)
    return :refused
  }

  probe.answers += 1
  probe.tested.extend(changed)
  if not probe.is_start_tested and future.from is some(start) {
    probe.is_start_tested = @is_altered_at(trial.altered, changed, start)
  }

  if @is_shuffled(alteration, trial.altered) { probe.is_order_free = true }
  witnesses = trial.witnesses(@output, altered_output, @comparison())
  if witnesses.is_empty() { return :accepted }

  due = @first_altered(trial.altered, changed, future)
  for witness in take witnesses {
    Difference { output, time, .. } = witness.difference
    if probe.peek(output) is some(known) and known >= peek_from(time, due) { continue }
    probe.dues[output] = due
    probe.witnesses[output] = witness
  }

  :accepted
}

// An alteration may change nothing, as when it blanks values that are already missing.
fn changed_inputs(alteration: Alteration, original: Table, altered: Table) -> List<Input> {
  if altered.size() < original.size() { return [:records] }
  names = alteration.names()
  var changed = List<Input>()
  for at, column in original.columns {
    if names.has(column.name) and differs(column.values, altered.columns[at].values) {
      changed.push(:column(column.name))
    }
  }

  changed
}

// Whether an alteration that begins at `due` changed anything that arrives just then.
fn Experiment.is_altered_at(self, altered: Table, changed: [Input], due: Arrival) -> Bool {
  if altered.size() < @table.size() { return true }
  for at, column in @table.columns {
    if not changed.has(:column(column.name)) { continue }
    rows = rows_arriving_at(@table.times, @timing.delays_of(@table, column.name), due)
    values = altered.columns[at].values
    if differs(rows.map(row => column.values[row]), rows.map(row => values[row])) { return true }
  }

  false
}

// When the first thing arrives that an alteration really changed. It may have left its first values
// as they were, and then it shows a longer peek than it set out to.
fn Experiment.first_altered(self, altered: Table, changed: [Input], future: Future) -> Arrival {
  firsts = changed.filter_map(input => {
    at = @table.columns.find_where(column => input == :column(column.name))
    @first_arrival(input, future, row => {
      column = at else return true
      not is_untouched(@table.columns[column].values[row], altered.columns[column].values[row])
    })
  })

  firsts.min() else panic("what changed is in the future")
}

// When an input first arrives in the future, among the records that are picked.
fn Experiment.first_arrival(
  self,
  input: Input,
  future: Future,
  is_picked: fn(Int) -> Bool,
) -> Arrival? {
  delays = input.longest_delays(@table, @timing)
  var first: Arrival? = none
  for row, time in @table.times[..] {
    due = arrival(time, delays.at(row))
    if first is some(known) and known <= due { continue }
    if future.has(@timing, time, delays.at(row)) and is_picked(row) { first = due }
  }

  first
}

// This goes by a number's bits, since a calculation can tell 0 from -0.
fn is_untouched(real: Value, altered: Value) -> Bool {
  if real is :number(x) and altered is :number(y) { x.bits() == y.bits() } else { real == altered }
}

fn rows_arriving_at(times: [Moment], delays: Delays, due: Arrival) -> List<Int> {
  var start = 0, end = times.size
  if delays is :fixed(delay) {
    start = times.partition_point(time => arrival(time, delay) < due)
    end = times.partition_point(time => arrival(time, delay) <= due)
  }

  var rows = List<Int>()
  for row in start..end {
    if arrival(times[row], delays.at(row)) == due { rows.push(row) }
  }

  rows
}

// A few resampled readings may be in order by luck. This many are about once in a million times,
// even if each belongs to a different meter.
const too_many_for_luck = 20

fn Experiment.is_shuffled(self, alteration: Alteration, altered: Table) -> Bool {
  :perturb(names, :resampled) = alteration else return false

  // Idle meters stay in order if their names are shuffled with them.
  if names.any(name => @meters.has(name)) { return false }
  for at, column in @table.columns {
    if not names.has(column.name) { continue }
    if not differs(column.values, altered.columns[at].values, too_many_for_luck) { return false }
  }

  true
}

// Whether at least `count` values differ. It starts at the end, since that's the part that gets
// altered.
fn differs(original: [Value], altered: [Value], count: Int = 1) -> Bool {
  exact = Comparison {}
  var found = 0
  for row, value in reverse original {
    if not exact.is_same(value, altered[row]) { found += 1 }
    if found == count { return true }
  }

  false
}

// Fails unless the unaltered table still gives its first output.
pub fn Experiment.check_stable<E>(self, calculate: fn(Table) -> Table fails E) fails Instability {
  claim fails == (check_repeat failed _)
  claim if succeeds { check_repeat.calls.size == @options.repeats }

  for _ in 0..@options.repeats { _ = @repeated(@table, @output, calculate) }
}

// Fails unless both of a witness's datasets give their outputs again, and those still differ.
// Otherwise chance, or state that the calculation keeps, could pass for a leak.
pub fn Experiment.confirm<E>(self, witness: Witness, calculate: fn(Table) -> Table fails E)
    fails Instability {
  claim fails == (check_repeat failed _)

  exact = Comparison { keys: @options.output_keys }
  for _ in 0..@options.repeats {
    original_output = @repeated(witness.original, witness.original_output, calculate)
    altered_output = @repeated(witness.altered, witness.altered_output, calculate)
    differences = @comparison().differences(original_output, altered_output, witness.cutoff)
    if differences.any(difference => difference.output == witness.difference.output) { continue }

    // Each output varied by less than the tolerance, but that was enough to make the witness.
    _ = check_repeat(exact, witness.original, witness.original_output, original_output)
    _ = check_repeat(exact, witness.altered, witness.altered_output, altered_output)
  }
}

// Runs the calculation again, and fails unless it gives the same output within the tolerance.
fn Experiment.repeated<E>(
  self,
  input: Table,
  first_output: Table,
  calculate: fn(Table) -> Table fails E,
) -> Table fails Instability {
  output = some(calculate(input)) catch _ { none }
  check_repeat(@comparison(), input, first_output, output)
}

// Returns the output of a repeated run, which is none if that was refused. Every instability is
// found here.
internal fn check_repeat(
  comparison: Comparison,
  input: Table,
  first_output: Table,
  take output: Table?,
) -> Table fails Instability {
  claim if succeeds {
    identical(output, some(result)) and comparison.are_same(first_output, result, none)
  }

  claim if identical(output, some(first_output)) { succeeds }

  given = output else fail Instability { input, first_output, variation: :failed }
  differences = comparison.differences(first_output, given, none)
  if not differences.is_empty() {
    fail Instability { input, first_output, variation: :differed(differences) }
  }

  given
}

fn Experiment.comparison(self) -> Comparison {
  Comparison { keys: @options.output_keys, tolerance: @options.tolerance }
}
