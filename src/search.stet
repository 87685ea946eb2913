// Traces each change in the earlier outputs to the input that causes it. This module decides what's
// searched, and in which order. Which of two leaks is reported is for findings.stet.
import ./availability { Arrival }
import ./checks { Dependence }
import ./compare { Output }
import ./coverage { Coverage }
import ./dependence { dependence_of }
import ./experiment { Experiment, Instability, check_repeat }
import ./extend { Extension }
import ./findings { Findings, explains }
import ./inputs { Input, inputs_of }
import ./levels { Levels }
import ./meters { Trend }
import ./report { Leak, Report }
import ./sweep { Sweep }
import ./tables { Table }

pub type Search {
  experiment: Experiment,
  cutoffs: List<Moment>,
  coverage: Coverage = Coverage(),
  // Once the calculation is known to leak, every level of an input is tried at every cutoff.
  has_leaked: Bool = false,
  // The inputs that showed no leak, but didn't have every level tried at every cutoff.
  rationed: Set<Input> = Set(),
  // The leaks that couldn't be tested for dependence on the whole dataset. Only those that end up
  // in the report make a gap.
  untested_extents: Set<(Input, Output)> = Set(),
}

pub fn Search.new(take experiment: Experiment) -> Search {
  Experiment { table, output, timing, options, .. } = experiment
  last_arrival = inputs_of(table).filter_map(input => input.last_arrival(table, timing)).max()
  last = last_arrival
    else return Search { experiment, cutoffs: options.cutoffs.choose([], [], options.seed) }
  cutoffs = options.cutoffs.choose(
    output.times.filter(time => not timing.is_due(last, time)),
    table.times.filter(time => not timing.is_due(last, time)),
    options.seed,
    timing.before_stragglers(table, output.times),
  )

  Search { experiment, cutoffs }
}

pub fn Search.report<E>(edit self, calculate: fn(Table) -> Table fails E) -> Report {
  // Wherever in the search a repeated run differs or is refused, nothing overrules that.
  claim (result.verdict is :unstable(_)) == (check_repeat failed _)
  claim if result.verdict is not :unstable(_) { Experiment.check_stable.calls.size == 2 }

  // It's never clean if an input went untested.
  claim if result.verdict is :no_leak_found { @coverage.is_complete(@experiment, result.cutoffs) }

  // Nothing is allowed but what the analyst asked for, and nothing at all if it's unstable.
  claim every leak in result.allowed { leak.stays_within(old @experiment.options.allowances) }
  claim if result.verdict is :unstable(_) { result.allowed.is_empty() }

  leaks = {
    @experiment.check_stable(calculate)
    found = @find_leaks(calculate)

    // A calculation that keeps state may only have begun to vary during the search.
    @experiment.check_stable(calculate)
    found
  } catch instability {
    return Report { verdict: :unstable(instability), cutoffs: [], gaps: [], refusals: 0 }
  }

  var gaps = @coverage.gaps(@experiment, @cutoffs)
  if leaks.any(leak => @untested_extents.has((leak.input, leak.output))) {
    gaps.push(:whole_dataset)
  }

  Report.of(leaks, @experiment.options, @cutoffs, gaps, @coverage.refusals)
}

fn Search.find_leaks<E>(edit self, calculate: fn(Table) -> Table fails E) -> List<Leak>
    fails Instability {
  claim fails == (check_repeat failed _)

  // The records come first, so that if they leak, no column escapes the blame for want of a level.
  from_records = @leaks_from(:records, calculate)
  columns = @experiment.table.columns.map(column => Input.column(column.name))
  var from_columns = columns.map(column => @leaks_from(column, calculate))
  from_groups = groups_of(@experiment).flat_map(group => @leaks_from(group, calculate))
  @try_missed_levels(columns, edit from_columns, calculate)

  var findings = Findings()
  for leaks in take from_columns {
    for leak in take leaks { findings.add(leak) }
  }

  // Altering several columns, or removing records, repeats each leak of a single column. So those
  // are reported only where they show a longer reach.
  for leak in take from_groups { @blame_fewest_columns(leak, edit findings, calculate) }
  for leak in from_records { @look_for_explanation(leak, edit findings, calculate) }
  unexplained = from_records.filter(leak => not findings.explain(leak))
  findings.leaks() + unexplained
}

// The sets of columns that are altered together. A longer delay may take a record out of the
// calculation's sight, and with it a leak of the other columns, so one set has no delay columns.
fn groups_of(experiment: Experiment) -> List<Input> {
  names = experiment.table.columns.map(column => column.name)
  ordinary = Input.columns(names).ordinary_names(experiment.timing)
  var groups = List<Input>()
  if 1 < ordinary.size < names.size { groups.push(:columns(ordinary)) }
  if names.size > 1 { groups.push(:columns(names)) }
  groups
}

// Searches each column again that didn't get all of its levels before the first leak was seen.
fn Search.try_missed_levels<E>(
  edit self,
  columns: [Input],
  edit from_columns: List<List<Leak>>,
  calculate: fn(Table) -> Table fails E,
) fails Instability {
  claim fails == (check_repeat failed _)

  if not @has_leaked { return }
  for at, column in columns {
    if @rationed.has(column) { from_columns[at] = @leaks_from(column, calculate) }
  }
}

// Adds a leak of several columns that nothing explains yet, but leaves out each column that isn't
// needed to show all of its reach.
fn Search.blame_fewest_columns<E>(
  edit self,
  take leak: Leak,
  edit findings: Findings,
  calculate: fn(Table) -> Table fails E,
) fails Instability {
  claim fails == (check_repeat failed _)

  if findings.explain(leak) { return }
  for name in leak.input.names() {
    others = leak.input.names().filter(other => other != name)
    if others.is_empty() { break }
    found = @retrace(leak, Input.of_columns(others), calculate)
    findings.update(found)
    if found.first_where(other => explains(other, leak)) is some(narrower) { leak = narrower }
  }

  findings.add(leak)
}

// Looks for the peek of a leak of the records in each input that leaks into the same output, until
// one explains it.
fn Search.look_for_explanation<E>(
  edit self,
  leak: Leak,
  edit findings: Findings,
  calculate: fn(Table) -> Table fails E,
) fails Instability {
  claim fails == (check_repeat failed _)

  for input in findings.inputs_into(leak.output) {
    if findings.explain(leak) { return }
    findings.update(@retrace(leak, input, calculate))
  }
}

// Returns the longest peek into this input by each part of the output that has one.
fn Search.leaks_from<E>(
  edit self,
  input: Input,
  calculate: fn(Table) -> Table fails E,
) -> List<Leak> fails Instability {
  claim fails == (check_repeat failed _)

  arrivals = input.arrivals(@experiment.table, @experiment.timing)
  var levels = levels_of(input, @experiment)
  fills = levels.fills()
  var findings = Findings(), meters: Map<Text, Trend>? = none
  for at, cutoff in @cutoffs {
    var sweep = Sweep(@experiment, input, fills, arrivals, cutoff) else continue
    start = sweep.start(edit levels, @has_leaked, calculate)
    @coverage.add(cutoff, start)

    // The first cutoff has the most future, and so shows best whether its order is checked.
    if meters is none { meters = start.meters }
    if start.peeks.is_empty() { continue }

    // A level whose turn hadn't come at an earlier cutoff may peek further there.
    if levels.were_rationed and not @has_leaked {
      for earlier in @cutoffs[..at] {
        var again =
          Sweep(@experiment, input, fills, arrivals, earlier) else panic("more was to come then")
        restart = again.start(edit levels, true, calculate)
        @coverage.add(earlier, restart)
        measure(edit again, edit findings, calculate)
      }
    }

    @has_leaked = true
    measure(edit sweep, edit findings, calculate)
  }

  for name, trend in meters else Map() { @experiment.meters[name] = trend }
  if levels.were_rationed and not @has_leaked { @rationed.add(input) }
  with_extents(findings.leaks(), @experiment, edit @untested_extents, calculate)
}

// Returns another input's leaks at the cutoff of a known one. It also probes where that one's peek
// ends, which the input's first search may have stepped over. These runs don't count as coverage.
fn Search.retrace<E>(
  edit self,
  leak: Leak,
  input: Input,
  calculate: fn(Table) -> Table fails E,
) -> List<Leak> fails Instability {
  claim fails == (check_repeat failed _)

  // If the leak's columns were altered as categories, some of them have to be altered so again.
  var experiment = copy @experiment
  experiment.categories = @experiment.categories.among(leak.input.names() + input.names())

  arrivals = input.arrivals(experiment.table, experiment.timing)
  var levels = levels_of(input, experiment)
  fills = levels.fills()
  var sweep = Sweep(experiment, input, fills, arrivals, leak.witness.cutoff) else return []
  start = sweep.start(edit levels, true, calculate)
  var findings = Findings()
  measure(edit sweep, edit findings, calculate, hint: leak.due())

  for name, trend in start.meters { experiment.meters[name] = trend }
  with_extents(findings.leaks(), experiment, edit @untested_extents, calculate)
}

fn levels_of(input: Input, experiment: Experiment) -> Levels {
  Levels(experiment.table, input.ordinary_names(experiment.timing), experiment.options)
}

// Follows each peek that a sweep shows to its end. One that improves the findings is confirmed, and
// then added.
fn measure<E>(
  edit sweep: Sweep,
  edit findings: Findings,
  calculate: fn(Table) -> Table fails E,
  hint: Arrival? = none,
) fails Instability {
  claim fails == (check_repeat failed _)

  for output in sweep.search(hint, calculate) {
    leak = sweep.leak(output)
    if not findings.is_improved_by(leak) { continue }
    sweep.experiment.confirm(leak.witness, calculate)
    findings.add(leak)
  }
}

// Marks the leaks that depend on the whole dataset, and notes those for which that can't be tested.
fn with_extents<E>(
  take leaks: List<Leak>,
  experiment: Experiment,
  edit untested: Set<(Input, Output)>,
  calculate: fn(Table) -> Table fails E,
) -> List<Leak> fails Instability {
  claim fails == (check_repeat failed _)

  if leaks.is_empty() or not experiment.options.extend { return leaks }
  longer = Extension(experiment, calculate)
  for edit leak in leaks {
    dependence: Dependence = if longer is some(extension) {
      dependence_of(leak, extension, calculate)
    } else {
      :untested
    }

    match dependence {
      :found => leak.reach.extent = :whole_dataset
      :not_found => {}
      :untested => untested.add((leak.input, leak.output))
    }
  }

  leaks
}
