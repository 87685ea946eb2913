// Traces each change in the earlier outputs to the input that causes it.
import ./availability { Arrival }
import ./compare { Output }
import ./coverage { Coverage }
import ./experiment { Experiment, Instability, check_repeat }
import ./extend { Dependence, Extension }
import ./findings { Findings, explains }
import ./inputs { Input, inputs_of }
import ./levels { Levels }
import ./meters { Trend }
import ./report { Leak, Report }
import ./sweep { Sweep }
import ./tables { Table }

pub type Search {
  experiment: Experiment,
  cutoffs: List<Moment>,
  coverage: Coverage = Coverage(),
  // Once the calculation is known to leak, every level of an input is tried at every cutoff.
  has_leaked: Bool = false,
  // The inputs that showed no leak, but didn't have every level tried at every cutoff.
  rationed: Set<Input> = Set(),
  // The leaks that couldn't be tested for dependence on the whole dataset. Only those that end up
  // in the report make a gap.
  untested_extents: Set<(Input, Output)> = Set(),
  // If this is a second search at one cutoff, where the peek ended that it's trying to explain.
  hint: Arrival? = none,
}

pub fn Search.new(take experiment: Experiment) -> Search {
  Experiment { table, output, timing, options, .. } = experiment
  last_arrival = inputs_of(table).filter_map(input => input.last_arrival(table, timing)).max()
  last = last_arrival
    else return Search { experiment, cutoffs: options.cutoffs.choose([], [], options.seed) }
  cutoffs = options.cutoffs.choose(
    output.times.filter(time => not timing.is_due(last, time)),
    table.times.filter(time => not timing.is_due(last, time)),
    options.seed,
    timing.before_stragglers(table, output.times),
  )

  Search { experiment, cutoffs }
}

pub fn Search.report<E>(edit self, calculate: fn(Table) -> Table fails E) -> Report {
  // Wherever in the search a repeated run differs or is refused, nothing overrules that.
  claim (result.verdict is :unstable(_)) == (check_repeat failed _)
  claim if result.verdict is not :unstable(_) { Experiment.check_stable.calls.size == 2 }

  // It's never clean if an input went untested.
  claim if result.verdict is :no_leak_found { @coverage.is_complete(@experiment, result.cutoffs) }

  // Nothing is allowed but what the analyst asked for, and nothing at all if it's unstable.
  claim every leak in result.allowed { leak.stays_within(old @experiment.options.allowances) }
  claim if result.verdict is :unstable(_) { result.allowed.is_empty() }

  leaks = {
    @experiment.check_stable(calculate)
    found = @find_leaks(calculate)

    // A calculation that keeps state may only have begun to vary during the search.
    @experiment.check_stable(calculate)
    found
  } catch instability {
    return Report { verdict: :unstable(instability), cutoffs: [], gaps: [], refusals: 0 }
  }

  var gaps = @coverage.gaps(@experiment, @cutoffs)
  if leaks.any(leak => @untested_extents.has((leak.input, leak.output))) {
    gaps.push(:whole_dataset)
  }

  Report.of(leaks, @experiment.options, @cutoffs, gaps, @coverage.refusals)
}

fn Search.find_leaks<E>(edit self, calculate: fn(Table) -> Table fails E) -> List<Leak>
    fails Instability {
  claim fails == (check_repeat failed _)

  // The records come first, so that if they leak, no column escapes the blame for want of a level.
  from_records = @leaks_from(:records, calculate)

  names = @experiment.table.columns.map(column => column.name)
  var from_columns = names.map(name => @leaks_from(:column(name), calculate))

  // A longer delay may take a record out of the calculation's sight, and with it a leak of the
  // other columns. So those are also altered together without the delay columns.
  var from_all = List<Leak>()
  ordinary = Input.columns(names).ordinary_names(@experiment.timing)
  if 1 < ordinary.size < names.size { from_all = @leaks_from(:columns(ordinary), calculate) }
  if names.size > 1 { from_all.extend(@leaks_from(:columns(names), calculate)) }

  // A column that was searched before the first leak was seen gets the levels that it missed.
  var findings = Findings()
  for at, name in names {
    if @has_leaked and @rationed.has(:column(name)) {
      from_columns[at] = @leaks_from(:column(name), calculate)
    }

    for leak in from_columns[at] { findings.add(leak) }
  }

  // Altering every column, or removing records, repeats each leak of a single column. So those are
  // reported only where they show a longer reach.
  for leak in take from_all {
    if findings.explain(leak) { continue }
    narrowest = @narrowed(leak, edit findings, calculate)
    findings.add(narrowest)
  }

  for leak in from_records {
    for input in findings.inputs_into(leak.output) {
      if not findings.explain(leak) { _ = @retraced(leak, input, edit findings, calculate) }
    }
  }

  unexplained = from_records.filter(leak => not findings.explain(leak))
  findings.leaks() + unexplained
}

// Leaves out each column that isn't needed to show all of the reach of a leak of several.
fn Search.narrowed<E>(
  edit self,
  take leak: Leak,
  edit findings: Findings,
  calculate: fn(Table) -> Table fails E,
) -> Leak fails Instability {
  claim fails == (check_repeat failed _)

  for name in leak.input.names() {
    others = leak.input.names().filter(other => other != name)
    if others.is_empty() { break }
    if @retraced(leak, Input.of_columns(others), edit findings, calculate) is some(found) {
      leak = found
    }
  }

  leak
}

// Returns another input's leak that reaches as far at the same cutoff, if there is one. The first
// search of that input may have stepped over this peek, so its leaks are brought up to date.
fn Search.retraced<E>(
  edit self,
  leak: Leak,
  input: Input,
  edit findings: Findings,
  calculate: fn(Table) -> Table fails E,
) -> Leak? fails Instability {
  claim fails == (check_repeat failed _)

  var at_its_cutoff = Search {
    experiment: copy @experiment,
    cutoffs: [leak.witness.cutoff],
    has_leaked: true,
    hint: leak.due(),
  }

  // If some of the leak's columns are categories, all were altered as such, and have to be again.
  at_its_cutoff.experiment.categories =
    @experiment.categories.among(leak.input.names() + input.names())

  found = at_its_cutoff.leaks_from(input, calculate)
  @untested_extents.add_all(at_its_cutoff.untested_extents)
  for other in found {
    if input is :column(_) or findings.has_pair_of(other) { findings.add(other) }
  }

  found.first_where(other => explains(other, leak))
}

// Returns the longest peek into this input by each part of the output that has one.
fn Search.leaks_from<E>(
  edit self,
  input: Input,
  calculate: fn(Table) -> Table fails E,
) -> List<Leak> fails Instability {
  claim fails == (check_repeat failed _)

  timing = @experiment.timing
  arrivals = input.arrivals(@experiment.table, timing)
  var levels = Levels(@experiment.table, input.ordinary_names(timing), @experiment.options)
  fills = levels.fills()
  var findings = Findings(), meters: Map<Text, Trend>? = none
  for at, cutoff in @cutoffs {
    var sweep = Sweep(@experiment, input, fills, arrivals, cutoff) else continue
    start = sweep.start(edit levels, @has_leaked, calculate)
    @coverage.add(cutoff, start)

    // The first cutoff has the most future, and so shows best whether its order is checked.
    if meters is none { meters = start.meters }
    if start.peeks.is_empty() and @hint is none { continue }

    // A level whose turn hadn't come at an earlier cutoff may peek further there.
    if levels.were_rationed and not @has_leaked {
      for earlier in @cutoffs[..at] {
        var again =
          Sweep(@experiment, input, fills, arrivals, earlier) else panic("more was to come then")
        restart = again.start(edit levels, true, calculate)
        @coverage.add(earlier, restart)
        @keep_longest(edit findings, edit again, calculate)
      }
    }

    @has_leaked = true
    @keep_longest(edit findings, edit sweep, calculate)
  }

  for name, trend in meters else Map() { @experiment.meters[name] = trend }
  if levels.were_rationed and not @has_leaked { @rationed.add(input) }
  @with_extents(findings.leaks(), calculate)
}

// Measures each change that a sweep shows, and keeps it if it's that output's longest peek.
fn Search.keep_longest<E>(
  self,
  edit findings: Findings,
  edit sweep: Sweep,
  calculate: fn(Table) -> Table fails E,
) fails Instability {
  claim fails == (check_repeat failed _)

  for output in sweep.search(@hint, calculate) {
    leak = sweep.leak(output)
    if not findings.is_improved_by(leak) { continue }
    @experiment.confirm(leak.witness, calculate)
    findings.add(leak)
  }
}

// Marks the leaks that depend on the whole dataset, and notes those for which that can't be tested.
fn Search.with_extents<E>(
  edit self,
  take leaks: List<Leak>,
  calculate: fn(Table) -> Table fails E,
) -> List<Leak> fails Instability {
  claim fails == (check_repeat failed _)

  if leaks.is_empty() or not @experiment.options.extend { return leaks }
  longer = Extension(@experiment, calculate)
  for edit leak in leaks {
    dependence: Dependence = if longer is some(extension) {
      extension.dependence(leak, calculate)
    } else {
      :untested
    }

    match dependence {
      :found => leak.reach.extent = :whole_dataset
      :not_found => {}
      :untested => @untested_extents.add((leak.input, leak.output))
    }
  }

  leaks
}
