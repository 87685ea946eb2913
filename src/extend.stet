// Tells a short peek from dependence on the entire dataset.
//
// The real data can't settle that. A short peek reaches the last record if the cutoff is near it,
// and a median may ignore the last record. So the table is continued with copies of itself, and
// only the part that's more than the table's whole length away from the output is altered.
import ./alter { Alteration, Future, Horizon }
import ./availability { Arrival, arrival }
import ./compare { Output }
import ./evidence { Witness }
import ./experiment { Experiment, Instability, Probe, check_repeat }
import ./inputs { Input }
import ./levels { Levels }
import ./perturb { Perturbation }
import ./report { Leak }
import ./tables { Table, Value }
import ./timeline { Timeline }

// The table itself, one copy to keep the distance, and two to alter. Altering half of the records
// moves a median whatever its ties are.
const copies = 4

pub type Extension { original: Table, experiment: Experiment, timeline: Timeline }

// Returns none if the calculation refuses the longer table, or its times would be out of range.
pub fn Extension.new<E>(
  experiment: Experiment,
  calculate: fn(Table) -> Table fails E,
) -> Extension? {
  period = try period_of(experiment.table.times)
  table = try repeated(experiment.table, period)
  longer = try experiment.on(table, calculate)
  timeline = Timeline(experiment, longer.output, period)
  Extension { original: experiment.table, experiment: longer, timeline }
}

// Whether an output depends on the far part of an input.
pub type Dependence = found | not_found | untested

pub fn Extension.dependence<E>(
  self,
  leak: Leak,
  calculate: fn(Table) -> Table fails E,
) -> Dependence fails Instability {
  claim fails == (check_repeat failed _)

  Leak { input, output, .. } = leak
  Experiment { timing, options, .. } = @experiment
  far = @timeline.far_part(leak)
  alterations = input.alterations(timing, options) + @decisive_holds(leak)
  probe = confirmed_probe(@experiment, alterations, far, output, calculate)
  if probe.peeks.has(output) { return :found }

  var is_tested = probe.answers > 0
  all_levels = @levels_of(input)
  for levels in all_levels {
    match @level_dependence(levels, leak, far, calculate) {
      :found => return :found
      :not_found => {}
      :untested => is_tested = false
    }
  }

  match @lull_dependence(leak, alterations, far, calculate) {
    :found => return :found
    :not_found => {}
    :untested => is_tested = false
  }

  fills = all_levels.flat_map(levels => levels.fills())
  if @passes_threshold(leak, fills, far, calculate) { return :found }
  if @judges_outliers(leak, far, calculate) { return :found }
  if @awaits_short_delay(leak, calculate) { return :found }
  match @late_dependence(leak, alterations + fills, far, calculate) {
    :found => return :found
    :not_found => {}
    :untested => is_tested = false
  }

  if is_tested and @shows(leak, alterations + fills, calculate) { :not_found } else { :untested }
}

// Whether the longer table shows the leak at all. If it doesn't, as when the calculation gives only
// its latest outputs, it means nothing that the far part changes none of them.
fn Extension.shows<E>(
  self,
  leak: Leak,
  alterations: [Alteration],
  calculate: fn(Table) -> Table fails E,
) -> Bool fails Instability {
  claim fails == (check_repeat failed _)

  future = Future { cutoff: leak.time(), from: leak.due() }
  for alteration in alterations {
    probe = confirmed_probe(@experiment, [alteration], future, leak.output, calculate)
    if probe.peeks.has(leak.output) { return true }
  }

  false
}

// Whether something will ever happen is usually settled by the nearer records. So from where the
// peek ended, those are held at a value with which it doesn't happen. The far ones still have every
// real value, and the answer changes if they're held too.
fn Extension.lull_dependence<E>(
  self,
  leak: Leak,
  alterations: [Alteration],
  far: Future,
  calculate: fn(Table) -> Table fails E,
) -> Dependence fails Instability {
  claim fails == (check_repeat failed _)

  // The records before the end of the peek didn't settle the question, and if it's a yes or a no,
  // one of the witness's datasets never does.
  Witness { original, altered, .. } = leak.witness
  (sooner, all) = (@count_before(leak, leak.due()), original.size())
  holds = @holds(leak, [(original, sooner), (original, all), (altered, all)])

  lull = Future {
    cutoff: leak.time(),
    from: leak.due(),
    region: :near(@timeline.horizon(leak.input, leak.time())),
  }

  var refusals = 0
  for hold in holds {
    experiment = @experiment.on(@altered(hold, lull), calculate) else {
      refusals += 1
      continue
    }

    held = confirmed_probe(experiment, [hold], far, leak.output, calculate)
    if held.peeks.has(leak.output) { return :found }
    refusals += held.refusals

    // What happens in the real data may give the same answer as nothing happening.
    probe = confirmed_probe(experiment, alterations, far, leak.output, calculate)
    if probe.peeks.has(leak.output) { return :found }
  }

  if refusals == 0 { :not_found } else { :untested }
}

// Fills with the values where the peek ends, which gave the witness its two answers. One of them
// may have been a lucky draw, which no other alteration repeats. If several arrive then, it takes
// the last, and the first, which is the one that was late.
fn Extension.decisive_holds(self, leak: Leak) -> List<Alteration> {
  Witness { original, altered, .. } = leak.witness
  (last, first) = (@count_before(leak, leak.due() + 1), @count_before(leak, leak.due()) + 1)
  @holds(leak, [(original, last), (altered, last), (original, first), (altered, first)])
}

// How many records have all of a leak's input before some time.
fn Extension.count_before(self, leak: Leak, end: Arrival) -> Int {
  leak.input.record_arrivals(@original, @experiment.timing).count(due => due < end)
}

// Fills a leak's input with the last values among so many to arrive in each of its witness's
// tables. That's part of resampling.
fn Extension.holds(self, leak: Leak, sources: [(Table, Int)]) -> List<Alteration> {
  names = leak.input.ordinary_names(@experiment.timing)
  if names.is_empty() or not @experiment.options.perturbations.has(:resampled) { return [] }
  arrivals = leak.input.record_arrivals(@original, @experiment.timing)
  by_arrival = @original.rows().sorted_by(row => arrivals[row])
  var fills = List<Alteration>()
  for (table, count) in sources {
    if latest_values(table, names, by_arrival.first_items(count)) is some(values) {
      fills.push_unique(:fill(names, values))
    }
  }

  fills
}

// Missing values are passed over, or else filling a gap from the next value would be endless.
fn latest_values(table: Table, names: [Text], rows: [Int]) -> List<Value>? {
  columns = names.map(name => table.column(name)?.values else panic("an input is in its table"))
  for row in reverse rows {
    values = columns.map(column => column[row])
    if values.any(value => value is not :missing) { return values }
  }

  none
}

// A question such as "will it ever exceed this?" may be settled by the nearer records, so those are
// moved out of the way, and the far ones are moved in each direction. They're also filled, for a
// question that any of several columns could settle.
fn Extension.passes_threshold<E>(
  self,
  leak: Leak,
  fills: [Alteration],
  far: Future,
  calculate: fn(Table) -> Table fails E,
) -> Bool fails Instability {
  claim fails == (check_repeat failed _)

  Leak { input, output, .. } = leak
  allowed = @experiment.options.perturbations
  names = input.ordinary_names(@experiment.timing)
  if names.is_empty() or not (allowed.has(:raised) and allowed.has(:lowered)) { return false }

  near = Future { cutoff: leak.time(), region: :near(@timeline.horizon(leak.input, leak.time())) }

  for (away, back) in [(Perturbation.lowered, Perturbation.raised), (:raised, :lowered)] {
    clear = Alteration.perturb(copy names, away)
    experiment = @experiment.on(@altered(clear, near), calculate) else continue
    alterations = [clear, :perturb(copy names, back)] + fills
    probe = confirmed_probe(experiment, alterations, far, output, calculate)
    if probe.peeks.has(output) { return true }
  }

  false
}

// Limits that come from the whole table, as for clipping a label, show only on a value beyond them.
// So the values where the peek ends are made outliers, and then the far ones are too.
fn Extension.judges_outliers<E>(
  self,
  leak: Leak,
  far: Future,
  calculate: fn(Table) -> Table fails E,
) -> Bool fails Instability {
  claim fails == (check_repeat failed _)

  Experiment { table, timing, options, .. } = @experiment
  names = leak.input.ordinary_names(timing)
  if names.is_empty() { return false }

  after_peek = Horizon { time: table.times[0], due: leak.due() + 1 }
  peek_end = Future { cutoff: leak.time(), from: leak.due(), region: :near(after_peek) }
  for way in [Perturbation.raised, :lowered].filter(way => options.perturbations.has(way)) {
    outliers = Alteration.perturb(copy names, way)
    experiment = @experiment.on(@altered(outliers, peek_end), calculate) else continue
    probe = confirmed_probe(experiment, [outliers], far, leak.output, calculate)
    if probe.peeks.has(leak.output) { return true }
  }

  false
}

// Whether anything will come on time may be settled by the nearer records, so those are made late.
// All that the peek read still arrives before the far ones, or a wait for the next arrival would be
// endless.
fn Extension.awaits_short_delay<E>(self, leak: Leak, calculate: fn(Table) -> Table fails E) -> Bool
    fails Instability {
  claim fails == (check_repeat failed _)

  Leak { input, output, .. } = leak
  Experiment { table, timing, options, .. } = @experiment
  names = input.names().filter(name => timing.is_delay_column(name))
  if names.is_empty() { return false }

  horizon = @timeline.horizon(leak.input, leak.time())
  first_far = table.times.partition_point(time => time < horizon.time)
  soonest_far =
    Input.of_columns(names).record_arrivals(table, timing)[first_far..].min() else return false
  if soonest_far <= leak.due() { return false }

  near = Future { cutoff: leak.time(), region: :near(horizon) }
  late = Alteration.lengthen(names, :within(1us * ((soonest_far - leak.due()) / 2)))
  experiment = @experiment.on(@altered(late, near), calculate) else return false
  far = Future { ..near, region: :far(horizon) }
  probe = confirmed_probe(experiment, input.alterations(timing, options), far, output, calculate)
  probe.peeks.has(output)
}

// The outputs after the last one that's watched are waiting only for late values, and the far part
// may be near them. So any that follow what arrives far beyond them all are tested by themselves.
fn Extension.late_dependence<E>(
  self,
  leak: Leak,
  alterations: [Alteration],
  watched: Future,
  calculate: fn(Table) -> Table fails E,
) -> Dependence fails Instability {
  claim fails == (check_repeat failed _)

  Leak { input, output, .. } = leak
  last = @timeline.last_open(leak)
  if last == watched.cutoff { return :not_found }

  beyond = Future { ..watched, cutoff: last, from: arrival(last, @timeline.period) }
  witnesses = alterations.filter_map(alteration => {
    copy (try @experiment.probe([alteration], beyond, calculate).peeks.get(output)).witness
  })

  witness = witnesses.min_by(each => each.difference.time) else return :not_found

  // The first may just read a copy that's near it, and hide one that peeks at the last arrival.
  var suspects: List<Moment> = [witness.difference.time]
  if first_change(witness, last - leak.reach.peek) is some(time) { suspects.push_unique(time) }

  var is_tested = true
  for time in suspects {
    far = @timeline.far_from_late_output(input, time)
    probe = confirmed_probe(@experiment, alterations, far, output, calculate)
    if probe.peeks.has(output) { return :found }
    if probe.answers == 0 { is_tested = false }
  }

  if is_tested { :not_found } else { :untested }
}

// When a witness's output first differs, among the records from `start` to its cutoff.
fn first_change(witness: Witness, start: Moment) -> Moment? {
  Witness { original_output, altered_output, comparison, cutoff, difference, .. } = witness
  found =
    comparison.differences(since(original_output, start), since(altered_output, start), cutoff)
  (try found.first_where(other => other.output == difference.output)).time
}

fn since(table: Table, start: Moment) -> Table {
  rows = table.rows().filter(row => table.times[row] >= start)
  table.picked(rows, rows.map(row => table.times[row]))
}

// Fills the far part with each level. Any one of them may be the level that's asked about, so it's
// untested if even one run is refused.
fn Extension.level_dependence<E>(
  self,
  levels: Levels,
  leak: Leak,
  far: Future,
  calculate: fn(Table) -> Table fails E,
) -> Dependence fails Instability {
  claim fails == (check_repeat failed _)

  output = leak.output
  filled = confirmed_probe(@experiment, levels.fills(), far, output, calculate)
  if filled.peeks.has(output) { return :found }

  // Nearer records may have settled whether a level ever occurs. So the next level takes its place,
  // first in just the records that have it, and then in the whole future. The latter is for a
  // question about several levels, since one of those comes before one that isn't asked about.
  var refusals = filled.refusals
  for level in 0..levels.size() {
    next = (level + 1) % levels.size()
    swapped = levels.swapped(@experiment.table, level, next)
    for table in [swapped, @cleared(levels.fill(next), leak.time())] {
      experiment = @experiment.on(table, calculate) else {
        refusals += 1
        continue
      }

      probe = confirmed_probe(experiment, [levels.fill(level)], far, output, calculate)
      if probe.peeks.has(output) { return :found }
      refusals += probe.refusals
    }
  }

  // Unless half of the table is far from the output, a level might not become the most common.
  if refusals == 0 and @timeline.is_half_far(leak.time()) { :not_found } else { :untested }
}

// The longer table, altered in all that isn't available at the cutoff.
fn Extension.cleared(self, alteration: Alteration, cutoff: Moment) -> Table {
  @altered(alteration, Future { cutoff })
}

fn Extension.altered(self, alteration: Alteration, future: Future) -> Table {
  Experiment { table, timing, options, categories, .. } = @experiment
  alteration.apply(table, timing, future, options.seed, categories)
}

// The levels of an input's columns together, or of each by itself if that would be too many.
fn Extension.levels_of(self, input: Input) -> List<Levels> {
  names = input.ordinary_names(@experiment.timing)
  together = Levels(@original, names, @experiment.options)
  if together.size() > 0 { return [together] }
  apart = names.map(name => Levels(@original, [name], @experiment.options))
  apart.filter(levels => levels.size() > 0)
}

// A probe whose witness for this output, if it has one, is known to repeat.
fn confirmed_probe<E>(
  experiment: Experiment,
  alterations: [Alteration],
  future: Future,
  output: Output,
  calculate: fn(Table) -> Table fails E,
) -> Probe fails Instability {
  probe = experiment.probe(alterations, future, calculate)
  if probe.peeks.get(output) is some(peek) { experiment.confirm(peek.witness, calculate) }
  probe
}

// How much later each copy is. It follows on after the table's shortest gap, which keeps daily
// records at their time of day, or after a day if all of the records have one time.
fn period_of(times: [Moment]) -> Duration? {
  span = (try times.last()) - times[0]
  gaps = List.filled_by(times.size - 1, row => times[row + 1] - times[row])
  span + (gaps.filter(gap => gap > 0s).min() else 24h)
}

fn repeated(table: Table, period: Duration) -> Table? {
  var times = List<Moment>()
  for round in 0..copies {
    for time in table.times[..] {
      times.push(try Moment.checked_from_micros(time.micros() + round * period.micros()))
    }
  }

  table.picked(List.filled_by(times.size, row => row % table.size()), times)
}
