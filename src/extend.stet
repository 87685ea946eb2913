// Tells a short peek from dependence on the entire dataset.
//
// The real data can't settle that. A short peek reaches the last record if the cutoff is near it,
// and a median may ignore the last record. So the table is continued with copies of itself, and
// only the part that's more than the table's whole length away from the output is altered.
import ./alter { Alteration, Future }
import ./availability { arrival }
import ./compare { Difference }
import ./experiment { Experiment, Instability }
import ./inputs { Input }
import ./levels { Levels }
import ./perturb { Perturbation }
import ./report { Leak }
import ./tables { Table }

// The table itself, one copy to keep the distance, and two to alter. Altering half of the records
// moves a median whatever its ties are.
const copies = 4

pub type Extension { original: Table, experiment: Experiment, period: Duration, far_start: Moment }

// Returns none if the calculation refuses the longer table, or its times would be out of range.
pub fn Extension.new<E>(
  experiment: Experiment,
  calculate: fn(Table) -> Table fails E,
) -> Extension? {
  period = try period_of(experiment.table.times)
  table = try repeated(experiment.table, period)
  Extension {
    original: experiment.table,
    experiment: try experiment.on(table, calculate),
    period,
    far_start: table.times[0] + period * 2,
  }
}

// Whether a leak's output also depends on the far part of its input.
pub fn Extension.is_reached<E>(self, leak: Leak, calculate: fn(Table) -> Table fails E) -> Bool
    fails Instability {
  input = leak.input
  difference = leak.witness.difference
  Experiment { timing, options, .. } = @experiment
  far = Future {
    cutoff: difference.time,
    from: arrival(max(@far_start, difference.time + @period), input.longest_delay(timing)),
  }

  if changes(@experiment, input.alterations(options), far, difference, calculate) { return true }

  if input is :records { return false }

  all_levels = @levels_of(input)
  if all_levels.any(levels => @is_level_reached(levels, leak, far, calculate)) { return true }

  // A question such as "will it ever exceed this?" may be settled by the nearer records, so those
  // are moved out of the way, and the far ones are moved in the other direction.
  if not (options.perturbations.has(:raised) and options.perturbations.has(:lowered)) {
    return false
  }

  // The far ones are also filled, for a question that any of several columns could settle.
  fills = all_levels.flat_map(levels => levels.fills())
  for (away, back) in [(Perturbation.lowered, Perturbation.raised), (:raised, :lowered)] {
    cleared = @cleared(:perturb(input.names(), away), far.cutoff)
    experiment = @experiment.on(cleared, calculate) else continue
    if changes(
      experiment,
      [Alteration.perturb(input.names(), back)] + fills,
      far,
      difference,
      calculate,
    ) {
      return true
    }
  }

  false
}

// Whether filling the far part with one of the levels changes a leak's output.
fn Extension.is_level_reached<E>(
  self,
  levels: Levels,
  leak: Leak,
  far: Future,
  calculate: fn(Table) -> Table fails E,
) -> Bool fails Instability {
  difference = leak.witness.difference
  watched = Future { ..far, cutoff: @last_watched(leak) }
  if changes(@experiment, levels.fills(), watched, difference, calculate) { return true }

  // Nearer records may have settled whether a level ever occurs. So the next level takes its place,
  // first in just the records that have it, and then in the whole future. The latter is for a
  // question about several levels, since one of those comes before one that isn't asked about.
  for level in 0..levels.size() {
    next = (level + 1) % levels.size()
    swapped = levels.swapped(@experiment.table, level, next)
    for table in [swapped, @cleared(levels.fill(next), far.cutoff)] {
      experiment = @experiment.on(table, calculate) else continue
      if changes(experiment, [levels.fill(level)], watched, difference, calculate) { return true }
    }
  }

  false
}

// The longer table, altered in all that isn't available at the cutoff.
fn Extension.cleared(self, alteration: Alteration, cutoff: Moment) -> Table {
  Experiment { table, timing, options, .. } = @experiment
  alteration.apply(table, timing, Future { cutoff, from: Int.min_value() }, options.seed)
}

// The levels of an input's columns together, or of each by itself if that would be too many.
fn Extension.levels_of(self, input: Input) -> List<Levels> {
  together = Levels(@original, input.names(), @experiment.options)
  if together.size() > 0 { return [together] }
  input.names().map(name => Levels(@original, [name], @experiment.options))
}

// A question about levels may be asked by other records than the one with the longest peek, such as
// those with a gap to fill. So before a peek is called bounded, every output is watched that comes
// by the table's last record, or by its arrival if that's earlier.
fn Extension.last_watched(self, leak: Leak) -> Moment {
  time = leak.witness.difference.time
  if leak.reach.extent != :bounded { return time }
  last = @original.times.last() else panic("a table that leaks has records")
  max(time, last + min(0s, leak.input.longest_delay(@experiment.timing)))
}

fn changes<E>(
  experiment: Experiment,
  alterations: [Alteration],
  future: Future,
  difference: Difference,
  calculate: fn(Table) -> Table fails E,
) -> Bool fails Instability {
  probe = experiment.probe(alterations, future, calculate)
  witness = probe.witnesses.get(difference.output) else return false
  experiment.confirm(witness, calculate)
  true
}

// How much later each copy is. It follows on after the table's shortest gap, which keeps daily
// records at their time of day, or after a day if all of the records have one time.
fn period_of(times: [Moment]) -> Duration? {
  span = (try times.last()) - times[0]
  gaps = List.filled_by(times.size - 1, row => times[row + 1] - times[row])
  span + (gaps.filter(gap => gap > 0s).min() else 24h)
}

fn repeated(table: Table, period: Duration) -> Table? {
  var times = List<Moment>()
  for round in 0..copies {
    for time in table.times[..] {
      times.push(try Moment.checked_from_micros(time.micros() + round * period.micros()))
    }
  }

  table.picked(List.filled_by(times.size, row => row % table.size()), times)
}
