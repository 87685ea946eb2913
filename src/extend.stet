// Tells a short peek from dependence on the entire dataset.
//
// The real data can't settle that. A short peek reaches the last record if the cutoff is near it,
// and a median may ignore the last record. So the table is continued with copies of itself, and
// only the part that's more than the table's whole length away from the output is altered.
import ./alter { Alteration, Future }
import ./availability { arrival }
import ./compare { Difference }
import ./experiment { Experiment, Instability }
import ./inputs { Input }
import ./perturb { Perturbation }
import ./tables { Table }

// The table itself, one copy to keep the distance, and two to alter. Altering half of the records
// moves a median whatever its ties are.
const copies = 4

pub type Extension { experiment: Experiment, period: Duration, far_start: Moment }

// Returns none if the calculation refuses the longer table, or its times would be out of range.
pub fn Extension.new<E>(
  experiment: Experiment,
  calculate: fn(Table) -> Table fails E,
) -> Extension? {
  period = try period_of(experiment.table.times)
  table = try repeated(experiment.table, period)
  Extension {
    experiment: try experiment.on(table, calculate),
    period,
    far_start: table.times[0] + period * 2,
  }
}

// Whether the output that differed also depends on the far part of the input.
pub fn Extension.is_reached<E>(
  self,
  input: Input,
  difference: Difference,
  calculate: fn(Table) -> Table fails E,
) -> Bool fails Instability {
  Experiment { table, timing, options, .. } = @experiment
  delay = input.delays(timing).max() else panic("an input has a delay")
  far = Future {
    cutoff: difference.time,
    from: arrival(max(@far_start, difference.time + @period), delay),
  }

  if changes(@experiment, input.alterations(options), far, difference, calculate) { return true }

  if input is :records { return false }

  // A question such as "will it ever exceed this?" may be settled by the nearer records, so those
  // are moved out of the way, and the far ones are moved in the other direction.
  if not (options.perturbations.has(:raised) and options.perturbations.has(:lowered)) {
    return false
  }

  for (away, back) in [(Perturbation.lowered, Perturbation.raised), (:raised, :lowered)] {
    whole_future = Future { ..far, from: Int.min_value() }
    cleared =
      Alteration.perturb(input.names(), away).apply(table, timing, whole_future, options.seed)
    experiment = @experiment.on(cleared, calculate) else continue
    if changes(experiment, [:perturb(input.names(), back)], far, difference, calculate) {
      return true
    }
  }

  false
}

fn changes<E>(
  experiment: Experiment,
  alterations: [Alteration],
  future: Future,
  difference: Difference,
  calculate: fn(Table) -> Table fails E,
) -> Bool fails Instability {
  probe = experiment.probe(alterations, future, calculate)
  witness = probe.witnesses.get(difference.output) else return false
  experiment.confirm(witness, calculate)
  true
}

// How much later each copy is. It follows on after the table's shortest gap, which keeps daily
// records at their time of day, or after a day if all of the records have one time.
fn period_of(times: [Moment]) -> Duration? {
  span = (try times.last()) - times[0]
  gaps = List.filled_by(times.size - 1, row => times[row + 1] - times[row])
  span + (gaps.filter(gap => gap > 0s).min() else 24h)
}

fn repeated(table: Table, period: Duration) -> Table? {
  var times = List<Moment>()
  for round in 0..copies {
    for time in table.times[..] {
      times.push(try Moment.checked_from_micros(time.micros() + round * period.micros()))
    }
  }

  table.picked(List.filled_by(times.size, row => row % table.size()), times)
}
