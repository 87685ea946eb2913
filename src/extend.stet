// Continues the table with copies of itself.
//
// The real data can't tell a short peek from dependence on the entire dataset. A short peek reaches
// the last record if the cutoff is near it, and a median may ignore the last record. The longer
// table has a far part, which is more than the real one's whole length away from an output.
import ./experiment { Experiment }
import ./tables { Table }
import ./timeline { Timeline }

// The table itself, one copy to keep the distance, and two to alter. Altering half of the records
// moves a median whatever its ties are.
const copies = 4

pub data Extension { original: Table, longer: Experiment, timeline: Timeline }

// Returns none if the calculation refuses the longer table, or its times would be out of range.
pub fn Extension.new<E>(
  experiment: Experiment,
  calculate: fn(Table) -> Table fails E,
) -> Extension? {
  period = try period_of(experiment.table.times)
  table = try repeated(experiment.table, period)
  longer = try experiment.on(table, calculate)
  timeline = Timeline(experiment, longer.output, period)
  Extension { original: experiment.table, longer, timeline }
}

// How much later each copy is. It follows on after the table's shortest gap, which keeps daily
// records at their time of day, or after a day if all of the records have one time.
fn period_of(times: [Moment]) -> Duration? {
  span = (try times.last()) - times[0]
  gaps = List.filled_by(times.size - 1, row => times[row + 1] - times[row])
  span + (gaps.filter(gap => gap > 0s).min() else 24h)
}

fn repeated(table: Table, period: Duration) -> Table? {
  var times = List<Moment>()
  for round in 0..copies {
    for time in table.times[..] {
      times.push(try Moment.checked_from_micros(time.micros() + round * period.micros()))
    }
  }

  table.picked(List.filled_by(times.size, row => row % table.size()), times)
}
