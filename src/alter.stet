// Alters the part of a table that isn't available at a cutoff. Every altered dataset is made here.
import ./availability { Arrival, Timing, arrival }
import ./perturb { Perturbation }
import ./tables { Table, Value }

pub type Alteration = truncate | perturb(List<Text>, Perturbation)

// The part of a table to alter: what isn't available at the cutoff, and arrives at `from` or later.
pub data Future { cutoff: Moment, from: Arrival }

fn Future.has(self, timing: Timing, time: Moment, delay: Duration) -> Bool {
  not timing.is_available(time, delay, @cutoff) and arrival(time, delay) >= @from
}

pub fn Alteration.apply(self, table: Table, timing: Timing, future: Future, seed: Int) -> Table {
  claim timing.agree(table, result, future.cutoff)

  match self {
    :truncate => truncated(table, timing, future)
    :perturb(names, perturbation) => perturbed(table, timing, future, names, perturbation, seed)
  }
}

fn truncated(table: Table, timing: Timing, future: Future) -> Table {
  claim timing.agree(table, result, future.cutoff)

  delay = timing.record_delay()
  last_kept = table.times.find_last_where(time => not future.has(timing, time, delay)) else -1
  table.first_records(last_kept + 1)
}

fn perturbed(
  table: Table,
  timing: Timing,
  future: Future,
  names: [Text],
  perturbation: Perturbation,
  seed: Int,
) -> Table {
  claim timing.agree(table, result, future.cutoff)

  var altered = copy table
  for at, column in table.columns {
    if not names.has(column.name) { continue }
    delay = timing.delay(column.name)
    replacements = perturbation.apply(column.values, seed)
    altered.set_values(at, spliced(column.values, replacements, table.times, timing, delay, future))
  }

  altered
}

// Returns the replacements for the values that are in the future, and the originals for the rest.
fn spliced(
  values: [Value],
  take replacements: List<Value>,
  times: [Moment],
  timing: Timing,
  delay: Duration,
  future: Future,
) -> List<Value> {
  require values.size == times.size and replacements.size == times.size
  claim result.size == times.size
  claim every row in 0..times.size {
    if timing.has_arrived(times[row], delay, future.cutoff) { identical(result[row], values[row]) }
  }

  for row, time in times {
    if not future.has(timing, time, delay) { replacements[row] = values[row] }
  }

  replacements
}
