// Alters the part of a table that isn't available at a cutoff. Every altered dataset is made here.
import ./availability { Arrival, Timing, arrival, have_same_columns }
import ./categories { Categories }
import ./delays { Delays }
import ./lengthen { Lengthening, is_no_sooner }
import ./meters { Move, Trend, moves_in_place_of }
import ./perturb { Perturbation }
import ./tables { Table, Value }

part proofs/alter

// Whichever of these names a delay column, it's only lengthened.
pub type Alteration =
  | truncate
  | perturb(List<Text>, Perturbation)
  // Gives each of the columns one value throughout.
  | fill(List<Text>, List<Value>)
  // Moves each of the columns in its own way, so that meters stay in order.
  | steer(List<Text>, List<Move>)
  // For delay columns alone.
  | lengthen(List<Text>, Lengthening)

// The part of a table to alter, which is all that isn't available at the cutoff unless the other
// fields narrow it.
pub data Future {
  cutoff: Moment,
  // What arrives before this is left alone.
  from: Arrival? = none,
  region: Region = :anywhere,
}

pub type Region = anywhere | near(Horizon) | far(Horizon)

// Something is far if its record's time and its arrival are both at least this late.
pub data Horizon { time: Moment, due: Arrival }

internal fn Future.has(self, timing: Timing, time: Moment, delay: Duration) -> Bool {
  if timing.is_available(time, delay, @cutoff) { return false }
  due = arrival(time, delay)
  if @from is some(first) and due < first { return false }
  match @region {
    :anywhere => true
    :near(horizon) => not horizon.is_passed(time, due)
    :far(horizon) => horizon.is_passed(time, due)
  }
}

fn Horizon.is_passed(self, time: Moment, due: Arrival) -> Bool { time >= @time and due >= @due }

pub fn Alteration.apply(
  self,
  table: Table,
  timing: Timing,
  future: Future,
  seed: Int,
  categories: Categories = Categories(),
) -> Table {
  claim timing.agree(table, result, future.cutoff)

  if self is :truncate { return truncated(table, timing, future) }

  own_categories = categories.among(@names())
  var altered = copy table
  for at, column in table.columns {
    invariant every position in 0..table.columns.size {
      every row in 0..table.times.size {
        is_allowed(
          timing,
          table,
          position,
          row,
          altered.columns[position].values[row],
          future.cutoff,
        )
      }
    }

    position = @names().find(column.name) else continue
    delays = timing.delays_of(table, column.name)
    replacements = if timing.unit_of(column.name) is some(unit) {
      @lengthening().apply(column.values, unit, table.span(), seed)
    } else {
      @replacements(
        position,
        column.values,
        seed,
        own_categories,
        row => future.has(timing, table.times[row], delays.at(row)),
      )
    }

    altered.set_values(
      at,
      spliced(column.values, replacements, table.times, timing, delays, future),
    )
  }

  proof agrees(timing, table, altered, table.rows(), future.cutoff)
  altered
}

// The columns that it alters.
pub fn Alteration.names(self) -> [Text] {
  match self {
    :truncate => []
    :perturb(names, _) | :fill(names, _) | :steer(names, _) | :lengthen(names, _) => names[..]
  }
}

// Returns a replacement for each value of the column that's at a position among the names.
fn Alteration.replacements(
  self,
  position: Size,
  values: [Value],
  seed: Int,
  categories: Categories,
  is_in_future: fn(Int) -> Bool,
) -> List<Value> {
  category_rows = categories.rows(@names()[position], values.size, is_in_future)
  match self {
    :perturb(_, perturbation) => perturbation.apply(values, seed, category_rows)
    :fill(_, level) => List.filled(values.size, level[position])
    :steer(_, moves) =>
      moves[position].apply(values, rows_before(values.size, is_in_future), seed, category_rows)
    :truncate | :lengthen(_, _) => panic("it names no ordinary column")
  }
}

// How many rows come before the first that's in the future.
fn rows_before(size: Size, is_in_future: fn(Int) -> Bool) -> Size {
  for row in 0..size {
    if is_in_future(row) { return row }
  }

  size
}

// What becomes of a delay column that's altered along with others.
fn Alteration.lengthening(self) -> Lengthening {
  match self {
    :lengthen(_, lengthening) => lengthening
    :perturb(_, :raised | :lowered) => :far
    :perturb(_, :rescaled | :blanked) => :slightly
    :perturb(_, :resampled) | :fill(_, _) | :steer(_, _) | :truncate => :to_longest
  }
}

// The alterations to try if this one is refused, in case that was for putting a meter out of order.
pub fn Alteration.stand_ins(self, meters: Map<Text, Trend>) -> List<Alteration> {
  :perturb(names, perturbation) = self else return []
  moves_in_place_of(perturbation, names, meters).map(moves => Alteration.steer(names, moves))
}

// If this sends just one column far up or far down, returns that column and which way.
pub fn Alteration.trend(self) -> (Text, Trend)? {
  match self {
    :perturb([name], perturbation) => (name, try Trend.of(perturbation))
    :steer([name], [:racing(trend)]) => (name, trend)
    else => none
  }
}

fn truncated(table: Table, timing: Timing, future: Future) -> Table {
  claim timing.agree(table, result, future.cutoff)

  delays = timing.record_delays(table)
  kept = table.rows().filter(row => not future.has(timing, table.times[row], delays.at(row)))
  shorter = table.picked(kept, kept.map(row => table.times[row]))
  proof agrees(timing, table, shorter, kept, future.cutoff)
  shorter
}

// Returns the replacements for the values that are in the future, and the originals for the rest.
fn spliced(
  values: [Value],
  take replacements: List<Value>,
  times: [Moment],
  timing: Timing,
  delays: Delays,
  future: Future,
) -> List<Value> {
  require values.size == times.size and replacements.size == times.size
  claim result.size == times.size
  claim every row in 0..times.size {
    identical(result[row], values[row]) or identical(result[row], (old replacements)[row])
  }

  claim every row in 0..times.size {
    if timing.has_arrived(times[row], delays.at(row), future.cutoff) {
      identical(result[row], values[row])
    }
  }

  for row, time in times {
    if not future.has(timing, time, delays.at(row)) { replacements[row] = values[row] }
  }

  replacements
}
