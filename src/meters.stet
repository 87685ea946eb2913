// Makes up other futures for a column whose numbers never fall, or never rise, such as a meter's
// readings or a running total. A calculation that checks that refuses nearly every perturbation.
//
// A column may hold several meters, and only the calculation knows which record is whose. So these
// keep any choice of the column's records in order, if it was before.
import ./categories { CategoryRows }
import ./perturb { Perturbation }
import ./tables { Value }

pub table Trend | outliers: Perturbation | opposite: Trend {
  rising        | :raised                | :falling
  falling       | :lowered               | :rising
}

// What becomes of one column's future.
pub type Move =
  | perturbed(Perturbation)
  // The readings run far beyond the real ones, by a different amount in each record.
  | racing(Trend)
  // They stay as near as they can to those that were kept.
  | stalled(Trend)

// Returns a replacement for each value. The first `kept` of them won't be used.
internal fn Move.apply(
  self,
  values: [Value],
  kept: Size,
  seed: Int,
  categories: CategoryRows = :no_rows,
) -> List<Value> {
  claim result.size == values.size

  match self {
    :perturbed(perturbation) => perturbation.apply(values, seed, categories)
    :racing(trend) => trend.raced(values, seed, categories)
    :stalled(trend) => trend.stalled(values, kept, seed)
  }
}

// A running total of outliers. Those of categories are in the readings' own order already, so they
// aren't added up.
fn Trend.raced(self, values: [Value], seed: Int, categories: CategoryRows) -> List<Value> {
  var total = 0.0, replacements = copy values
  for row, outlier in @outliers.apply(values, seed, categories) {
    :number(step) = outlier else continue
    if not categories.has(row) {
      total += step
      replacements[row] = :number(total)
    } else if reading(values[row]) is not none {
      replacements[row] = :number(total + step)
    }
  }

  replacements
}

// Each reading goes back to the nearest one that was kept. That's never further back than its own
// meter's latest. Those that have none to go back to all get one outlier.
fn Trend.stalled(self, values: [Value], kept: Size, seed: Int) -> List<Value> {
  outlier = @opposite.outliers.apply(values, seed).first_where(value => value is :number(_))
    else return copy values
  sign = if self == :rising { 1.0 } else { -1.0 }
  stops = values[..kept].filter_map(value => sign * (try reading(value))).sorted_by(stop => stop)
  values.map(value => {
    number = reading(value) else return value
    passed = stops.partition_point(stop => stop <= sign * number)
    if passed == 0 { outlier } else { :number(sign * stops[passed - 1]) }
  })
}

fn reading(value: Value) -> F64? {
  if value is :number(number) and not number.is_nan() { number } else { none }
}

// The trend whose readings move the way that a perturbation does.
internal fn Trend.of(perturbation: Perturbation) -> Trend? {
  Trend.all.first_where(trend => trend.outliers == perturbation)
}

// Returns the ways to move some columns in place of a perturbation of them that was refused. A
// meter goes up if it rises and races, or if it falls and stalls, and either may be the case.
internal fn moves_in_place_of(
  perturbation: Perturbation,
  names: [Text],
  meters: Map<Text, Trend>,
) -> List<List<Move>> {
  var ways = List<List<Move>>()
  if Trend.of(perturbation) is some(trend) {
    ways = [Move.racing(trend), :stalled(trend.opposite)].map(move => names.map(_ => move))
  }

  // A meter mustn't hide a leak that shows only when it and other columns are altered together.
  if names.size > 1 and names.any(name => meters.has(name)) {
    ways.push(names.map(name => {
      trend = meters.get(name) else return Move.perturbed(perturbation)
      if perturbation == :lowered { :stalled(trend) } else { :racing(trend) }
    }))
  }

  ways
}
