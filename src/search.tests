import ./availability { Timing }
import ./alter { Future }
import ./perturb { Perturbation }
import ./samples { days }
import ./setup { Options }
import ./tables { Value }

type Kind = Int where 0 <= it <= 11
data Row { status: Kind, rating: Kind? }
type Rows = List<Row> where it.size <= 16

test "fills at most double the runs of a clean calculation" (
  rows: Rows,
  perturbations: Set<Perturbation>,
  truncate: Bool,
) {
  table = Table(days(rows.size))
    .with_values("status", rows.map(row => Value.text("{row.status}")))
    .with_numbers("rating", rows.map(row => row.rating.map(n => F64(n))))
  timing = Timing([("status", 0s), ("rating", 0s)], :included)
  options = Options { perturbations: perturbations.keys(), truncate }
  experiment = Experiment { table, output: table, timing, options }

  var runs = 0, search = Search(experiment)
  leaks = search.find_leaks(records => {
    runs += 1
    records
  })

  var without_fills = 0
  for input in inputs_of(table) + [:columns(["status", "rating"])] {
    for cutoff in search.cutoffs {
      future = Future { cutoff }
      without_fills += experiment.probe(
        input.alterations(timing, options),
        future,
        records => records,
      ).answers
    }
  }

  expect leaks.is_empty() and without_fills <= runs <= 2 * without_fills
}
