// Traces each change in the earlier outputs to the input that causes it.
import ./alter { Future }
import ./compare { Output }
import ./evidence { Witness }
import ./experiment { Experiment, Instability }
import ./inputs { Input, inputs_of }
import ./report { Leak, Verdict }
import ./tables { Table }

pub data Search { experiment: Experiment, cutoffs: List<Moment> }

pub fn Search.new(take experiment: Experiment) -> Search {
  Experiment { table, output, timing, options } = experiment
  last_arrival = inputs_of(table).filter_map(input => input.arrivals(table, timing).last()).max()
  last = last_arrival
    else return Search { experiment, cutoffs: options.cutoffs.choose([], [], options.seed) }
  cutoffs = options.cutoffs.choose(
    output.times.filter(time => not timing.is_due(last, time)),
    table.times.filter(time => not timing.is_due(last, time)),
    options.seed,
  )

  Search { experiment, cutoffs }
}

pub fn Search.verdict<E>(self, calculate: fn(Table) -> Table fails E) -> Verdict fails Instability {
  @experiment.check_stable(calculate)
  leaks = @find_leaks(calculate)

  // A calculation that keeps state may only have begun to vary during the search.
  @experiment.check_stable(calculate)
  if leaks.is_empty() { :no_leak_found } else { :leaks(leaks) }
}

fn Search.find_leaks<E>(self, calculate: fn(Table) -> Table fails E) -> List<Leak>
    fails Instability {
  var leaks = List<Leak>()
  for input in inputs_of(@experiment.table) { leaks.append(@leaks_from(input, calculate)) }
  leaks
}

// Returns a leak for each part of the output that changes with this input's future.
fn Search.leaks_from<E>(self, input: Input, calculate: fn(Table) -> Table fails E) -> List<Leak>
    fails Instability {
  arrivals = input.arrivals(@experiment.table, @experiment.timing)
  var leaks = Map<Output, Leak>()
  for cutoff in @cutoffs {
    from = @experiment.timing.still_to_come(arrivals, cutoff).first() else continue
    for output, witness in probe(@experiment, input, Future { cutoff, from }, calculate) {
      if leaks.has(output) { continue }
      @experiment.confirm(witness, calculate)
      leaks[output] = Leak { input, output, witness }
    }
  }

  leaks.values()
}

// Alters an input's future in every way, and returns the earliest change to each part of the
// output.
fn probe<E>(
  experiment: Experiment,
  input: Input,
  future: Future,
  calculate: fn(Table) -> Table fails E,
) -> Map<Output, Witness> {
  var earliest = Map<Output, Witness>()
  for alteration in input.alterations(experiment.options) {
    :ran(witnesses) = experiment.run(alteration, future, calculate) else continue
    for witness in witnesses {
      output = witness.difference.output
      if earliest.get(output) is some(known) and known.difference.time <= witness.difference.time {
        continue
      }

      earliest[output] = witness
    }
  }

  earliest
}
