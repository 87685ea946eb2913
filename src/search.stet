// Traces each change in the earlier outputs to the input that causes it.
import ./compare { Output }
import ./experiment { Experiment, Instability }
import ./extend { Extension }
import ./inputs { Input, inputs_of }
import ./reach { Reach, Sweep }
import ./report { Leak, Verdict }
import ./tables { Table }

pub data Search { experiment: Experiment, cutoffs: List<Moment> }

pub fn Search.new(take experiment: Experiment) -> Search {
  Experiment { table, output, timing, options } = experiment
  last_arrival = inputs_of(table).filter_map(input => input.arrivals(table, timing).last()).max()
  last = last_arrival
    else return Search { experiment, cutoffs: options.cutoffs.choose([], [], options.seed) }
  cutoffs = options.cutoffs.choose(
    output.times.filter(time => not timing.is_due(last, time)),
    table.times.filter(time => not timing.is_due(last, time)),
    options.seed,
  )

  Search { experiment, cutoffs }
}

pub fn Search.verdict<E>(self, calculate: fn(Table) -> Table fails E) -> Verdict fails Instability {
  @experiment.check_stable(calculate)
  leaks = @find_leaks(calculate)

  // A calculation that keeps state may only have begun to vary during the search.
  @experiment.check_stable(calculate)
  if leaks.is_empty() { :no_leak_found } else { :leaks(leaks) }
}

fn Search.find_leaks<E>(self, calculate: fn(Table) -> Table fails E) -> List<Leak>
    fails Instability {
  var leaks = List<Leak>()
  for input in inputs_of(@experiment.table) { leaks.append(@leaks_from(input, calculate)) }
  leaks
}

// Returns the longest peek into this input by each part of the output that has one.
fn Search.leaks_from<E>(self, input: Input, calculate: fn(Table) -> Table fails E) -> List<Leak>
    fails Instability {
  timing = @experiment.timing
  arrivals = input.arrivals(@experiment.table, timing)
  var leaks = Map<Output, Leak>()
  for cutoff in @cutoffs {
    to_come = timing.still_to_come(arrivals, cutoff)
    if to_come.is_empty() { continue }

    var sweep = Sweep(@experiment, input, cutoff, to_come)
    for output in sweep.changed_outputs(calculate) {
      (due, witness) = sweep.farthest(output, calculate)
      var reach = Reach(timing, arrivals, witness.difference.time, due)
      if leaks.get(output) is some(known) { reach = known.reach.lengthened(reach) else continue }
      @experiment.confirm(witness, calculate)
      leaks[output] = Leak { input, output, reach, witness }
    }
  }

  @with_extents(leaks.values(), calculate)
}

// Marks the leaks that depend on the whole dataset.
fn Search.with_extents<E>(
  self,
  take leaks: List<Leak>,
  calculate: fn(Table) -> Table fails E,
) -> List<Leak> fails Instability {
  if leaks.is_empty() or not @experiment.options.extend { return leaks }
  extension = Extension(@experiment, calculate) else return leaks
  for edit leak in leaks {
    if extension.is_reached(leak.input, leak.witness.difference, calculate) {
      leak.reach.extent = :whole_dataset
    }
  }

  leaks
}
