// Keeps track of what was really tested, so that an untested input doesn't pass for an honest one.
import ./experiment { Experiment, Probe }
import ./inputs { Input, inputs_of }

pub type Gap =
  // No cutoff had both an output to watch and some input still to come.
  | nothing_to_watch
  // The calculation refused every alteration of this input, or none of them changed it.
  | input(Input)
  // The same was true of every input at this cutoff.
  | cutoff(Moment)
  // A leak may depend on the whole dataset, since the longer table that would show it was refused
  // or couldn't be made.
  | whole_dataset

Gap is Shown {
  fn text(self) -> Text {
    match self {
      :nothing_to_watch => "anything, since no cutoff has both an output by then and input to come"
      :input(input) => "{input}"
      :cutoff(cutoff) => "the cutoff {cutoff}"
      :whole_dataset => "dependence on the whole dataset"
    }
  }
}

pub type Coverage {
  // The inputs that were altered at each cutoff, in a run that gave an output.
  tested: Map<Moment, Set<Input>> = Map(),
  pub readonly refusals: Int = 0,
}

pub fn Coverage.new() -> Coverage { Coverage {} }

pub fn Coverage.add(edit self, cutoff: Moment, probe: Probe) {
  @tested.get_or_insert(cutoff, Set()).add_all(probe.tested)
  @refusals += probe.refusals
}

pub fn Coverage.gaps(self, experiment: Experiment, cutoffs: [Moment]) -> List<Gap> {
  Experiment { table, output, timing, options } = experiment
  first_output = output.times.min() else return [:nothing_to_watch]
  watched = cutoffs.filter(cutoff => cutoff >= first_output)

  var gaps = List<Gap>(), with_future = Set<Moment>()
  for input in inputs_of(table) {
    if input is :records and not options.truncate { continue }
    last = input.arrivals(table, timing).last() else continue
    testable = watched.filter(cutoff => not timing.is_due(last, cutoff))
    with_future.extend(testable)
    if not testable.is_empty() and not testable.any(cutoff => @tested_at(cutoff).has(input)) {
      gaps.push(:input(input))
    }
  }

  if with_future.is_empty() { return [:nothing_to_watch] }
  untested = watched.filter(cutoff => with_future.has(cutoff) and @tested_at(cutoff).is_empty())
  gaps + untested.map(Gap.cutoff)
}

fn Coverage.tested_at(self, cutoff: Moment) -> Set<Input> { @tested.get(cutoff) else Set() }
