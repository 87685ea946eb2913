// Keeps track of what was really tested, so that an untested input doesn't pass for an honest one.
import ./experiment { Experiment, Probe }
import ./inputs { Input, inputs_of }

pub type Gap =
  // No cutoff had both an output to watch and some input still to come.
  | nothing_to_watch
  // At each of these cutoffs, which are in order, the column could leak and the calculation refused
  // every alteration of it, alone or with other columns.
  | refused_column(Text, List<Moment>)
  // No alteration changed this input at any cutoff, or it's the records and all that did were
  // refused.
  | input(Input)
  // Every alteration at this cutoff was refused, or changed nothing.
  | cutoff(Moment)
  // A leak may depend on the whole dataset, since the longer table that would show it was refused
  // or couldn't be made.
  | whole_dataset

Gap is Shown {
  fn text(self) -> Text {
    match self {
      :nothing_to_watch => "anything, since no cutoff has both an output by then and input to come"
      :refused_column(name, cutoffs) => {
        count = cutoffs.size.with_noun("cutoff", "cutoffs")
        first = cutoffs.first() else panic("a column is refused at some cutoff")
        "input {name}, whose every alteration was refused at {count}, the first being {first}"
      }
      :input(input) => "{input}"
      :cutoff(cutoff) => "the cutoff {cutoff}"
      :whole_dataset => "dependence on the whole dataset"
    }
  }
}

pub type Coverage {
  // The inputs that were altered at each cutoff, in a run that gave an output.
  tested: Map<Moment, Set<Input>> = Map(),
  // Those that were in a run that failed.
  refused: Map<Moment, Set<Input>> = Map(),
  pub readonly refusals: Int = 0,
}

pub fn Coverage.new() -> Coverage { Coverage {} }

pub fn Coverage.add(edit self, cutoff: Moment, probe: Probe) {
  @tested.get_or_insert(cutoff, Set()).add_all(probe.tested)
  @refused.get_or_insert(cutoff, Set()).add_all(probe.refused)
  @refusals += probe.refusals
}

pub fn Coverage.gaps(self, experiment: Experiment, cutoffs: [Moment]) -> List<Gap> {
  claim if result.is_empty() { @is_complete(experiment, cutoffs) }

  Experiment { table, output, timing, options, .. } = experiment
  first_output = output.times.min() else return [:nothing_to_watch]
  watched = cutoffs.filter(cutoff => cutoff >= first_output)

  var gaps = List<Gap>(), with_future = Set<Moment>()
  inputs = inputs_of(table)
  for at, input in inputs {
    invariant if gaps.is_empty() {
      every done in 0..at { @covers(inputs[done], experiment, cutoffs) }
    }

    if input is :records and not options.truncate { continue }
    last = input.last_arrival(table, timing) else continue
    testable = watched.filter(cutoff => not timing.is_due(last, cutoff))
    prove every cutoff in cutoffs {
      if could_leak(input, experiment, cutoff) { testable.has(cutoff) }
    }

    prove every cutoff in testable { cutoffs.has(cutoff) and has_output_by(experiment, cutoff) }
    with_future.extend(testable)

    // The records needn't be tested at every cutoff, since many honest calculations refuse a table
    // that's too short.
    refused = testable.filter(cutoff => @was_only_refused(input, cutoff))
    if input is :column(name) and not refused.is_empty() {
      gaps.push(:refused_column(name, refused))
    } else if not testable.is_empty() and not testable.any(cutoff => @was_tested(input, cutoff)) {
      gaps.push(:input(input))
    }

    prove if gaps.is_empty() { @covers(input, experiment, cutoffs) }
  }

  if with_future.is_empty() { return [:nothing_to_watch] }
  untested = watched.filter(cutoff => with_future.has(cutoff) and @tested_at(cutoff).is_empty())
  gaps + untested.map(Gap.cutoff)
}

fn Coverage.was_tested(self, input: Input, cutoff: Moment) -> Bool {
  @tested.get(cutoff) is some(inputs) and inputs.has(input)
}

fn Coverage.was_only_refused(self, input: Input, cutoff: Moment) -> Bool {
  @refused.get(cutoff) is some(inputs) and inputs.has(input) and not @was_tested(input, cutoff)
}

fn Coverage.tested_at(self, cutoff: Moment) -> Set<Input> { @tested.get(cutoff) else Set() }

// Whether every column that could leak at one of the cutoffs was tested, and the records too unless
// they were ruled out. A column also has to be tested at each such cutoff where it was refused.
pub spec fn Coverage.is_complete(self, experiment: Experiment, cutoffs: [Moment]) -> Bool {
  @covers(:records, experiment, cutoffs) and every column in experiment.table.columns {
    @covers(:column(column.name), experiment, cutoffs)
  }
}

spec fn Coverage.covers(self, input: Input, experiment: Experiment, cutoffs: [Moment]) -> Bool {
  ((every cutoff in cutoffs { not could_leak(input, experiment, cutoff) })
      or any cutoff in cutoffs {
        has_output_by(experiment, cutoff) and is_marked(@tested, input, cutoff)
      })
    and every cutoff in cutoffs {
      if input is :column(_)
          and could_leak(input, experiment, cutoff)
          and is_marked(@refused, input, cutoff) {
        is_marked(@tested, input, cutoff)
      }
    }
}

spec fn is_marked(marks: Map<Moment, Set<Input>>, input: Input, cutoff: Moment) -> Bool {
  marks.get(cutoff) is some(inputs) and inputs.has(input)
}

// Whether there's an output by the cutoff, and some of the input isn't available there.
spec fn could_leak(input: Input, experiment: Experiment, cutoff: Moment) -> Bool {
  Experiment { table, timing, options, .. } = experiment
  has_output_by(experiment, cutoff) and any row in 0..table.times.size {
    match input {
      :column(name) => not timing.knows_value(table, name, row, cutoff)
      :records => options.truncate and not timing.knows_record(table, row, cutoff)
      :columns(_) => false
    }
  }
}

spec fn has_output_by(experiment: Experiment, cutoff: Moment) -> Bool {
  any time in experiment.output.times[..] { time <= cutoff }
}
