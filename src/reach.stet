// Measures how far an output peeks, by moving the start of the altered part later and later.
import ./alter { Alteration, Future }
import ./availability { Arrival, Timing }
import ./compare { Output }
import ./evidence { Witness }
import ./experiment { Experiment, Probe, peek_from }
import ./inputs { Input }
import ./levels { Levels }
import ./tables { Table }

// What a witness shows, so the true reach may be longer but can't be shorter.
pub data Reach {
  // From the output that changed to the first arrival that was altered.
  peek: Duration,
  // The same, as a count of the input's arrivals. The next one after the output is 1.
  steps: Size,
  extent: Extent,
}

pub type Extent =
  // Altering only what arrives later than the peek changed nothing.
  | bounded
  // It reached the end of the data, so it may go further, but wasn't shown to be endless.
  | to_end_of_data
  // The calculation refused every alteration that begins just beyond the peek, so it may go
  // further.
  | refused_beyond
  // It also depends on records that are added further away than the whole table is long.
  | whole_dataset

Reach is Shown {
  fn text(self) -> Text {
    distance = "{in_largest_unit(@peek)} ({@steps.with_noun("step", "steps")})"
    match @extent {
      :bounded => "peeks {distance} ahead"
      :to_end_of_data => "peeks at least {distance} ahead, to the end of the data"
      :refused_beyond =>
        "peeks at least {distance} ahead, and the calculation refused what would have shown more"
      :whole_dataset => "depends on the whole dataset"
    }
  }
}

// A Duration prints three days as 259200s.
fn in_largest_unit(duration: Duration) -> Text {
  units = [(24h, "day"), (1h, "hour"), (1m, "minute")]
  for (unit, name) in units {
    if duration >= unit and duration % unit == 0s {
      return (duration / unit).with_noun(name, "{name}s")
    }
  }

  "{duration}"
}

// The reach of an output at `time` that depends on what arrives from `due` on.
internal fn Reach.new(
  timing: Timing,
  arrivals: [Arrival],
  time: Moment,
  due: Arrival,
  extent: Extent,
) -> Reach {
  Reach {
    peek: peek_from(time, due),
    steps: timing.still_to_come(arrivals, time).partition_point(other => other <= due),
    extent,
  }
}

// Returns the reach to report once another has been measured, or none if that one adds nothing.
internal fn Reach.lengthened(self, other: Reach) -> Reach? {
  // A peek that was cut short by refusals isn't bounded just because one as long was.
  if (other.peek, other.steps) == (@peek, @steps) {
    return if @extent == :bounded and other.extent == :refused_beyond { other } else { none }
  }

  if (other.peek, other.steps) < (@peek, @steps) { return none }

  // A peek that was seen to stop after as many steps isn't endless just because the last gap in the
  // data is the longest.
  if other.extent == :to_end_of_data and @extent == :bounded and @steps >= other.steps {
    Reach { ..other, extent: :bounded }
  } else {
    other
  }
}

// Whether this goes at least as far as another. A bounded peek may be allowed, so it's never taken
// to cover one that was cut short by refusals, which may be of any length.
internal fn Reach.covers(self, other: Reach) -> Bool {
  if @extent == :bounded and other.extent == :refused_beyond { return false }
  @extent == :whole_dataset or (other.extent != :whole_dataset and @peek >= other.peek)
}

// Whether this is known to stop within the allowance. Unless it's bounded, the peek is only the
// least that it could be.
internal fn Reach.is_within(self, allowance: Duration) -> Bool {
  @extent == :bounded and @peek <= allowance
}

// The probes of one input at one cutoff. They're kept, since one probe answers for every output.
pub type Sweep {
  experiment: read Experiment,
  input: read Input,
  fills: [Alteration],
  cutoff: Moment,
  to_come: [Arrival],
  probes: Map<Int, Probe> = Map(),
} where not to_come.is_empty()

pub fn Sweep.new(
  experiment: Experiment,
  input: Input,
  fills: [Alteration],
  cutoff: Moment,
  to_come: [Arrival],
) -> Sweep {
  require not to_come.is_empty()

  Sweep { experiment, input, fills, cutoff, to_come }
}

// Alters all that's still to come. Until a leak is seen, the input gets no more fills than it
// has had other runs, so that they can at most double the runs of a clean calculation.
pub fn Sweep.start<E>(
  edit self,
  edit levels: Levels,
  has_leaked: Bool,
  calculate: fn(Table) -> Table fails E,
) -> Probe {
  Experiment { table, timing, options, .. } = @experiment
  future = @future(0)
  var probe = @experiment.probe(@input.alterations(timing, options), future, calculate)
  if not has_leaked and probe.witnesses.is_empty() and levels.size() > 0 {
    delays = @input.longest_delays(table, timing)
    ration = levels.next_fills(probe.answers + probe.refusals, row => {
      timing.is_available(table.times[row], delays.at(row), @cutoff)
    })

    @experiment.add_to(edit probe, ration, future, calculate)
  }

  if has_leaked or not probe.witnesses.is_empty() {
    @experiment.add_to(edit probe, @fills, future, calculate)
  }

  @probes[0] = probe
  probe
}

// A peek of up to this many arrivals is probed from each of them. Doing that for a longer one would
// take as many probes as it has steps.
const most_steps_in_full = 16

// Searches on from the start, and returns each part of the output that any probe changed. The hint
// is where a peek at another input was seen to end.
pub fn Sweep.search<E>(
  edit self,
  hint: Arrival?,
  calculate: fn(Table) -> Table fails E,
) -> List<Output> {
  for output in @changed() {
    earliest = @probes[0].witnesses[output].difference.time
    last = @probe_while(0, probe => probe.witnesses.has(output), calculate)

    // That's the latest arrival that's read, but an earlier output may have peeked for longer, as
    // at a late value.
    if last >= most_steps_in_full { continue }
    for start in 0..last {
      (peek, _, _) = @longest_shown(output)
      if peek_from(earliest, @to_come[start]) >= peek { @probe(start, calculate) }
    }
  }

  if hint is some(due) and @position(due) < @to_come.size { @probe(@position(due), calculate) }

  // Following one peek to its end may show a longer one, by any output.
  var probed = 0
  while probed < @probes.size {
    probed = @probes.size
    for output in @changed() {
      (peek, at, _) = @longest_shown(output)
      if at == @to_come.size - 1 or @probes.has(at + 1) { continue }
      _ = @probe_while(at, probe => probe.peek(output) is some(other) and other >= peek, calculate)
    }
  }

  @changed()
}

// For an output that the search returned, gives the arrival at which its longest peek ends, why it
// goes no further, and the witness.
pub fn Sweep.longest(self, output: Output) -> (Arrival, Extent, Witness) {
  (_, at, start) = @longest_shown(output)
  extent: Extent = if at == @to_come.size - 1 {
    :to_end_of_data
  } else if @probes[at + 1].is_start_refused() {
    :refused_beyond
  } else {
    :bounded
  }

  (@to_come[at], extent, @probes[start].witnesses[output])
}

fn Sweep.changed(self) -> List<Output> {
  var outputs = Set<Output>()
  for _, probe in @probes { outputs.extend(probe.witnesses.keys()) }
  outputs.keys()
}

// An output's longest peek so far, the position of the arrival where it ends, and the start of the
// probe that showed it. A tie goes to the latest.
fn Sweep.longest_shown(self, output: Output) -> (Duration, Int, Int) {
  shown = @probes.filter_map((start, probe) => {
    peek = try probe.peek(output)
    (peek, @position(probe.dues[output]), start)
  })

  shown.max() else panic("some probe changed the output")
}

fn Sweep.position(self, due: Arrival) -> Int { @to_come.partition_point(other => other < due) }

// Probes the starts after `first`, and returns one that passes and whose next one doesn't.
fn Sweep.probe_while<E>(
  edit self,
  first: Int,
  passes: fn(Probe) -> Bool,
  calculate: fn(Table) -> Table fails E,
) -> Int {
  first + last_passing(@to_come.size - first, offset => {
    @probe(first + offset, calculate)
    passes(@probes[first + offset])
  })
}

fn Sweep.probe<E>(edit self, start: Int, calculate: fn(Table) -> Table fails E) {
  if @probes.has(start) { return }
  alterations = @input.alterations(@experiment.timing, @experiment.options) + @fills
  @probes[start] = @experiment.probe(alterations, @future(start), calculate)
}

fn Sweep.future(self, start: Int) -> Future { Future { cutoff: @cutoff, from: @to_come[start] } }

// Returns a position that passes, and whose next one doesn't, given that 0 passes. Most peeks are
// either short or endless, so it tries the end, and then takes doubling steps from the start.
fn last_passing(count: Size, passes: fn(Int) -> Bool) -> Int {
  if passes(count - 1) { return count - 1 }

  var passing = 0, failing = count - 1
  while failing - passing > 1 {
    decreases failing - passing

    next = passing + min(passing + 1, (failing - passing) / 2)
    if passes(next) { passing = next } else { failing = next }
  }

  passing
}
