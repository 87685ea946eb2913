// Measures how far an output peeks, by moving the start of the altered part later and later.
import ./alter { Alteration, Future }
import ./availability { Arrival }
import ./compare { Output }
import ./experiment { Experiment, Peek, Probe, peek_from }
import ./inputs { Input }
import ./levels { Levels }
import ./reach { Extent, Reach }
import ./report { Leak }
import ./tables { Table }

// The probes of one input at one cutoff. They're kept, since one probe answers for every output.
pub type Sweep {
  pub readonly experiment: read Experiment,
  input: read Input,
  fills: [Alteration],
  // All of the input's arrivals, and those that aren't available at the cutoff.
  arrivals: [Arrival],
  to_come: [Arrival],
  cutoff: Moment,
  probes: Map<Int, Probe> = Map(),
} where not to_come.is_empty()

// Returns none if all of the input is available at the cutoff.
pub fn Sweep.new(
  experiment: Experiment,
  input: Input,
  fills: [Alteration],
  arrivals: [Arrival],
  cutoff: Moment,
) -> Sweep? {
  to_come = experiment.timing.still_to_come(arrivals, cutoff)
  if to_come.is_empty() { return none }
  Sweep { experiment, input, fills, arrivals, to_come, cutoff }
}

// Alters all that's still to come. Until a leak is seen, the input gets no more fills than it
// has had other runs, so that they can at most double the runs of a clean calculation.
pub fn Sweep.start<E>(
  edit self,
  edit levels: Levels,
  has_leaked: Bool,
  calculate: fn(Table) -> Table fails E,
) -> Probe {
  Experiment { table, timing, options, .. } = @experiment
  future = @future(0)
  var probe = @experiment.probe(@input.alterations(timing, options), future, calculate)
  if not has_leaked and probe.peeks.is_empty() and levels.size() > 0 {
    delays = @input.longest_delays(table, timing)
    ration = levels.next_fills(probe.answers + probe.refusals, row => {
      timing.is_available(table.times[row], delays.at(row), @cutoff)
    })

    @experiment.add_to(edit probe, ration, future, calculate)
  }

  if has_leaked or not probe.peeks.is_empty() {
    @experiment.add_to(edit probe, @fills, future, calculate)
  }

  @probes[0] = probe
  probe
}

// A peek of up to this many arrivals is probed from each of them. Doing that for a longer one would
// take as many probes as it has steps.
const most_steps_in_full = 16

// Searches on from the start, and returns each part of the output that any probe changed. The hint
// is where a peek at another input was seen to end.
pub fn Sweep.search<E>(
  edit self,
  hint: Arrival?,
  calculate: fn(Table) -> Table fails E,
) -> List<Output> {
  for output in @changed() {
    earliest = @probes[0].peeks[output].witness.difference.time
    last = @probe_while(0, probe => probe.peeks.has(output), calculate)

    // That's the latest arrival that's read, but an earlier output may have peeked for longer, as
    // at a late value.
    if last >= most_steps_in_full { continue }
    for start in 0..last {
      could_show = peek_from(earliest, @to_come[start])
      if could_show >= @longest(output).length { @probe(start, calculate) }
    }
  }

  if hint is some(due) and @position(due) < @to_come.size { @probe(@position(due), calculate) }

  // Following one peek to its end may show a longer one, by any output.
  var probed = 0
  while probed < @probes.size {
    probed = @probes.size
    for output in @changed() {
      Span { length, end, .. } = @longest(output)
      if end == @to_come.size - 1 or @probes.has(end + 1) { continue }
      _ = @probe_while(end, probe => probe.shows(output, length), calculate)
    }
  }

  @changed()
}

// The longest peek by an output that the search returned.
pub fn Sweep.leak(self, output: Output) -> Leak {
  Span { end, start, .. } = @longest(output)
  extent: Extent = if end == @to_come.size - 1 {
    :to_end_of_data
  } else if @probes[end + 1].is_start_refused() {
    :refused_beyond
  } else {
    :bounded
  }

  Peek { witness, due } = @probes[start].peeks[output]
  reach = Reach(@experiment.timing, @arrivals, witness.difference.time, due, extent)
  Leak { input: @input, output, reach, witness }
}

fn Sweep.changed(self) -> List<Output> {
  var outputs = Set<Output>()
  for _, probe in @probes { outputs.extend(probe.peeks.keys()) }
  outputs.keys()
}

// Where a peek is among the arrivals that are to come. Of two that are as long, the later is
// greater.
data Span {
  length: Duration,
  // The position of the arrival where it ends.
  end: Int,
  // The start of the probe that showed it.
  start: Int,
}

Span is Ordered

// An output's longest peek so far.
fn Sweep.longest(self, output: Output) -> Span {
  spans = @probes.filter_map((start, probe) => {
    peek = try probe.peeks.get(output)
    Span { length: peek.length(), end: @position(peek.due), start }
  })

  spans.max() else panic("some probe changed the output")
}

fn Sweep.position(self, due: Arrival) -> Int { @to_come.partition_point(other => other < due) }

// Probes the starts after `first`, and returns one that passes and whose next one doesn't.
fn Sweep.probe_while<E>(
  edit self,
  first: Int,
  passes: fn(Probe) -> Bool,
  calculate: fn(Table) -> Table fails E,
) -> Int {
  first + last_passing(@to_come.size - first, offset => {
    @probe(first + offset, calculate)
    passes(@probes[first + offset])
  })
}

fn Sweep.probe<E>(edit self, start: Int, calculate: fn(Table) -> Table fails E) {
  if @probes.has(start) { return }
  alterations = @input.alterations(@experiment.timing, @experiment.options) + @fills
  @probes[start] = @experiment.probe(alterations, @future(start), calculate)
}

fn Sweep.future(self, start: Int) -> Future { Future { cutoff: @cutoff, from: @to_come[start] } }

// Returns a position that passes, and whose next one doesn't, given that 0 passes. Most peeks are
// either short or endless, so it tries the end, and then takes doubling steps from the start.
fn last_passing(count: Size, passes: fn(Int) -> Bool) -> Int {
  if passes(count - 1) { return count - 1 }

  var passing = 0, failing = count - 1
  while failing - passing > 1 {
    decreases failing - passing

    next = passing + min(passing + 1, (failing - passing) / 2)
    if passes(next) { passing = next } else { failing = next }
  }

  passing
}
