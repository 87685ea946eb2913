// Decides which of two leaks is reported. There are two rules:
//
// - An input and an output are reported once, with their longest peek (`outdoes` and `merged`).
// - A leak of several columns, or of the records, is left out if another into the same output
//   reaches as far (`explains`).
import ./compare { Output }
import ./inputs { Input }
import ./reach { Reach }
import ./report { Leak }

// The leak to report for each input and output, in the order in which the pairs were first seen.
pub type Findings { by_pair: Map<(Input, Output), Leak> = Map() }

pub fn Findings.new() -> Findings { Findings {} }

pub fn Findings.leaks(self) -> List<Leak> { @by_pair.values() }

// Whether adding a leak would put its witness in the report.
pub fn Findings.is_improved_by(self, leak: Leak) -> Bool {
  known = @by_pair.get((leak.input, leak.output)) else return true
  outdoes(leak.reach, known.reach)
}

pub fn Findings.add(edit self, take leak: Leak) {
  edit known = @by_pair.get((leak.input, leak.output)) else {
    @by_pair[(leak.input, leak.output)] = leak
    return
  }

  reach = merged(known.reach, leak.reach)
  if outdoes(leak.reach, known.reach) { known = leak }
  known.reach = reach
}

// Takes in what a second search showed. It may add a leak of one column, but one of several is only
// brought up to date, since a new one may still have columns that it doesn't need.
pub fn Findings.update(edit self, found: [Leak]) {
  for leak in found {
    if leak.input is :column(_) or @by_pair.has((leak.input, leak.output)) { @add(leak) }
  }
}

// The inputs that are known to leak into an output.
pub fn Findings.inputs_into(self, output: Output) -> List<Input> {
  @by_pair.filter_map((_, leak) => if leak.output == output { some(leak.input) } else { none })
}

// Whether one of them can be reported in place of this leak.
pub fn Findings.explain(self, leak: Leak) -> Bool {
  @by_pair.any((_, known) => explains(known, leak))
}

// Whether a new peek takes the place of the known one of the same input and output.
fn outdoes(new: Reach, known: Reach) -> Bool {
  // A peek that was cut short by refusals isn't bounded just because one as long was.
  if (new.peek, new.steps) == (known.peek, known.steps) {
    return new.extent == :refused_beyond and known.extent == :bounded
  }

  (new.peek, new.steps) > (known.peek, known.steps)
}

// The reach to report, once both have been measured for one input and output.
fn merged(known: Reach, new: Reach) -> Reach {
  longest = if outdoes(new, known) { new } else { known }
  if known.extent == :whole_dataset or new.extent == :whole_dataset {
    return Reach { ..longest, extent: :whole_dataset }
  }

  // A peek that was seen to stop after as many steps isn't endless just because the last gap in the
  // data is the longest.
  if new.extent == :to_end_of_data and known.extent == :bounded and known.steps >= new.steps {
    return Reach { ..longest, extent: :bounded }
  }

  longest
}

// Whether a leak can be reported in place of another, which is of several columns or of the
// records.
pub fn explains(leak: Leak, other: Leak) -> Bool {
  leak.output == other.output and reaches_as_far(leak.reach, other.reach)
}

fn reaches_as_far(reach: Reach, other: Reach) -> Bool {
  match (reach.extent, other.extent) {
    (:whole_dataset, _) => true
    (_, :whole_dataset) => false
    // A bounded peek may be allowed, and one that was cut short by refusals may be of any length.
    (:bounded, :refused_beyond) => false
    else => reach.peek >= other.peek
  }
}
