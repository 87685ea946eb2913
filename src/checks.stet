// One check of whether an output follows the far part of the longer table. Every check has the same
// steps: alter the near part, run the calculation again, and probe the far part.
import ./alter { Alteration, Future }
import ./compare { Output }
import ./experiment { Experiment, Instability, Probe, check_repeat }
import ./levels { Levels }
import ./tables { Table }

// Whether an output depends on the far part of an input.
pub type Dependence = found | not_found | untested

pub data Check {
  near: Preparation = :unchanged,
  far: Future,
  // What's done to the far part.
  alterations: List<Alteration>,
  // These are tried next. Whatever the question is, it's no gap if they're refused.
  extras: List<Alteration> = [],
}

// What's done to the longer table, before its far part is probed.
pub type Preparation =
  | unchanged
  | altered(Alteration, Future)
  // The second of these levels takes the first one's place, in every record.
  | swapped(Frozen<Levels>, Size, Size)

// When a check that finds nothing leaves the dependence untested, which is a gap in the report.
pub type GapRule = no_gap | if_any_refused | if_none_answered

// The probe is none if the calculation refused the table that was prepared for it.
fn GapRule.is_gap(self, probe: read Probe?) -> Bool {
  match self {
    :no_gap => false
    :if_any_refused => probe is not some(runs) or runs.refusals > 0
    :if_none_answered => probe is not some(runs) or runs.answers == 0
  }
}

pub fn Check.run<E>(
  self,
  longer: Experiment,
  output: Output,
  gap: GapRule,
  calculate: fn(Table) -> Table fails E,
) -> Dependence fails Instability {
  claim fails == (check_repeat failed _)

  table = match @near {
    :unchanged => return @probe_far_part(longer, output, gap, calculate)
    :altered(alteration, future) => longer.altered(alteration, future)
    :swapped(levels, level, other) => levels.swapped(longer.table, level, other)
  }

  prepared = longer.on(table, calculate)
    else return if gap.is_gap(none) { :untested } else { :not_found }
  @probe_far_part(prepared, output, gap, calculate)
}

fn Check.probe_far_part<E>(
  self,
  experiment: Experiment,
  output: Output,
  gap: GapRule,
  calculate: fn(Table) -> Table fails E,
) -> Dependence fails Instability {
  claim fails == (check_repeat failed _)

  probe = confirmed_probe(experiment, @alterations, @far, output, calculate)
  if probe.peeks.has(output) { return :found }

  // Asking now lets go of that probe's tables before the next one makes more.
  is_gap = gap.is_gap(probe)
  extra = confirmed_probe(experiment, @extras, @far, output, calculate)
  if extra.peeks.has(output) { :found } else if is_gap { :untested } else { :not_found }
}

// A probe whose witness for this output, if it has one, is known to repeat.
pub fn confirmed_probe<E>(
  experiment: Experiment,
  alterations: [Alteration],
  future: Future,
  output: Output,
  calculate: fn(Table) -> Table fails E,
) -> Probe fails Instability {
  probe = experiment.probe(alterations, future, calculate)
  if probe.peeks.get(output) is some(peek) { experiment.confirm(peek.witness, calculate) }
  probe
}
