// What the detector found.
import ./compare { Output }
import ./coverage { Gap }
import ./evidence { Witness }
import ./experiment { Instability }
import ./inputs { Input }
import ./reach { Reach }

// If the calculation is unstable, the other fields are empty.
pub data Report {
  verdict: Verdict,
  cutoffs: List<Moment>,
  // What couldn't be tested. Beside a list of leaks, it means that the list may be incomplete.
  gaps: List<Gap>,
  // How many times the calculation failed when all of an input's future was altered.
  refusals: Int,
}

pub type Verdict =
  // No alteration that was tried changed an earlier output. That doesn't prove that none could.
  | no_leak_found
  | leaks(List<Leak>)
  // The calculation varied on unchanged input, so a change in its output would show nothing.
  | unstable(Instability)
  // No leak was found, but the report has gaps.
  | inconclusive

pub data Leak { input: Input, output: Output, reach: Reach, witness: Witness }

internal fn Report.of(
  take leaks: List<Leak>,
  cutoffs: [Moment],
  gaps: [Gap],
  refusals: Int,
) -> Report {
  verdict: Verdict = if not leaks.is_empty() {
    :leaks(leaks)
  } else if gaps.is_empty() {
    :no_leak_found
  } else {
    :inconclusive
  }

  Report { verdict, cutoffs, gaps, refusals }
}
