// What the detector found.
import ./compare { Output }
import ./evidence { Witness }
import ./experiment { Instability }
import ./inputs { Input }
import ./reach { Reach }

pub data Report { verdict: Verdict, cutoffs: List<Moment> }

pub type Verdict =
  // No alteration that was tried changed an earlier output. That doesn't prove that none could.
  | no_leak_found
  | leaks(List<Leak>)
  // The calculation varied on unchanged input, so a change in its output would show nothing.
  | unstable(Instability)

pub data Leak { input: Input, output: Output, reach: Reach, witness: Witness }
