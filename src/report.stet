// What the detector found.
import ./availability { Arrival, arrival }
import ./compare { Output }
import ./coverage { Gap }
import ./evidence { Witness }
import ./experiment { Instability }
import ./inputs { Input }
import ./reach { Reach }
import ./setup { Options }

// If the calculation is unstable, the other fields are empty.
pub data Report {
  verdict: Verdict,
  cutoffs: List<Moment>,
  // What couldn't be tested. Beside a list of leaks, it means that the list may be incomplete.
  gaps: List<Gap>,
  // How many times the calculation failed when all of an input's future was altered.
  refusals: Int,
  // The leaks that stay within their output's allowance, and so don't count toward the verdict.
  allowed: List<Leak> = [],
}

pub type Verdict =
  // No alteration that was tried changed an earlier output, except as allowed. That doesn't prove
  // that none could.
  | no_leak_found
  | leaks(List<Leak>)
  // The calculation varied on unchanged input, so a change in its output would show nothing.
  | unstable(Instability)
  // No leak was found, but the report has gaps.
  | inconclusive

pub data Leak { input: Input, output: Output, reach: Reach, witness: Witness }

// The time of the output that has the longest peek.
internal fn Leak.time(self) -> Moment { @witness.difference.time }

// When the first thing arrives that the witness alters.
internal fn Leak.due(self) -> Arrival { arrival(@time(), @reach.peek) }

fn Leak.is_allowed(self, options: Options) -> Bool {
  claim result == @stays_within(options.allowances)

  :column(name) = @output else return false
  options.allowance_of(name) is some(allowance) and @reach.is_within(allowance)
}

// Whether a leak is bounded, and peeks no further than the last allowance for its own output
// column.
internal spec fn Leak.stays_within(self, allowances: [(Text, Duration)]) -> Bool {
  @reach.extent == :bounded and any at in 0..allowances.size {
    @output is :column(name)
      and allowances[at].0 == name
      and @reach.peek <= allowances[at].1
      and every later in at + 1..allowances.size { allowances[later].0 != name }
  }
}

// The leaks that count toward the verdict.
spec fn Report.counted(self) -> [Leak] {
  if @verdict is :leaks(leaks) { leaks } else { [] }
}

internal fn Report.of(
  found: [Leak],
  options: Options,
  cutoffs: [Moment],
  gaps: [Gap],
  refusals: Int,
) -> Report {
  claim (result.verdict is :no_leak_found)
    == (found.all(leak => leak.stays_within(options.allowances)) and gaps.is_empty())
  claim result.verdict is not :unstable(_) and result.cutoffs == cutoffs and result.gaps == gaps

  // Each leak goes to just one of the lists, unchanged and in order.
  claim identical(result.allowed, found.filter(leak => leak.stays_within(options.allowances)))
  claim identical(result.counted(), found.filter(leak => not leak.stays_within(options.allowances)))

  // An allowance never hides a leak into another output, or one that may peek further than it.
  claim every leak in found {
    if leak.reach.extent != :bounded or every given in options.allowances {
      leak.output != :column(given.0) or leak.reach.peek > given.1
    } {
      any counted in result.counted() { identical(counted, leak) }
    }
  }

  claim if options.allowances.is_empty() { identical(result.counted(), found) }

  allowed = found.filter(leak => leak.is_allowed(options))
  leaks = found.filter(leak => not leak.is_allowed(options))
  verdict: Verdict = if not leaks.is_empty() {
    :leaks(leaks)
  } else if gaps.is_empty() {
    :no_leak_found
  } else {
    :inconclusive
  }

  Report { verdict, cutoffs, gaps, refusals, allowed }
}

Report is Shown {
  fn text(self) -> Text {
    tried = @cutoffs.size.with_noun("cutoff", "cutoffs")
    var lines: List<Text> = match @verdict {
      :no_leak_found => ["No leak found at {tried}."]
      :inconclusive => ["Inconclusive: no leak found, but not everything could be tested."]
      :leaks(leaks) =>
        ["{leaks.size.with_noun("leak", "leaks")} found at {tried}."] + leaks.map(leak => "{leak}")
      :unstable(instability) =>
        ["Unstable: the calculation varies on unchanged input."] + variations(instability)
    }

    for leak in @allowed {
      lines.push("Allowed: from {leak.input} to {leak.output}: {leak.reach}.")
    }

    for gap in @gaps { lines.push("Not tested: {gap}.") }
    if @refusals > 0 {
      lines.push(
        "The calculation failed on {@refusals.with_noun("altered table", "altered tables")}."
      )
    }

    lines.join("\n")
  }
}

fn variations(instability: Instability) -> List<Text> {
  match instability.variation {
    :failed => ["- It failed on a table that it had accepted."]
    :differed(differences) => differences.map(difference => "- On a second run, {difference}.")
  }
}

Leak is Shown {
  fn text(self) -> Text {
    var lines: List<Text> = [
      "- From {@input} to {@output}: {@reach}.",
      "  With the same data available at {@witness.cutoff},",
      "  {@witness.difference}.",
    ]

    if @input is :records and @witness.timing.timestamp_delay is none {
      lines.push("  If the records' times are known in advance, declare a timestamp_delay.")
    }

    lines.join("\n")
  }
}
