// How far an output peeks.
import ./availability { Arrival, Timing }
import ./experiment { peek_from }

// What a witness shows, so the true reach may be longer but can't be shorter.
pub data Reach {
  // From the output that changed to the first arrival that was altered.
  peek: Duration,
  // The same, as a count of the input's arrivals. The next one after the output is 1.
  steps: Size,
  extent: Extent,
}

pub type Extent =
  // Altering only what arrives later than the peek changed nothing.
  | bounded
  // It reached the end of the data, so it may go further, but wasn't shown to be endless.
  | to_end_of_data
  // The calculation refused every alteration that begins just beyond the peek, so it may go
  // further.
  | refused_beyond
  // It also depends on records that are added further away than the whole table is long.
  | whole_dataset

Reach is Shown {
  fn text(self) -> Text {
    distance = "{in_largest_unit(@peek)} ({@steps.with_noun("step", "steps")})"
    match @extent {
      :bounded => "peeks {distance} ahead"
      :to_end_of_data => "peeks at least {distance} ahead, to the end of the data"
      :refused_beyond =>
        "peeks at least {distance} ahead, and the calculation refused what would have shown more"
      :whole_dataset => "depends on the whole dataset"
    }
  }
}

// A Duration prints three days as 259200s.
fn in_largest_unit(duration: Duration) -> Text {
  units = [(24h, "day"), (1h, "hour"), (1m, "minute")]
  for (unit, name) in units {
    if duration >= unit and duration % unit == 0s {
      return (duration / unit).with_noun(name, "{name}s")
    }
  }

  "{duration}"
}

// The reach of an output at `time` that depends on what arrives from `due` on.
internal fn Reach.new(
  timing: Timing,
  arrivals: [Arrival],
  time: Moment,
  due: Arrival,
  extent: Extent,
) -> Reach {
  Reach {
    peek: peek_from(time, due),
    steps: timing.still_to_come(arrivals, time).partition_point(other => other <= due),
    extent,
  }
}

// Whether this is known to stop within the allowance. Unless it's bounded, the peek is only the
// least that it could be.
internal fn Reach.is_within(self, allowance: Duration) -> Bool {
  @extent == :bounded and @peek <= allowance
}
