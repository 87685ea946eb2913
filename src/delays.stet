// How long after each record's time something arrives.

pub type Delays = fixed(Duration) | varying(List<Duration>)

pub fn Delays.at(self, row: Int) -> Duration {
  match self {
    :fixed(delay) => delay
    :varying(delays) => delays[row]
  }
}

// The shorter of two delays, for each of a table's records.
pub fn Delays.sooner(self, other: Delays, rows: Size) -> Delays {
  if (self, other) is (:fixed(a), :fixed(b)) { return :fixed(min(a, b)) }
  :varying(List.filled_by(rows, row => min(@at(row), other.at(row))))
}

pub fn Delays.later(self, other: Delays, rows: Size) -> Delays {
  if (self, other) is (:fixed(a), :fixed(b)) { return :fixed(max(a, b)) }
  :varying(List.filled_by(rows, row => max(@at(row), other.at(row))))
}
