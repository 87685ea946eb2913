// How long after each record's time something arrives.
import ./tables { Value }

// A column that says how many units after its record's time another column's value arrives.
pub data DelayColumn { name: Text, unit: Duration }

// Returns a number of units to the nearest microsecond, or none if that's no Duration.
pub fn stated_delay(value: Value, unit: Duration) -> Duration? {
  units = try value.to_number()
  micros = units * F64(unit.micros())
  if micros.abs() < 1e15 {
    return Duration.checked_from_micros(try micros.round().to_int())
  }

  // Beyond some decades, a float would lose microseconds, so whole units are multiplied exactly.
  whole = try units.to_int()
  rest = try ((units - F64(whole)) * F64(unit.micros())).round().to_int()
  Duration.checked_from_micros(try (try whole.checked_mul(unit.micros())).checked_add(rest))
}

pub type Delays = fixed(Duration) | varying(List<Duration>)

pub fn Delays.at(self, row: Int) -> Duration {
  match self {
    :fixed(delay) => delay
    :varying(delays) => delays[row]
  }
}

// The shortest and the longest, or none if they vary and there are no records.
pub fn Delays.range(self) -> (Duration, Duration)? {
  match self {
    :fixed(delay) => (delay, delay)
    :varying(delays) => (try delays.min(), try delays.max())
  }
}

// Whether there's a delay for each of so many records.
pub spec fn Delays.covers(self, rows: Int) -> Bool {
  if self is :varying(delays) { delays.size == rows }
}

// The shorter of two delays, for each of a table's records.
pub fn Delays.sooner(self, other: Delays, rows: Size) -> Delays {
  claim result.covers(rows)
  claim every row in 0..rows { result.at(row) == min(@at(row), other.at(row)) }

  if (self, other) is (:fixed(a), :fixed(b)) { return :fixed(min(a, b)) }
  :varying(List.filled_by(rows, row => min(@at(row), other.at(row))))
}

pub fn Delays.later(self, other: Delays, rows: Size) -> Delays {
  if (self, other) is (:fixed(a), :fixed(b)) { return :fixed(max(a, b)) }
  :varying(List.filled_by(rows, row => max(@at(row), other.at(row))))
}
