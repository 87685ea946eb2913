// Makes up longer delays. A shorter one could bring something back before the cutoff, so a delay
// column gets these in place of every other alteration.
import random
import ./delays { stated_delay }
import ./tables { Value }

type Room = Duration where it >= 0s

pub type Lengthening =
  // To the longest delay in the column, so it's as valid as the data is.
  | to_longest
  // By one unit, which the longest delay can take too.
  | slightly
  // Far beyond the whole column and the table's length, by a different amount in each record.
  | far
  // By as many whole units as fit in this.
  | within(Room)

// Those that are tried at every cutoff.
pub const usual_lengthenings: List<Lengthening> = [:to_longest, :slightly, :far]

// Returns a replacement for each delay, and whole numbers stay whole. `span` is the time from the
// first record to the last.
internal fn Lengthening.apply(
  self,
  values: [Value],
  unit: Duration,
  span: Duration,
  seed: Int,
) -> List<Value> {
  claim result.size == values.size
  claim every row in 0..values.size { is_no_sooner(result[row], values[row], unit) }

  numbers = values.map(value => value.to_number() else panic("every delay is valid"))
  longest = numbers.max() else return []
  magnitude = max(1.0, max(longest, -(numbers.min() else longest)))
  far = max(1000.0 * magnitude, in_units(span, unit))
  limit = in_units(longest_duration, unit)

  var rng = random.new(seed), replacements = List<Value>()
  replacements.reserve(values.size)
  for row, number in numbers {
    longer = match self {
      :to_longest => longest
      :slightly => number + 1.0
      :within(room) => number + F64(room / unit)
      // It stops well short of the limit, so that a calculation can still add it to a time.
      :far => number + (min(far, (limit - number) / 8.0) * (1.0 + rng.float())).floor()
    }

    replacements.push(if_valid(:number(longer), values[row], unit))
  }

  replacements
}

const longest_duration = 1us * (1 << 60)

fn in_units(duration: Duration, unit: Duration) -> F64 {
  F64(duration.micros()) / F64(unit.micros())
}

// A delay that's at the end of a Duration's range stays as it is.
fn if_valid(longer: Value, real: Value, unit: Duration) -> Value {
  claim is_no_sooner(result, real, unit)

  delay = stated_delay(longer, unit) else return real
  if stated_delay(real, unit) is some(before) and before <= delay { longer } else { real }
}

// Whether a delay is untouched, or else valid and at least as long as it was.
pub spec fn is_no_sooner(altered: Value, real: Value, unit: Duration) -> Bool {
  identical(altered, real)
    or (stated_delay(altered, unit) is some(delay)
      and stated_delay(real, unit) is some(before)
      and before <= delay)
}
