// Labels that are clipped, flagged or dropped if they're outliers. No real label need be one, but
// the limits come either from the whole table or from the records so far, and that's the extent.
import lookahead { Cutoffs, Options, Table, detect }
import random
import ../src/samples { daily, day }
import ./helpers/calculations { by_calendar, output, spread }
import ./helpers/reports { only_leak }

type Rows = Int where 12 <= it <= 30
type Ahead = Int where 1 <= it <= 5
type Percent = Int where 0 <= it <= 100

type Shape = trend | noise | walk | counts
type Limits = deviations | quartiles
type Treatment = clipped | dropped | marked_if_high | marked_if_low

data Case {
  rows: Rows,
  shape: Shape,
  ahead: Ahead,
  limits: Limits,
  treatment: Treatment,
  only_cutoff: Percent?,
  seed: Int,
}

fn Case.table(self) -> Table {
  var rng = random.new(@seed), level = 100.0
  daily("price", List.filled_by(@rows, row => {
    level += rng.normal()
    some(match @shape {
      :trend => F64(row) + 0.5
      :noise => 100.0 + rng.float()
      :walk => level
      :counts => F64(row % 6 + rng.below(30))
    })
  }))
}

fn Limits.of(self, numbers: [F64?]) -> (F64, F64)? {
  if self == :deviations {
    (center, deviation) = try spread(numbers)
    return (center - 3.0 * deviation, center + 3.0 * deviation)
  }

  sorted = numbers.filter_map(x => x).sorted_by(x => x)
  (low, high) = (try sorted.get(sorted.size / 4), try sorted.get(sorted.size * 3 / 4))
  (low - 3.0 * (high - low), high + 3.0 * (high - low))
}

fn Case.labels(self, table: Table, is_by_all: Bool) -> Table {
  prices = table.numbers("price")
  of_all = @limits.of(prices)
  output(table, List.filled_by(prices.size, row => {
    price = try try prices.get(row + @ahead)
    (low, high) = try if is_by_all { of_all } else { @limits.of(prices[..=row]) }
    match @treatment {
      :clipped => some(price.clamp(low, high))
      :dropped => if low <= price <= high { some(price) } else { none }
      :marked_if_high => some(F64(Int(price > high)))
      :marked_if_low => some(F64(Int(price < low)))
    }
  }))
}

test "a label depends on the whole dataset just when its limits do" (case: Case, is_by_all: Bool) {
  cutoffs: Cutoffs = if case.only_cutoff is some(percent) {
    :at([day((case.rows - case.ahead - 2) * percent / 100)])
  } else {
    :spread(4)
  }

  report = detect(
    case.table(),
    by_calendar(["price"]),
    table => case.labels(table, is_by_all),
    Options { cutoffs, seed: case.seed },
  )

  if report.verdict is :no_leak_found { return }
  expect (only_leak(report).reach.extent == :whole_dataset) == is_by_all
  expect report.gaps.is_empty()
}
