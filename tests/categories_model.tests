// Draws columns whose numbers repeat. A calculation may do work for each distinct one, so however
// long the table is, it's never given many more of them. Their leaks still have to show in full.
import lookahead { Options, Reach, Table, detect }
import random
import ../src/samples { Refusal, day, days }
import ./helpers/calculations { by_calendar, check_meter, output }
import ./helpers/reports { only_leak }

type Kinds = Int where 1 <= it <= 12
type Rows = Int where 60 <= it <= 100
type Ahead = Int where 2 <= it <= 20

table Numbering | first: F64 | step: F64 {
  from_zero     | 0.0        | 1.0
  from_one      | 1.0        | 1.0
  codes         | 1001.0     | 1.0
  even          | -10.0      | 2.0
  halves        | 7.5        | 0.5
}

data Case { rows: Rows, kinds: Kinds, numbering: Numbering, seed: Int }

fn Case.numbers(self) -> List<F64?> {
  var rng = random.new(@seed)
  List.filled_by(@rows, _ => some(@numbering.first + @numbering.step * F64(rng.below(@kinds))))
}

// What else the calculation does, each of which brings other alterations with it.
data Habits { checks_meter: Bool, refuses_negatives: Bool, peeks: Bool, has_gaps: Bool }

test "no table has more than three times the categories, and a few" (case: Case, habits: Habits) {
  var stores = case.numbers()
  if habits.has_gaps {
    for row in 0..case.rows by 3 { stores[row] = none }
  }

  table = Table(days(case.rows))
    .with_numbers("store", stores)
    .with_numbers("reading", List.filled_by(case.rows, row => some(F64(row) + 0.5)))
  _ = detect(
    table,
    by_calendar(["store", "reading"]),
    records => {
      given = records.numbers("store")
      if habits.checks_meter { check_meter(records.numbers("reading"), true) }
      if habits.refuses_negatives and given.any(x => x is some(n) and n < -10.0) { fail Refusal {} }
      expect Set.of(given.filter_map(x => (try x).bits())).size <= 3 * case.kinds + 24

      ahead = Int(habits.peeks)
      output(records, List.filled_by(given.size, row => try given.get(row + ahead)))
    },
    Options { cutoffs: :spread(2), seed: case.seed },
  )
}

type Question = copy_of | change | total | is_odd | has_changed

// What a record makes of the numbers from its own to the last that it reads.
fn Question.answer(self, near: [F64]) -> F64 {
  [.., before, last] = near else panic("it reads at least two")
  match self {
    :copy_of => last
    :change => last - before
    :total => near.sum()
    :is_odd => F64(Int((last / 2.0).trunc() != last / 2.0))
    :has_changed => F64(Int(last != before))
  }
}

test "a peek at them is found at its full length, however far ahead it is" (
  case: Case,
  question: Question,
  ahead: Ahead,
) {
  report = detect(
    Table(days(case.rows)).with_numbers("x", case.numbers()),
    by_calendar(["x"]),
    table => {
      numbers = table.numbers("x").map(x => x else 0.0)
      output(table, List.filled_by(numbers.size, row => {
        if row + ahead >= numbers.size { return none }
        some(question.answer(numbers[row..=row + ahead]))
      }))
    },
    Options { cutoffs: :at([0, 10, 20, 30].map(day)), seed: case.seed },
  )

  expect only_leak(report).reach == Reach { peek: 24h * ahead, steps: ahead, extent: :bounded }
}

test "rescaling alone shows that their smallest or largest depends on the whole dataset" (
  case: Case,
  is_largest: Bool,
) {
  numbers = Case { ..case, numbering: :codes }.numbers()
  report = detect(
    Table(days(case.rows)).with_numbers("x", numbers),
    by_calendar(["x"]),
    table => {
      given = table.numbers("x").filter_map(x => x)
      output(table, table.times.map(_ => if is_largest { given.max() } else { given.min() }))
    },
    Options { cutoffs: :spread(1), perturbations: [:rescaled], seed: case.seed },
  )

  expect only_leak(report).reach.extent == :whole_dataset
}
