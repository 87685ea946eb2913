import ./samples { daily, day }
import ./tables { Record }

const exact = Comparison {}

fn places(found: [Difference]) -> List<(Output, Moment)> {
  found.map(difference => (difference.output, difference.time))
}

test "each column's earliest difference is found, up to and including the cutoff" {
  before = daily("a", [1.0, 2.0, 3.0]).with_numbers("b", [1.0, 2.0, 3.0])
  after = daily("a", [1.0, none, 4.0]).with_numbers("b", [1.0, 2.0, 4.0])
  expect exact.differences(before, after, day(1) - 1us).is_empty()
  expect exact.differences(before, after, day(1)) == [
    Difference {
      output: :column("a"),
      time: day(1),
      change: :value(ValueChange {
        row_before: 1,
        row_after: 1,
        before: :number(2.0),
        after: :missing,
      }),
    },
  ]

  expect places(exact.differences(before, after, none))
    == [(:column("a"), day(1)), (:column("b"), day(2))]
}

test "a record that comes or goes doesn't shift the others" {
  full = daily("a", [1.0, 2.0, 3.0])
  gappy = Table([day(0), day(2)]).with_numbers("a", [1.0, 3.0])
  expect exact.differences(full, gappy, none)
    == [Difference { output: :records, time: day(1), change: :record_lost(1) }]
  expect exact.differences(gappy, full, none).map(found => found.change) == [:record_gained(1)]
}

test "a column that comes or goes differs, but only once there's a record" {
  wide = daily("a", [1.0]).with_numbers("b", [none])
  expect places(exact.differences(daily("a", [1.0]), wide, none)) == [(:columns, day(0))]
  expect places(exact.differences(wide, daily("a", [1.0]), none)) == [(:columns, day(0))]
  expect exact.differences(wide, daily("a", [1.0]), day(-1)).is_empty()
}

test "several that come or go are one difference, which names one of them" {
  before = daily("a", [1.0]).with_numbers("b", [1.0]).with_numbers("c", [1.0])
  after = daily("d", [1.0]).with_numbers("c", [2.0])
  found = exact.differences(before, after, none)
  expect places(found) == [(:columns, day(0)), (:column("c"), day(0))]
  expect "{found[0]}" == "output column a at 1970-01-01T00:00:00.000Z disappears"
}

test "the order of columns, and of records with different times, doesn't matter" {
  before = daily("a", [1.0, 2.0]).with_numbers("b", [3.0, 4.0])
  after = Table([day(1), day(0)]).with_numbers("b", [4.0, 3.0]).with_numbers("a", [2.0, 1.0])
  expect exact.differences(before, after, none).is_empty()
}

fn shops(names: [Text], sales: [F64?]) -> Table {
  Table(names.map(_ => day(0)))
    .with_values("shop", names.map(Value.text))
    .with_numbers("sales", sales)
}

test "records with the same time correspond by their keys, or else by their order" {
  before = shops(["north", "south"], [1.0, 2.0])
  swapped = shops(["south", "north"], [2.0, 1.0])
  keyed = Comparison { keys: ["shop"] }
  expect exact.differences(before, swapped, none).size == 2
  expect keyed.differences(before, swapped, none).is_empty()
  expect keyed.differences(before, shops(["south"], [2.0]), none).map(found => found.change)
    == [:record_lost(0)]
}

test "numbers are the same within a tolerance that grows with them" {
  loose = Comparison { tolerance: 1e-9 }
  expect loose.is_same(:number(0.0), :number(1e-10))
    and loose.is_same(:number(1e12), :number(1e12 + 1.0))
  expect not loose.is_same(:number(0.0), :number(1e-8))
  expect not loose.is_same(:number(1.0), :number(F64.infinity()))
  expect not loose.is_same(:number(F64.nan()), :missing)
  expect not exact.is_same(:number(0.1 + 0.2), :number(0.3))
  expect exact.is_same(:number(F64.nan()), :number(F64.nan()))
    and exact.is_same(:number(0.0), :number(-0.0))
}

type Small = Int where 0 <= it <= 2
data Entry { day: Small, key: Value, amount: Small }

fn table_of(entries: [Entry]) -> Table {
  Table.from_records(["key", "amount"], entries.map(entry => Record {
    time: day(entry.day),
    values: [entry.key, :number(F64(entry.amount))],
  }))
}

// The amounts of the entries that have the same day and key as this one.
fn amounts(entries: [Entry], like: Entry) -> List<Small> {
  entries
    .filter(entry => entry.day == like.day and exact.is_same(entry.key, like.key))
    .map(entry => entry.amount)
}

test "outputs differ exactly when some day and key have other amounts" (
  a: List<Entry>,
  extra: List<Entry>,
  until: Small,
) {
  b = each(extra, a.reversed(), a + extra)
  found = Comparison { keys: ["key"] }.differences(table_of(a), table_of(b), day(until))
  changed_days = (a + b)
    .filter(entry => entry.day <= until and amounts(a, entry) != amounts(b, entry))
    .map(entry => day(entry.day))
  expect found.map(difference => difference.time).min() == changed_days.min()
}

test "an output that has lost its key column has lost those records" {
  found =
    Comparison { keys: ["shop"] }.differences(shops(["north"], [1.0]), daily("sales", [1.0]), none)
  expect places(found) == [(:records, day(0))]
}

test "a difference says when a record or a column is new" {
  narrow = daily("a", [1.0])
  wide = daily("a", [1.0, 2.0]).with_values("b", [:text("x"), :missing])
  expect exact.differences(narrow, wide, none).map(difference => "{difference}") == [
    "an output record at 1970-01-02T00:00:00.000Z appears",
    "output column b at 1970-01-01T00:00:00.000Z appears",
  ]
}
