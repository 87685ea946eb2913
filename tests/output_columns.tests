// Output columns that come or go are one output, however many they are.
import lookahead { Table, Value, detect }
import ../src/samples { days }
import ./helpers/calculations { by_calendar, encoded, endless, prompt_column }
import ./helpers/reports { only_leak }

fn drinks() -> Table {
  names: List<Text> = ["tea", "coffee", "tea", "coffee", "tea", "tea", "juice", "tea", "coffee"]
  Table(days(9)).with_values("drink", names.map(Value.text))
}

test "a column for each category is one leak, which depends on the whole dataset" {
  report = detect(drinks(), prompt_column("drink"), table => encoded(table, "drink"))
  expect "{report}".lines()[..2] == [
    "1 leak found at 8 cutoffs.",
    "- From input drink to the set of output columns: depends on the whole dataset.",
  ]

  witness = only_leak(report).witness
  (:column_lost(name) | :column_gained(name)) =
    witness.difference.change else panic("a column comes or goes")
  expect (encoded(witness.original, "drink").column(name) is none)
    != (encoded(witness.altered, "drink").column(name) is none)
}

test "a column that both outputs have is still a leak of its own" {
  report = detect(drinks(), prompt_column("drink"), table => {
    values = table.values("drink")
    next = List.filled_by(values.size, row => values.get(row + 1) else :missing)
    encoded(table, "drink").with_values("next", next)
  })

  expect "{report}".lines().filter(line => line.starts_with("- ")).sorted() == [
    "- From input drink to output next: peeks 1 day (1 step) ahead.",
    "- From input drink to the set of output columns: depends on the whole dataset.",
  ]
}

type Kind = Int where 0 <= it <= 3
type Kinds = List<Kind> where 4 <= it.size <= 10
type Ahead = Int where 1 <= it <= 3

// An output that has a column named after each of an input's values up to a row, or in all of it.
data Naming { input: Name, last_row: Ahead? }
type Name = a | b
type Namings = List<Naming> where it.size <= 2

test "columns that come or go are one leak for each input at fault, with its longest peek" (
  kinds: Kinds,
  namings: Namings,
  copy_ahead: Ahead?,
) {
  table = Table(days(kinds.size))
    .with_values("a", kinds.map(kind => Value.text("{kind}")))
    .with_numbers("b", kinds.map(kind => some(F64(kind))))
  report = detect(table, by_calendar(["a", "b"]), records => {
    var output = Table(records.times)
    for at, naming in namings {
      values = records.values(naming.input.name)
      for value in values.first_items((naming.last_row else endless) + 1) {
        name = "{at}: {value}"
        if output.column(name) is none { output = output.with_values(name, values.map(_ => value)) }
      }
    }

    values = records.values("a")
    output.with_values("copy", List.filled_by(values.size, row => {
      values.get(row + (copy_ahead else 0)) else :missing
    }))
  })

  // The peek's steps, and whether it depends on the whole dataset.
  var expected = Map<Text, (Int, Bool)>(), found = Map<Text, (Int, Bool)>()
  if copy_ahead is some(steps) { expected["input a to output copy"] = (steps, false) }
  for naming in namings {
    reach = (naming.last_row else kinds.size - 1, naming.last_row is none)
    key = "input {naming.input.name} to the set of output columns"
    expected[key] = max(reach, expected.get(key) else reach)
  }

  if report.verdict is :leaks(all) {
    for leak in all {
      found["{leak.input} to {leak.output}"] =
        (leak.reach.steps, leak.reach.extent == :whole_dataset)
    }

    expect all.size == found.size
  }

  expect found == expected
}
