// Output columns that come or go are one output, however many they are.
import lookahead { Reach, Table, Value, detect }
import ../src/samples { days }
import ./calculations { leaks, only_leak, prompt_column }

fn drinks() -> Table {
  names: List<Text> = ["tea", "coffee", "tea", "coffee", "tea", "tea", "juice", "tea", "coffee"]
  Table(days(9)).with_values("drink", names.map(Value.text))
}

// A column of 0 and 1 for each drink that's in the table.
fn encoded(table: Table) -> Table {
  values = table.values("drink")
  var output = Table(table.times)
  for value in values {
    if value is :text(name) and output.column("is_{name}") is none {
      output = output.with_numbers("is_{name}", values.map(other => some(F64(Int(other == value)))))
    }
  }

  output
}

test "a column for each category is one leak, which depends on the whole dataset" {
  report = detect(drinks(), prompt_column("drink"), encoded)
  expect "{report}".lines()[..2] == [
    "1 leak found at 8 cutoffs.",
    "- From input drink to the set of output columns: depends on the whole dataset.",
  ]
}

test "a column that both outputs have is still a leak of its own" {
  report = detect(drinks(), prompt_column("drink"), table => {
    values = table.values("drink")
    next = List.filled_by(values.size, row => values.get(row + 1) else :missing)
    encoded(table).with_values("next", next)
  })

  expect "{report}".lines().filter(line => line.starts_with("- ")).sorted() == [
    "- From input drink to output next: peeks 1 day (1 step) ahead.",
    "- From input drink to the set of output columns: depends on the whole dataset.",
  ]
}
