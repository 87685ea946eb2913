// Which calculations leak, and which columns are blamed.
import lookahead { Inclusion, Options, Table, Timing, Value, detect }
import ../src/samples { daily, day, days, wiggles }
import ./helpers/calculations { average, encoded, output, prices, prompt, window }
import ./helpers/reports { blamed, only_leak }

test "a trailing average doesn't leak" {
  report = detect(prices(), prompt(), table => average(table, -2, 0))
  expect report.verdict is :no_leak_found
  expect report.cutoffs == days(29)
}

test "a centered average leaks, and its witness can be run again" {
  leak = only_leak(detect(prices(), prompt(), table => average(table, -1, 1), Options {
    cutoffs: :at([day(10)]),
  }))

  expect (leak.input, leak.output) == (:column("price"), :column("out"))

  witness = leak.witness
  expect witness.cutoff == day(10) and witness.difference.time == day(10)
  expect witness.original == prices()
  expect witness.altered.records()[..11] == prices().records()[..11]
  expect average(witness.altered, -1, 1) == witness.altered_output
  expect witness.altered_output.records()[10] != average(prices(), -1, 1).records()[10]
}

test "only the columns that leak are blamed" {
  table = prices().with_numbers("volume", wiggles(30)).with_numbers("unused", wiggles(30))
  timing = Timing([("price", 0s), ("volume", 0s), ("unused", 0s)], :included)
  report = detect(table, timing, records => {
    Table(records.times)
      .with_numbers("honest", window(records, "price", -3, 0))
      .with_numbers("next_price", window(records, "price", 1, 1))
      .with_numbers("next_volume", window(records, "volume", 1, 1))
  })

  expect blamed(report)
    == [(:column("price"), :column("next_price")), (:column("volume"), :column("next_volume"))]
}

test "a delayed column may be used once it has arrived, and no sooner" {
  rule = each(Inclusion.all)
  lag = each(0..=3)
  table = prices().with_numbers("sales", wiggles(30))
  timing = Timing([("price", -1h), ("sales", 48h)], rule)
  report = detect(table, timing, records => output(records, window(records, "sales", -lag, -lag)))
  if lag == 3 or (lag == 2 and rule == :included) {
    expect report.verdict is :no_leak_found
  } else {
    expect blamed(report) == [(:column("sales"), :column("out"))]
  }
}

test "a column that's known in advance may be used in advance" {
  timing = Timing([("price", -48h)], :included)
  expect detect(prices(), timing, table => average(table, 0, 2)).verdict is :no_leak_found
  expect detect(prices(), timing, table => average(table, 0, 3)).verdict is :leaks(_)
}

test "filling a gap from the next value leaks" {
  report = detect(daily("price", [1.0, 2.0, none, 4.0, 5.0]), prompt(), table => {
    numbers = table.numbers("price")
    output(table, List.filled_by(numbers.size, row => numbers[row..].filter_map(x => x).first()))
  })

  expect only_leak(report).witness.difference.time == day(2)
}

test "an alert that comes early leaks, even if the real data never raises one" {
  report = detect(prices(), prompt(), table => {
    next = window(table, "price", 1, 1)
    Table(
      List
        .filled_by(table.size(), row => row)
        .filter(row => next[row] is some(x) and x > 5000.0)
        .map(row => table.times[row])
    )
  })

  expect blamed(report) == [(:column("price"), :records)]
}

test "a column for each category leaks the categories that are still to come" {
  table = Table(days(3)).with_values("kind", [:text("tea"), :text("tea"), :text("jam")])
  report = detect(table, Timing([("kind", 0s)], :included), records => encoded(records, "kind"))
  expect blamed(report) == [(:column("kind"), :columns)]
}

test "the name that sorts last in the whole table leaks, in any alphabet" {
  word = each("name", "имя", "名前")
  table =
    Table(days(30)).with_values("name", List.filled_by(30, row => Value.text("{word} {99 - row}")))
  report = detect(table, Timing([("name", 0s)], :included), records => {
    names = records.values("name")
    last = names.filter_map(name => if name is :text(text) { some(text) } else { none }).max()
    Table(records.times).with_values("last", names.map(_ => Value.text(last else "")))
  })

  expect report.verdict is :leaks([leak]) and leak.reach.extent == :whole_dataset
}

test "with keys, the order of simultaneous outputs isn't a leak" {
  table = Table([day(0), day(0), day(1), day(1)])
    .with_values("shop", ["north", "south", "north", "south"].map(Value.text))
    .with_numbers("price", [1.0, 2.0, 3.0, 4.0])
  timing = Timing([("shop", 0s), ("price", 0s)], :included)
  keys: List<Text> = each([], ["shop"])
  report = detect(
    table,
    timing,
    records => {
      is_rising = (records.numbers("price").last() else none) is some(x) and x > 2.0
      Table.from_records(
        ["shop", "price"],
        if is_rising { records.records() } else { records.records().reversed() },
      )
    },
    Options { output_keys: keys },
  )

  expect (report.verdict is :no_leak_found) == (keys == ["shop"])
}

test "rounding that depends on the future is a leak, unless a tolerance allows it" {
  tolerance = each(0.0, 1e-6)
  report = detect(
    prices(),
    prompt(),
    table => {
      shift = table.numbers("price").sum(x => x else 0.0)
      output(table, table.numbers("price").map(cell => cell.map(x => x + shift - shift)))
    },
    Options { tolerance },
  )

  expect (report.verdict is :no_leak_found) == (tolerance > 0.0)
}

test "a failure on the real data, or a bad setup, is passed on" {
  expect detect(
    prices(),
    prompt(),
    table => output(table, table.numbers("prize")),
  ) fails lookahead.TableError.no_such_column("prize")
  expect detect(
    prices(),
    Timing([], :included),
    table => table,
  ) fails lookahead.SetupError.no_delay("price")
  expect detect(prices(), prompt(), table => table, Options {
    output_keys: ["shop"],
  }) fails lookahead.SetupError.unknown_output_key("shop")
}
