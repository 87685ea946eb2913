import ./samples { daily, day, days }

test "a table reads the same by column and by record" {
  table = daily("price", [1.5, none]).with_values("shop", [:text("north"), :missing])
  expect table.numbers("price") == [1.5, none]
  expect table.records() == [
    Record { time: day(0), values: [:number(1.5), :text("north")] },
    Record { time: day(1), values: [:missing, :missing] },
  ]

  expect Table.from_records(["price", "shop"], table.records()) == table
}

test "a table of the wrong shape is refused" {
  expect daily("a", [1.0]).with_numbers("a", [2.0]) fails :duplicate_column("a")
  expect Table(days(2)).with_numbers("a", [2.0]) fails :wrong_column_size("a")
  expect Table.from_records(["a"], [Record { time: day(0), values: [] }]) fails :wrong_record_size(
    0
  )
}

test "a misspelled or textual column isn't read as missing numbers" {
  table = Table(days(1)).with_values("shop", [:text("north")])
  expect table.numbers("shops") fails :no_such_column("shops")
  expect table.numbers("shop") fails :not_numeric("shop")
}

test "sorting keeps the order of records with the same time" {
  table = Table([day(1), day(0), day(1)]).with_numbers("a", [3.0, 2.0, 1.0]).sorted()
  expect table == Table([day(0), day(1), day(1)]).with_numbers("a", [2.0, 3.0, 1.0])
}

test "a table prints a line for each record" {
  expect "{daily("price", [1.5, none])}".lines() == [
    "time                      price",
    "1970-01-01T00:00:00.000Z  1.5",
    "1970-01-02T00:00:00.000Z  missing",
  ]
}
