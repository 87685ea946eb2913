import ./samples { daily }

fn shop() -> Categories {
  table = daily("store", [1.0, 2.0, 1.0, 2.0])
    .with_numbers("price", [1.0, 2.0, 3.0, 3.0])
    .with_numbers("lag", [0.0, 0.0, 0.0, 0.0])
  Categories.of(table, Timing([("store", 0s)], :included).with_delay_column("price", "lag", 24h))
}

test "numbers that repeat are categories, unless they're delays" {
  expect shop().columns.keys() == ["store"]
}

test "so are the columns that are altered with them" {
  expect shop().among(["price", "store"]).columns.keys() == ["price", "store"]
  expect shop().among(["price", "lag"]) == Categories()
}

test "the first 8 records of a future never are" {
  expect shop().rows("store", 20, row => row >= 5) == :from(13)
  expect shop().rows("store", 13, row => row >= 5) == :no_rows
  expect shop().rows("price", 20, row => row >= 5) == :no_rows
}
