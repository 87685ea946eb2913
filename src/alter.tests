import ./availability { Inclusion }
import ./samples { daily, day }

fn shop() -> Table {
  daily("price", [1.0, 2.0, 3.0, 4.0]).with_numbers("sales", [5.0, 6.0, 7.0, 8.0])
}

fn shop_timing(rule: Inclusion) -> Timing { Timing([("price", 0s), ("sales", 48h)], rule) }

const after_day_2 = Future { cutoff: day(2) }

test "truncating keeps a record once its first value is available" {
  expect Alteration.truncate.apply(shop(), shop_timing(:included), after_day_2, 0)
    == shop().first_records(3)
  expect Alteration.truncate.apply(shop(), shop_timing(:excluded), after_day_2, 0)
    == shop().first_records(2)
}

test "each column is perturbed from its own delay on" {
  blank = Alteration.perturb(["price", "sales"], :blanked)
  included = blank.apply(shop(), shop_timing(:included), after_day_2, 0)
  expect included.numbers("price") == [1.0, 2.0, 3.0, none]
  expect included.numbers("sales") == [5.0, none, none, none]

  excluded = blank.apply(shop(), shop_timing(:excluded), after_day_2, 0)
  expect excluded.numbers("price") == [1.0, 2.0, none, none]
  expect excluded.numbers("sales") == [none, none, none, none]
}

test "only the chosen columns are perturbed, and only from the chosen arrival" {
  future = Future { cutoff: day(2), from: arrival(day(2), 48h) }
  altered = Alteration.perturb(["sales"], :blanked).apply(shop(), shop_timing(:included), future, 0)
  expect altered.numbers("price") == shop().numbers("price")
  expect altered.numbers("sales") == [5.0, 6.0, none, none]
}

test "a fill gives each column its own value, from its own delay on" {
  fill = Alteration.fill(["sales", "price"], [:number(0.0), :number(9.0)])
  altered = fill.apply(shop(), shop_timing(:included), after_day_2, 0)
  expect altered.numbers("price") == [1.0, 2.0, 3.0, 9.0]
  expect altered.numbers("sales") == [5.0, 0.0, 0.0, 0.0]
}
