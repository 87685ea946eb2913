import ./samples { daily, day }

test "a copy follows after the shortest gap" {
  expect period_of([day(1), day(1), day(4), day(6)]) == 24h * 7
  expect period_of([day(1), day(1)]) == 24h
  expect period_of([]) is none
}

test "the table is continued with copies of itself" {
  expect repeated(daily("x", [1.0, none]), 48h)
    == daily("x", [1.0, none, 1.0, none, 1.0, none, 1.0, none])
}

test "a table isn't continued past the end of time" {
  last = Moment.checked_from_micros(1 << 59) else panic("that's the last moment")
  expect repeated(Table([last - 48h]), 24h) is none
}
