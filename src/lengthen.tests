fn lengthened(way: Lengthening, delays: [F64], unit: Duration, span: Duration = 0s) -> List<F64> {
  way.apply(delays.map(Value.number), unit, span, 0).filter_map(value => value.to_number())
}

test "delays go to the longest, or grow by a unit" {
  expect lengthened(:to_longest, [2.0, 9.5, -1.0], 24h) == [9.5, 9.5, 9.5]
  expect lengthened(:slightly, [2.0, 9.5, -1.0], 24h) == [3.0, 10.5, 0.0]
}

test "or by the whole units that there's room for" {
  expect lengthened(:within(60h), [2.0, 9.5, -1.0], 24h) == [4.0, 11.5, 1.0]
}

test "a far delay is whole if it was, and passes both the column and the table's length" {
  expect lengthened(:far, [-7.0, 2.0], 24h).all(delay => delay > 6000.0 and delay == delay.trunc())
  expect lengthened(:far, [0.0, 0.0], 1s, 24h).all(delay => delay >= 86_400.0)
}

test "a delay of a thousand years can still go far" {
  expect lengthened(:far, [2.0, 365_000.0], 24h).all(delay => 1e6 < delay < 4e6)
}

test "any valid delays stay valid, and none gets shorter" (
  way: Lengthening,
  drawn: List<F64>,
  unit: Duration,
  span: Duration,
) {
  if unit == 0s { return }
  delays = (drawn + [in_units(longest_duration, unit.abs())]).filter(delay => {
    stated_delay(:number(delay), unit.abs()) is not none
  })

  longer = lengthened(way, delays, unit.abs(), span.abs())
  expect longer.size == delays.size
  for row, delay in longer {
    expect delay >= delays[row] and stated_delay(:number(delay), unit.abs()) is not none
  }
}
