test "delays are compared record by record, and stay fixed if both are" {
  late = Delays.varying([1h, 5h])
  expect late.sooner(:fixed(2h), 2) == :varying([1h, 2h])
  expect late.later(:fixed(2h), 2) == :varying([2h, 5h])
  expect Delays.fixed(1h).sooner(:fixed(2h), 2) == :fixed(1h)
  expect Delays.fixed(1h).later(:fixed(2h), 2) == :fixed(2h)
}

test "a delay is taken to the nearest microsecond" {
  expect stated_delay(:number(9.5), 24h) == 228h
  expect stated_delay(:number(-0.1), 24h) == -144m
  expect [1.4, 1.5, -1.4, -1.6].map(units => stated_delay(:number(units), 1us))
    == [1us, 2us, -1us, -2us].map(delay => some(delay))
  expect stated_delay(:number(1_000_001.0), 24h + 1us) == (24h + 1us) * 1_000_001
}

test "it has to fit in a Duration" {
  sign = each(1, -1)
  longest = 1us * (1 << 60)
  expect stated_delay(:number(F64(sign)), longest) == longest * sign
  expect stated_delay(:number(F64(sign) * each(1.001, 9.0, 1e300)), longest) is none
}
