test "delays are compared record by record, and stay fixed if both are" {
  late = Delays.varying([1h, 5h])
  expect late.sooner(:fixed(2h), 2) == :varying([1h, 2h])
  expect late.later(:fixed(2h), 2) == :varying([2h, 5h])
  expect Delays.fixed(1h).sooner(:fixed(2h), 2) == :fixed(1h)
  expect Delays.fixed(1h).later(:fixed(2h), 2) == :fixed(2h)
}
