// How far a leak peeks.
import lookahead { Inclusion, Options, Reach, Table, detect }
import ../src/samples { day, wiggles }
import ./calculations { average, mean, only_leak, output, prices, prompt, scheduled, window }

test "a centered average peeks by half of its width" {
  half = each(1, 2, 7)
  leak = only_leak(detect(prices(), prompt(), table => average(table, -half, half)))
  expect leak.reach == Reach { peek: 24h * half, steps: half, extent: :bounded }
}

test "the witness alters only what's as far away as the peek" {
  witness = only_leak(detect(prices(), prompt(), table => average(table, -3, 3))).witness
  expect witness.difference.time == day(0)
  expect witness.altered.records()[..3] == prices().records()[..3]
  expect witness.altered.records()[3] != prices().records()[3]
}

test "a peek includes the input's delay" {
  rule = each(Inclusion.all)
  timing = scheduled(48h, rule)
  leak = only_leak(detect(prices(), timing, table => average(table, 0, 1)))
  expect leak.reach
    == Reach { peek: 72h, steps: if rule == :included { 3 } else { 4 }, extent: :bounded }
}

test "using a value at an excluded cutoff is a peek of no time, and one step" {
  leak = only_leak(detect(prices(), scheduled(0s, :excluded), table => average(table, 0, 0)))
  expect leak.reach == Reach { peek: 0s, steps: 1, extent: :bounded }
}

test "with uneven times, the longest peek is reported" {
  table = Table([3, 4, 5, 8, 9, 10].map(day)).with_numbers("price", wiggles(6))
  leak = only_leak(detect(table, prompt(), records => average(records, 1, 1)))
  expect leak.reach == Reach { peek: 72h, steps: 1, extent: :bounded }
  expect leak.witness.difference.time == day(5)
}

test "a short peek is bounded even if its longest gap is the last" {
  table = Table([3, 4, 5, 8].map(day)).with_numbers("price", wiggles(4))
  leak = only_leak(detect(table, prompt(), records => average(records, 1, 1)))
  expect leak.reach == Reach { peek: 72h, steps: 1, extent: :bounded }
}

test "a weekly mean peeks from the week's first day to its last, wherever the cutoff is" {
  cutoff = day(each(7..13))
  report = detect(
    prices(),
    prompt(),
    table => {
      weeks = table.numbers("price").chunks(7).map(week => mean(week))
      output(table, List.filled_by(table.size(), row => weeks[row / 7]))
    },
    Options { cutoffs: :at([cutoff]) },
  )

  expect only_leak(report).reach == Reach { peek: 24h * 6, steps: 6, extent: :bounded }
}

test "a peek that's cut off by the end of the data says so" {
  report = detect(
    prices(),
    prompt(),
    table => output(table, window(table, "price", 0, 5)),
    Options { cutoffs: :at([day(28)]) },
  )
  expect only_leak(report).reach.extent == :to_end_of_data
}
