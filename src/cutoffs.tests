import ./samples { day, days }

test "chosen cutoffs are used as they are, in order and once each" {
  expect Cutoffs.at([day(9), day(-1), day(9)]).choose(days(3), days(3), 0) == [day(-1), day(9)]
}

test "every time is tried if that's asked for, or if there are few" {
  cutoffs = each(Cutoffs.every_time, :spread(4), :spread(Int.max_value()))
  expect cutoffs.choose([day(3), day(1)], days(3), 0) == days(4)
}

test "a spread starts at the first output, and has one cutoff in each stretch" (seed: Int) {
  chosen = Cutoffs.spread(10).choose(days(100), days(100), seed)
  expect chosen.size == 10 and chosen[0] == day(0)
  for at, cutoff in chosen { expect day(at * 10) <= cutoff < day(at * 10 + 10) }
}

test "a spread doesn't keep to one weekday" {
  chosen = Cutoffs.spread(50).choose(days(350), days(350), 0)
  expect Set.of(chosen.map(cutoff => (cutoff - day(0)) / 24h % 7)).size == 7
}

test "sparse outputs all get a cutoff" (seed: Int) {
  chosen = Cutoffs.spread(5).choose([day(30), day(60), day(90)], days(100), seed)
  expect chosen.size == 5 and [day(30), day(60), day(90)].all(time => chosen.has(time))
}
