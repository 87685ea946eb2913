import ./reach { Extent }

fn reach(days: Size, steps: Size, extent: Extent) -> Reach {
  Reach { peek: 24h * days, steps, extent }
}

test "the longer peek is kept, whichever came first" {
  (short, long) = (reach(2, 2, each(Extent.bounded, :refused_beyond)), reach(5, 5, :bounded))
  expect merged(short, long) == long and merged(long, short) == long
}

test "of two that are as long, one that refusals cut short is kept" {
  (bounded, cut_short) = (reach(5, 5, :bounded), reach(5, 5, :refused_beyond))
  expect merged(bounded, cut_short) == cut_short and merged(cut_short, bounded) == cut_short
  expect not outdoes(bounded, bounded)
}

test "dependence on the whole dataset is kept with the longer peek" {
  (endless, long) = (reach(1, 1, :whole_dataset), reach(5, 5, :bounded))
  expect merged(endless, long) == reach(5, 5, :whole_dataset)
  expect merged(long, endless) == reach(5, 5, :whole_dataset)
}

test "a peek to the end of the data is bounded if one of as many steps was" {
  expect merged(reach(1, 1, :bounded), reach(3, 1, :to_end_of_data)) == reach(3, 1, :bounded)
  expect merged(reach(1, 1, :bounded), reach(3, 2, :to_end_of_data)) == reach(3, 2, :to_end_of_data)
}

test "a bounded peek reaches as far as one to the end of the data, but never one that was refused" {
  expect reaches_as_far(reach(7, 7, :bounded), reach(7, 7, :to_end_of_data))
  expect not reaches_as_far(reach(7, 7, :bounded), reach(8, 7, :to_end_of_data))
  expect not reaches_as_far(
    reach(7, 7, :bounded),
    reach(1, 1, each(Extent.refused_beyond, :whole_dataset)),
  )
}
