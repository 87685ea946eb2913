import ./samples { daily }

fn levels_of(numbers: [F64?], options: Options = Options {}) -> Levels {
  Levels(daily("x", numbers), ["x"], options)
}

fn fill(number: F64) -> Alteration { :fill(["x"], [:number(number)]) }

test "each value is a level once, even a missing one or NaN" {
  expect levels_of([2.0, none, 1.0, 2.0]).levels == [[:missing], [:number(1.0)], [:number(2.0)]]
  expect levels_of([F64.nan(), 0.0, F64.nan(), -0.0]).size() == 2
}

test "many values, or fractions that never repeat, aren't levels" {
  expect levels_of(List.filled_by(40, row => some(F64(row % 20)))).size() == 20
  expect levels_of(List.filled_by(40, row => some(F64(row % 21)))).size() == 0
  expect levels_of([1.5, 2.0, 1.5]).size() == 2
  expect levels_of([1.5, 2.0, 2.5]).size() == 0
}

test "only values that the options allow are levels" {
  expect levels_of([1.0, 2.0], Options { perturbations: [:raised] }).size() == 0
  expect levels_of([1.0, 1.0], Options { perturbations: [:resampled] }).fills() == [fill(1.0)]
  expect levels_of([1.0, 1.0], Options { perturbations: [:resampled, :raised] }).size() == 2
}

test "the runner-up so far is tried first, and the other levels take turns" {
  var levels = levels_of([3.0, 5.0, 4.0, 3.0, 3.0, 1.0, 2.0, 1.0])
  expect levels.next_fills(3, row => row < 3) == [4.0, 1.0, 2.0].map(fill)
  expect levels.next_fills(3, row => row < 3) == [4.0, 3.0, 5.0].map(fill)
  expect levels.next_fills(1, row => row < 8) == [fill(1.0)]
  expect levels.next_fills(1, row => row < 3) == [fill(1.0)]
  expect levels.next_fills(1, row => row < 3) == [fill(4.0)]
  expect levels.next_fills(0, row => row < 8).is_empty()
}

test "a level is swapped for another in every copy of its table" {
  expect levels_of([1.0, none, 2.0]).swapped(daily("x", [1.0, none, 2.0, 1.0, none, 2.0]), 2, 1)
    == daily("x", [1.0, none, 1.0, 1.0, none, 1.0])
}
