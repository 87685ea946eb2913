fn numbers(readings: [F64]) -> List<Value> { readings.map(Value.number) }

test "each of two meters stalls at its own latest reading" {
  rising = numbers([1.0, 50.0, 2.0, 60.0, 3.0, 70.0])
  expect Move.stalled(:rising).apply(rising, 4, 0)[4..] == numbers([2.0, 60.0])
  expect Move.stalled(:falling).apply(rising.reversed(), 4, 0)[4..] == numbers([60.0, 2.0])
}

type Reading = Int where -5 <= it <= 5

test "any two readings that were in order still are" (
  known: List<Reading>,
  to_come: List<Reading>,
  trend: Trend,
  // How many of those to come have draws of their own, if the rest are treated as categories.
  own_draws: u8?,
  seed: Int,
) {
  categories = own_draws.map(count => CategoryRows.from(known.size + 1 + count)) else :no_rows
  move = each(Move.racing(trend), :stalled(trend), :stalled(trend.opposite))
  real = numbers((known + to_come).map(number => F64(number)))
  moved = real[..known.size] + move.apply(real, known.size, seed, categories)[known.size..]
  for later in 0..real.size {
    for earlier in 0..later {
      if is_in_order(trend, real[earlier], real[later]) {
        expect is_in_order(trend, moved[earlier], moved[later])
      }
    }
  }
}

fn is_in_order(trend: Trend, earlier: Value, later: Value) -> Bool {
  earlier is :number(a) and later is :number(b) and if trend == :rising { a <= b } else { a >= b }
}

test "any column can be moved" (known: List<Value>, to_come: List<Value>, move: Move, seed: Int) {
  expect move.apply(known + to_come, known.size, seed).size == known.size + to_come.size
}
