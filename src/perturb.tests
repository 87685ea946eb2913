fn numbers(values: [Value]) -> List<F64> { values.filter_map(value => value.to_number()) }

const counts: List<Value> = [:number(3.0), :number(-40.0), :missing, :number(7.0)]

test "resampling gives each record the value of another" (seed: Int) {
  for row, value in Perturbation.resampled.apply(counts, seed) {
    expect counts.has(value) and value != counts[row]
  }
}

test "columns that are resampled or rescaled with one seed keep their order" (seed: Int) {
  perturbation = each(Perturbation.resampled, :rescaled)
  low = numbers(perturbation.apply([:number(1.5), :number(20.5), :number(300.5)], seed))
  high = numbers(perturbation.apply([:number(1.6), :number(20.6), :number(300.6)], seed))
  for row in 0..3 { expect 0.0 < low[row] < high[row] }
}

test "raised and lowered numbers are far outside the column, and whole if it is" (seed: Int) {
  raised = numbers(Perturbation.raised.apply(counts, seed))
  lowered = numbers(Perturbation.lowered.apply(counts, seed))
  expect raised.size == 4 and raised.all(x => x >= 40_000.0 and x == x.trunc())
  expect lowered.size == 4 and lowered.all(x => x <= -40_000.0 and x == x.trunc())
}

test "records are raised by different amounts, so that their differences change too" {
  raised = Perturbation.raised.apply([:number(0.0), :number(0.0)], 1)
  expect raised[0] != raised[1]
}

test "text stays text" {
  expect Perturbation.raised.apply([:text("a"), :missing], 1) == [:text("~a"), :text("~")]
  expect Perturbation.lowered.apply([:text("a"), :missing], 1) == [:text("!a"), :text("!")]
  expect Perturbation.rescaled.apply([:text("a"), :missing], 1) == [:text("a"), :missing]
}

fn texts(values: [Value]) -> List<Text> {
  values.filter_map(value => if value is :text(text) { some(text) } else { none })
}

test "raised text sorts after the whole column, and lowered text before all but an empty one" (
  cells: List<Text?>,
  seed: Int,
) {
  values = cells.map(cell => if cell is some(text) { Value.text(text) } else { :missing })
  raised = texts(Perturbation.raised.apply(values, seed))
  lowered = texts(Perturbation.lowered.apply(values, seed))
  for real in texts(values) {
    expect raised.size == values.size and raised.all(text => text > real)
    expect lowered.size == values.size and (real.is_empty() or lowered.all(text => text < real))
  }
}

test "any column can be perturbed" (values: List<Value>, perturbation: Perturbation, seed: Int) {
  expect perturbation.apply(values, seed).size == values.size
}
