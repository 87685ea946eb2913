import ./samples { daily, day }

test effect_on {
  :number(1.0), :number(1.0)  => :untouched
  :missing, :missing          => :untouched
  :number(0.0), :number(-0.0) => :equivalent
  :number(1.0), :number(2.0)  => :different
  :number(0.0), :missing      => :different
}

const timing = Timing([("x", 0s)], :included)
const from_day_1 = Future { cutoff: day(0), from: arrival(day(1), 0s) }
const resample = Alteration.perturb(["x"], :resampled)

test "an equivalent value is no change by itself" {
  (real, altered) = (daily("x", [1.0, 0.0]), daily("x", [1.0, -0.0]))
  expect Changes(real, timing, resample, from_day_1, altered) is none
}

test "it doesn't test the start either, but a peek is measured to it" {
  (second, is_start_tested, first_day) = each((0.0, false, 2), (-0.0, false, 1), (5.0, true, 1))
  (real, altered) = (daily("x", [1.0, 0.0, 2.0]), daily("x", [1.0, second, 3.0]))
  changes = Changes(real, timing, resample, from_day_1, altered) else panic("the last differs")
  expect changes.inputs() == [:column("x")] and changes.includes_start() == is_start_tested
  expect changes.first_arrival() == arrival(day(first_day), 0s)
}

test "removing records changes them from the start" {
  (real, altered) = (daily("x", [1.0, 0.0, 2.0]), daily("x", [1.0]))
  changes = Changes(real, timing, :truncate, from_day_1, altered) else panic("two are gone")
  expect changes.inputs() == [:records] and changes.includes_start()
  expect changes.first_arrival() == arrival(day(1), 0s)
}
