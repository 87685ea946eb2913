// What the analyst can choose, and the checks on all that they supply.
import ./availability { Timing }
import ./cutoffs { Count, Cutoffs }
import ./delays { DelayColumn, stated_delay }
import ./perturb { Perturbation }
import ./tables { Table }

pub data Options {
  cutoffs: Cutoffs = :spread(64),
  // Leave one out if the calculation can't survive it. Without :resampled, a column of a few values
  // isn't filled with each of them either.
  perturbations: List<Perturbation> = [:resampled, :rescaled, :raised, :lowered, :blanked],
  // Whether to try the calculation with later records removed.
  truncate: Bool = true,
  // Whether to try a leaking calculation on a longer table. Without that, no leak's extent is
  // :whole_dataset.
  extend: Bool = true,
  // The output columns that tell apart records with the same time, such as a shop or a ticker.
  output_keys: List<Text> = [],
  // Two numbers are the same if they differ by at most this much of the larger, or of 1 if that's
  // more.
  tolerance: F64 = 0.0,
  // How many times a run is repeated to see whether it varies.
  repeats: Count = 2,
  seed: Int = 0,
  // The output columns that are meant to look ahead, such as labels, and how far each may peek.
  allowances: List<(Text, Duration)> = [],
}

// How far an output column may peek. If it's given two allowances, the last one counts.
internal fn Options.allowance_of(self, column: Str) -> Duration? {
  (_, allowance) = try @allowances.last_where(((name, _)) => name == column)
  allowance
}

pub type SetupError =
  | out_of_order(Size)
  | no_delay(Text)
  | unknown_input(Text)
  | unknown_output_key(Text)
  | bad_tolerance
  // These two name the output column that's given an allowance.
  | bad_allowance(Text)
  | unknown_allowed_output(Text)
  // The rest name a delay column.
  | unknown_delay_column(Text)
  | delayed_delay_column(Text)
  | bad_unit(Text)
  | two_units(Text)
  // With the first record whose delay is missing, text, not finite or too large for a Duration.
  | bad_delay(Text, Size)

SetupError is Shown {
  fn text(self) -> Text {
    match self {
      :out_of_order(row) => "record {row} is earlier than the one before it, so sort the table"
      :no_delay(name) => "no delay is declared for column {name}"
      :unknown_input(name) => "a delay is declared for {name}, which isn't a column"
      :unknown_output_key(name) => "the key {name} isn't a column of the output"
      :bad_tolerance => "the tolerance has to be at least 0 and less than 1"
      :bad_allowance(name) => "the allowance for {name} has to be positive"
      :unknown_allowed_output(name) =>
        "an allowance is given for {name}, which isn't a column of the output"
      :unknown_delay_column(name) => "the delay column {name} isn't in the table"
      :delayed_delay_column(name) => "the delay column {name} can't have a delay column itself"
      :bad_unit(name) => "the unit of the delay column {name} has to be positive"
      :two_units(name) => "the delay column {name} is given two different units"
      :bad_delay(name, row) =>
        "the delay in column {name} of record {row} has to be a number that fits in a duration"
    }
  }
}

// A delay that was left out or misspelled is refused, since assuming 0 would hide its leaks.
pub fn check_setup(table: Table, timing: Timing, options: Options) fails SetupError {
  for row in 1..table.size() {
    if table.times[row] < table.times[row - 1] { fail :out_of_order(row) }
  }

  for name, _ in timing.delays {
    if table.column(name) is none { fail :unknown_input(name) }
  }

  for name, by in timing.delay_columns {
    if table.column(name) is none { fail :unknown_input(name) }
    check_delay_column(table, timing, by)
  }

  for column in table.columns {
    name = column.name
    if not (timing.delays.has(name)
        or timing.delay_columns.has(name)
        or timing.is_delay_column(name)) {
      fail :no_delay(name)
    }
  }

  // From 1 up, any two numbers of one sign would be the same.
  if not (0.0 <= options.tolerance < 1.0) { fail :bad_tolerance }

  for (name, allowance) in options.allowances {
    if allowance <= 0s { fail :bad_allowance(name) }
  }
}

fn check_delay_column(table: Table, timing: Timing, by: DelayColumn) fails SetupError {
  DelayColumn { name, unit } = by
  column = table.column(name) else fail :unknown_delay_column(name)
  if timing.delay_columns.has(name) { fail :delayed_delay_column(name) }
  if unit <= 0s { fail :bad_unit(name) }
  if timing.unit_of(name) != unit { fail :two_units(name) }
  if column.values.find_where(value => stated_delay(value, unit) is none) is some(row) {
    fail :bad_delay(name, row)
  }
}

pub fn check_output_keys(output: Table, options: Options) fails SetupError {
  if options.output_keys.first_where(key => output.column(key) is none) is some(key) {
    fail :unknown_output_key(key)
  }
}

pub fn check_allowed_outputs(output: Table, options: Options) fails SetupError {
  for (name, _) in options.allowances {
    if output.column(name) is none { fail :unknown_allowed_output(name) }
  }
}
