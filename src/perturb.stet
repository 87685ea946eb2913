// Makes up other values that a column could have had.
import random
import ./categories { CategoryRows }
import ./tables { Value }

// No single perturbation shows every leak. A maximum ignores lower values, a threshold ignores
// small changes, and a calculation may refuse values that are unlike the real ones.
pub type Perturbation =
  // Takes the value of another record, so it's as valid as the data is.
  | resampled
  // Multiplies a number by between 1/2 and 2, so it keeps its sign.
  | rescaled
  // Moves a number far above the whole column, or makes up text that sorts after it.
  | raised
  // Moves a number far below the whole column, or makes up text that sorts before it.
  | lowered
  // Withholds the value.
  | blanked

// How many times the column's largest magnitude "far" is. One such value has to move the mean of a
// long column by more than a tolerance.
const far = 1000.0

// Returns a replacement for each value. The random draws depend only on the seed and the row, so
// columns that are resampled or rescaled together keep their relations, such as low <= high.
internal fn Perturbation.apply(
  self,
  values: [Value],
  seed: Int,
  categories: CategoryRows = :no_rows,
) -> List<Value> {
  claim result.size == values.size

  // This needs no profile and no draws, which are most of the work.
  if self == :blanked { return List.filled(values.size, Value.missing) }

  profile = Profile(values)
  var rng = random.new(seed), replacements = List<Value>()
  replacements.reserve(values.size)
  for row, value in values {
    rows_on = 1 + rng.below(max(1, values.size - 1))
    draw = rng.float()
    replacements.push(match self {
      :resampled => values[(row + rows_on) % values.size]
      :rescaled if categories.has(row) => profile.halved_or_doubled(value, 0.5 + 1.5 * draw)
      :rescaled => profile.rescaled(value, 0.5 + 1.5 * draw)
      :raised if categories.has(row) => profile.raised(value, 1.5 + profile.offset(value))
      :raised => profile.raised(value, 1.0 + draw)
      :lowered if categories.has(row) => profile.lowered(value, -1.5 + profile.offset(value))
      :lowered => profile.lowered(value, -1.0 - draw)
      :blanked => :missing
    })
  }

  replacements
}

// What a column's values are like. Replacements keep to its kind, so that a count stays whole and a
// column of text gets no numbers.
type Profile {
  magnitude: F64,
  is_whole: Bool,
  // The text that sorts last, if there's any.
  last_text: Text?,
  // Whether a "!" in front wouldn't be enough to sort before every text that isn't empty.
  has_early_text: Bool,
}

fn Profile.new(values: [Value]) -> Profile {
  var magnitude = 1.0, is_whole = true, last_text: Str? = none, has_early_text = false
  for value in values {
    match value {
      :number(number) if number.is_finite() => {
        magnitude = max(magnitude, number.abs())
        if number != number.trunc() { is_whole = false }
      }
      :text(text) => {
        if last_text is not some(last) or text > last { last_text = text }
        if text.get(0) is some(first) and first <= '!' { has_early_text = true }
      }
      :number(_) | :missing => {}
    }
  }

  Profile { magnitude, is_whole, last_text, has_early_text }
}

fn Profile.rescaled(self, value: Value, factor: F64) -> Value {
  if value is :number(number) { @number(number * factor) } else { value }
}

// A category stays as it is if the factor would round back to it, so that this changes no more
// tables than it would otherwise, and a clean calculation gets no more runs.
fn Profile.halved_or_doubled(self, value: Value, factor: F64) -> Value {
  drawn = @rescaled(value, factor)
  if drawn == value {
    drawn
  } else {
    @rescaled(value, if factor < 1.0 { 0.5 } else { 2.0 })
  }
}

// From -1/2 to 1/2, in the order of the column's numbers. It takes the place of a category's draw,
// so that equal ones get the same outlier.
fn Profile.offset(self, value: Value) -> F64 {
  if value is :number(number) and number.is_finite() { number / @magnitude / 2.0 } else { 0.0 }
}

fn Profile.raised(self, value: Value, distance: F64) -> Value {
  @outlier(value, distance, text => @late(text))
}

fn Profile.lowered(self, value: Value, distance: F64) -> Value {
  @outlier(value, distance, text => @early(text))
}

// This fills in a missing value too, since a calculation may peek at whether there will be one.
fn Profile.outlier(self, value: Value, distance: F64, moved: fn(Str) -> Text) -> Value {
  match value {
    :text(text) => :text(moved(text))
    :missing if @last_text is not none => :text(moved(""))
    :missing | :number(_) => @number(@magnitude * far * distance)
  }
}

// A "~" sorts after the letters of ASCII, but before those of every other alphabet.
fn Profile.late(self, text: Str) -> Text {
  if @last_text is some(last) and last >= "~" { "{last}~{text}" } else { "~{text}" }
}

fn Profile.early(self, text: Str) -> Text {
  if @has_early_text { "" } else { "!{text}" }
}

fn Profile.number(self, number: F64) -> Value {
  :number(if @is_whole { number.round() } else { number })
}
