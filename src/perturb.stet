// Makes up other values that a column could have had.
import random
import ./availability { Timing }
import ./tables { Table, Value }

// No single perturbation shows every leak. A maximum ignores lower values, a threshold ignores
// small changes, and a calculation may refuse values that are unlike the real ones.
pub type Perturbation =
  // Takes the value of another record, so it's as valid as the data is.
  | resampled
  // Multiplies a number by between 1/2 and 2, so it keeps its sign.
  | rescaled
  // Moves a number far above the whole column, or makes up text that sorts after it.
  | raised
  // Moves a number far below the whole column, or makes up text that sorts before it.
  | lowered
  // Withholds the value.
  | blanked

// How many times the column's largest magnitude "far" is. One such value has to move the mean of a
// long column by more than a tolerance.
const far = 1000.0

// The columns whose numbers repeat so often that they may be categories, such as stores. A
// calculation may make a column for each, so a new number in every record would take the square of
// the table's size.
pub fn numbered_categories(table: Table, timing: Timing) -> Set<Text> {
  repeating = table.columns.filter(column => {
    if timing.is_delay_column(column.name) { return false }
    distinct = Set.of(column.values.filter_map(value => (try value.to_number()).bits()))
    0 < 2 * distinct.size <= table.size()
  })

  Set.of(repeating.map(column => column.name))
}

// Returns a replacement for each value. The random draws depend only on the seed and the row, so
// columns that are resampled or rescaled together keep their relations, such as low <= high.
//
// From the row `alike_from` on, numbers are treated as categories. Equal ones get the same outlier,
// as text does, and are only halved or doubled.
internal fn Perturbation.apply(
  self,
  values: [Value],
  seed: Int,
  alike_from: Int = Int.max_value(),
) -> List<Value> {
  claim result.size == values.size

  // This needs no profile and no draws, which are most of the work.
  if self == :blanked { return List.filled(values.size, Value.missing) }

  profile = Profile(values)
  var rng = random.new(seed), replacements = List<Value>()
  replacements.reserve(values.size)
  for row, value in values {
    other_row = (row + 1 + rng.below(max(1, values.size - 1))) % values.size
    draw = rng.float()
    is_alike = row >= alike_from
    replacements.push(match self {
      :resampled => values[other_row]
      :rescaled => profile.rescaled(value, 0.5 + 1.5 * draw, is_alike)
      :raised => {
        distance = if is_alike { 1.5 + profile.offset(value) } else { 1.0 + draw }
        profile.outlier(value, distance, text => profile.late(text))
      }
      :lowered => {
        distance = if is_alike { -1.5 + profile.offset(value) } else { -1.0 - draw }
        profile.outlier(value, distance, text => profile.early(text))
      }
      :blanked => :missing
    })
  }

  replacements
}

// What a column's values are like. Replacements keep to its kind, so that a count stays whole and a
// column of text gets no numbers.
type Profile {
  magnitude: F64,
  is_whole: Bool,
  // The text that sorts last, if there's any.
  last_text: Text?,
  // Whether a "!" in front wouldn't be enough to sort before every text that isn't empty.
  has_early_text: Bool,
}

fn Profile.new(values: [Value]) -> Profile {
  var magnitude = 1.0, is_whole = true, last_text: Str? = none, has_early_text = false
  for value in values {
    match value {
      :number(number) if number.is_finite() => {
        magnitude = max(magnitude, number.abs())
        if number != number.trunc() { is_whole = false }
      }
      :text(text) => {
        if last_text is not some(last) or text > last { last_text = text }
        if text.get(0) is some(first) and first <= '!' { has_early_text = true }
      }
      :number(_) | :missing => {}
    }
  }

  Profile { magnitude, is_whole, last_text, has_early_text }
}

// A category stays as it is if the factor would round back to it, so that this changes no more
// tables than it would otherwise, and a clean calculation gets no more runs.
fn Profile.rescaled(self, value: Value, factor: F64, is_category: Bool) -> Value {
  :number(number) = value else return value
  drawn = @number(number * factor)
  if not is_category or drawn == value { return drawn }
  @number(number * if factor < 1.0 { 0.5 } else { 2.0 })
}

// From -1/2 to 1/2, in the order of the column's numbers.
fn Profile.offset(self, value: Value) -> F64 {
  if value is :number(number) and number.is_finite() { number / @magnitude / 2.0 } else { 0.0 }
}

// This fills in a missing value too, since a calculation may peek at whether there will be one.
fn Profile.outlier(self, value: Value, distance: F64, moved: fn(Str) -> Text) -> Value {
  match value {
    :text(text) => :text(moved(text))
    :missing if @last_text is not none => :text(moved(""))
    :missing | :number(_) => @number(@magnitude * far * distance)
  }
}

// A "~" sorts after the letters of ASCII, but before those of every other alphabet.
fn Profile.late(self, text: Str) -> Text {
  if @last_text is some(last) and last >= "~" { "{last}~{text}" } else { "~{text}" }
}

fn Profile.early(self, text: Str) -> Text {
  if @has_early_text { "" } else { "!{text}" }
}

fn Profile.number(self, number: F64) -> Value {
  :number(if @is_whole { number.round() } else { number })
}
