// The few distinct values of an input such as a status, a flag or a rating.
//
// A calculation may ask about any one of them, or about how often it occurs. Outliers and random
// draws seldom change the answer, so the future is also filled with each level in turn.
import ./alter { Alteration }
import ./compare { Comparison, precedes }
import ./perturb { Perturbation }
import ./setup { Options }
import ./tables { Table, Value }

// How many values are "a few". That covers the usual rating scales, and each one adds runs to the
// search for a leak's reach.
const most_levels = 20

// A value for each of the input's columns. Several columns take only combinations that they have in
// the data, so that they keep their relations.
type Level = List<Value>

// It has no levels if the input has too many, or if resampling is ruled out.
pub type Levels {
  names: List<Text>,
  // In ascending order of the first column.
  levels: List<Level> = [],
  // The position of each record's level.
  of_row: List<Size> = [],
  // The level whose turn is next.
  turn: Size = 0,
  // Whether the last cutoff's fills left no room for a turn.
  is_turn_owed: Bool = false,
  // Whether some cutoff has had room for only some of the levels.
  pub readonly were_rationed: Bool = false,
}

pub fn Levels.new(table: Table, names: [Text], options: Options) -> Levels {
  if names.is_empty() or not options.perturbations.has(:resampled) { return Levels { names } }
  columns = names.map(name => table.column(name)?.values else panic("an input is in its table"))
  var levels = few_levels(columns, table.size()) else return Levels { names }
  if made_up_rival(levels, options) is some(rival) { levels.push(rival) }
  levels.sort_with((a, b) => precedes(a[0], b[0]))
  of_row = List.filled_by(table.size(), row => {
    find_level(levels, columns, row) else panic("every record has a level")
  })

  Levels { names, levels, of_row }
}

fn few_levels(columns: [Frozen<List<Value>>], rows: Size) -> List<Level>? {
  var levels = List<Level>()
  for row in 0..rows {
    if find_level(levels, columns, row) is not none { continue }
    if levels.size == most_levels { return none }
    levels.push(columns.map(values => values[row]))
  }

  // Fractions in records that never repeat are measurements, however short the table is.
  has_fraction = levels.any(level => level.any(value => value is :number(x) and x != x.trunc()))
  if has_fraction and levels.size == rows { none } else { levels }
}

fn find_level(levels: [Level], columns: [Frozen<List<Value>>], row: Size) -> Size? {
  exact = Comparison {}
  levels.find_where(level => {
    for at, values in columns {
      if not exact.is_same(level[at], values[row]) { return false }
    }

    true
  })
}

// If an input never varies, only a value that it doesn't have can become the most common.
fn made_up_rival(levels: [Level], options: Options) -> Level? {
  [only] = levels.filter(level => not is_missing(level)) else return none
  outlier = try [Perturbation.lowered, :raised].first_where(way => options.perturbations.has(way))
  only.map(value => outlier.apply([value], options.seed)[0])
}

fn is_missing(level: Level) -> Bool { level.all(value => value is :missing) }

pub fn Levels.size(self) -> Size { @levels.size }

// An alteration for each level, which fills the future with it.
pub fn Levels.fills(self) -> List<Alteration> { List.filled_by(@size(), level => @fill(level)) }

pub fn Levels.fill(self, level: Size) -> Alteration { :fill(@names, @levels[level]) }

// Returns the table with another level in place of one, in every record that has it. The table is
// the one that the levels came from, or several copies of it.
pub fn Levels.swapped(self, take table: Table, level: Size, other: Size) -> Table {
  for position, name in @names {
    at = table.columns.find_where(column => column.name == name)
      else panic("an input is in its table")
    values = List.filled_by(table.size(), row => {
      held = @of_row[row % @of_row.size]
      @levels[if held == level { other } else { held }][position]
    })

    table.set_values(at, values)
  }

  table
}

// Returns at most `count` fills, for a cutoff at which `is_known` picks the available rows.
// The level that's best placed to become the most common comes first, and the others take turns.
// If there's room for just one, it's those two ways alternately.
pub fn Levels.next_fills(edit self, count: Int, is_known: fn(Size) -> Bool) -> List<Alteration> {
  claim result.size <= max(count, 0)

  if count >= @size() { return @fills() }

  @were_rationed = true
  var chosen = List<Size>()
  leader = @most_common(_ => true, none)
  room = if @is_turn_owed { count - 1 } else { count }
  if room > 0 and @most_common(is_known, leader) is some(rival) { chosen.push(rival) }
  @is_turn_owed = chosen.size == count
  while chosen.size < count {
    chosen.push_unique(@turn)
    @turn = (@turn + 1) % @size()
  }

  chosen.map(level => @fill(level))
}

// A tie goes to the smallest, and a missing value doesn't compete.
fn Levels.most_common(self, is_counted: fn(Size) -> Bool, except: Size?) -> Size? {
  var counts = List.filled(@size(), 0)
  for row, level in @of_row {
    if is_counted(row) { counts[level] += 1 }
  }

  List
    .filled_by(@size(), level => level)
    .filter(level => level != except and not is_missing(@levels[level]))
    .min_by(level => (-counts[level], level))
}
