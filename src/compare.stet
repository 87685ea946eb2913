// Finds where two outputs of a calculation differ.
import ./tables { Table, Value }

part proofs/compare

// A part of the output: the values of one of its columns, or which records or columns it has at
// all.
pub type Output = column(Text) | records | columns

// The earliest place at which a part of two outputs differs.
pub data Difference { output: Output, time: Moment, change: Change }

pub type Change =
  | value(ValueChange)
  // The row is in the first output, and nothing in the second corresponds to it.
  | record_lost(Size)
  // The row is in the second output, and nothing in the first corresponds to it.
  | record_gained(Size)
  // Only the first output has this column. Others may have come or gone too.
  | column_lost(Text)
  // Only the second has it.
  | column_gained(Text)

pub data ValueChange { row_before: Size, row_after: Size, before: Value, after: Value }

Output is Shown {
  fn text(self) -> Text {
    match self {
      :column(name) => "output {name}"
      :records => "the set of output records"
      :columns => "the set of output columns"
    }
  }
}

Difference is Shown {
  fn text(self) -> Text {
    match @change {
      :value(change) => "{@output} at {@time} goes from {change.before} to {change.after}"
      :record_lost(_) => "an output record at {@time} disappears"
      :record_gained(_) => "an output record at {@time} appears"
      :column_lost(name) => "output column {name} at {@time} disappears"
      :column_gained(name) => "output column {name} at {@time} appears"
    }
  }
}

// How outputs are compared. Records correspond if they have the same time and the same values in
// the key columns. If several do, they correspond in the order in which they were returned.
pub data Comparison { keys: List<Text> = [], tolerance: F64 = 0.0 }

// Returns a difference for each part of the outputs that differs by `until`, or at all if it's
// none.
pub fn Comparison.differences(
  self,
  before: Table,
  after: Table,
  until: Moment?,
) -> List<Difference> {
  claim every difference in result {
    @is_real(difference, before, after) and is_by(difference.time, until)
  }

  // No difference is overlooked, and an output never differs from itself.
  claim if result.is_empty() { @are_same(before, after, until) }
  claim if identical(before, after) { result.is_empty() }

  // However many records or columns come or go, each part of the output differs only once.
  claim every at, difference in result {
    every earlier in 0..at { result[earlier].output != difference.output }
  }

  Pairing { pairs, unpaired } = @pair_up(before, after, until)
  var found = List<Difference>()
  if unpaired is some(difference) { found.push(difference) }
  names = column_names(before, after)
  for at, name in names {
    invariant if found.is_empty() {
      unpaired is none and every done in 0..at { @is_unchanged(names[done], before, after, pairs) }
    }

    difference = @first_changed(name, before, after, pairs) else continue
    if not found.any(known => known.output == difference.output) { found.push(difference) }
  }

  prove if found.is_empty() { @are_same(before, after, until) } by {
    nothing_differs(self, before, after, until, pairs, names)
  }

  prove every difference in found { not identical(before, after) } by {
    needs_two(self, difference, before, after)
  }

  found
}

fn column_names(before: Table, after: Table) -> List<Text> {
  claim every name in result {
    before.column(name) is not none or after.column(name) is not none
  }

  claim every column in before.columns { result.has(column.name) }
  claim every column in after.columns { result.has(column.name) }

  added = after.columns.filter(column => before.column(column.name) is none)
  (before.columns + added).map(column => column.name)
}

fn Comparison.first_changed(
  self,
  name: Str,
  before: Table,
  after: Table,
  pairs: [(Size, Size)],
) -> Difference? {
  proved require before.column(name) is not none or after.column(name) is not none
  proved require every pair in pairs { correspond(@keys, before, pair.0, after, pair.1) }
  claim if result is some(found) {
    @is_real(found, before, after) and any pair in pairs { before.times[pair.0] == found.time }
  }

  claim if result is none { @is_unchanged(name, before, after, pairs) }

  column_before = before.column(name)
  column_after = after.column(name)
  for (row_before, row_after) in pairs {
    time = before.times[row_before]
    a = column_before
      else return Difference { output: :columns, time, change: :column_gained(name) }
    b = column_after else return Difference { output: :columns, time, change: :column_lost(name) }
    if @is_same(a.values[row_before], b.values[row_after]) { continue }

    return Difference {
      output: :column(name),
      time,
      change: :value(ValueChange {
        row_before,
        row_after,
        before: a.values[row_before],
        after: b.values[row_after],
      }),
    }
  }

  none
}

pub fn Comparison.is_same(self, a: Value, b: Value) -> Bool {
  claim result == @are_close(a, b)

  // Whatever the tolerance is, a value that's left alone never counts as a change, even a NaN.
  claim if identical(a, b) { result }

  if a is :number(x) and b is :number(y) {
    if not x.is_finite() or not y.is_finite() { return x == y or (x.is_nan() and y.is_nan()) }
    return x == y or (x - y).abs() <= @tolerance * max(1.0, max(x.abs(), y.abs()))
  }

  a == b
}

// The rows that correspond, in order of time, and the earliest row that has no partner.
data Pairing { pairs: List<(Size, Size)>, unpaired: Difference? }

fn Comparison.pair_up(self, before: Table, after: Table, until: Moment?) -> Pairing {
  claim every pair in result.pairs {
    correspond(@keys, before, pair.0, after, pair.1) and is_by(before.times[pair.0], until)
  }

  claim if result.unpaired is some(found) {
    @is_real(found, before, after) and is_by(found.time, until)
  }

  claim if result.unpaired is none { are_all_paired(before, after, until, result.pairs) }

  left = Index(before, @keys)
  right = Index(after, @keys)
  left_rows = left.rows_in_order(until)
  right_rows = right.rows_in_order(until)

  var pairs = List<(Size, Size)>(), unpaired: Difference? = none
  var i = 0, j = 0
  while i < left_rows.size or j < right_rows.size {
    decreases left_rows.size + right_rows.size - i - j

    // No row that's been passed could be the partner of one that's still to come.
    invariant is_behind(@keys, before, left_rows, i, after, right_rows, j)
      and is_behind(@keys, after, right_rows, j, before, left_rows, i)

    invariant every pair in pairs {
      correspond(@keys, before, pair.0, after, pair.1) and is_by(before.times[pair.0], until)
    }

    invariant if unpaired is some(found) {
      @is_real(found, before, after) and is_by(found.time, until)
    }

    invariant if unpaired is none {
      i == pairs.size
        and j == pairs.size
        and every at, pair in pairs { pair.0 == left_rows[at] and pair.1 == right_rows[at] }
    }

    sign = if j == right_rows.size {
      -1
    } else if i == left_rows.size {
      1
    } else {
      left.compare(left_rows[i], right, right_rows[j])
    }

    if sign < 0 {
      proof skip_one(@keys, until, before, left_rows, i, after, right_rows, j)
      row = left_rows[i]
      if unpaired is none {
        unpaired = Difference {
          output: :records,
          time: before.times[row],
          change: :record_lost(row),
        }
      }

      i += 1
    } else if sign > 0 {
      proof skip_one(@keys, until, after, right_rows, j, before, left_rows, i)
      row = right_rows[j]
      if unpaired is none {
        unpaired = Difference {
          output: :records,
          time: after.times[row],
          change: :record_gained(row),
        }
      }

      j += 1
    } else {
      proof take_both(@keys, until, before, left_rows, i, after, right_rows, j)
      pairs.push((left_rows[i], right_rows[j]))
      i += 1
      j += 1
    }
  }

  Pairing { pairs, unpaired }
}

// What identifies each record of an output. A key column that it lacks counts as missing values.
type Index { table: read Table, keys: [Text], columns: List<Frozen<List<Value>>> }
  claim @columns.size == @keys.size and every at, values in @columns {
    values.size == @table.times.size
      and every row, value in values { identical(value, key_value(@table, @keys[at], row)) }
  }

fn Index.new(table: Table, keys: [Text]) -> Index {
  Index {
    table,
    keys,
    columns: keys.map(
      name => table.column(name)?.values else Frozen.of(List.filled(table.size(), Value.missing))
    ),
  }
}

fn Index.rows_in_order(self, until: Moment?) -> List<Size> {
  claim is_listing(@keys, @table, until, result)

  var rows = rows_by(@table, until)
  spec unsorted = rows
  if not @keys.is_empty() or not @table.times.is_sorted() { @sort(edit rows) }
  proof in_strict_order(@keys, @table, until, unsorted, rows)
  rows
}

fn rows_by(table: Table, until: Moment?) -> List<Size> {
  claim has_just(table, until, result) and ascends(result)

  var rows = List<Size>()
  for row, time in table.times[..] {
    if time <= (until else time) { rows.push(row) }
  }

  rows
}

fn Index.sort(self, edit rows: List<Size>) {
  proved require every row in rows { row < @table.times.size }
  claim is_permutation(rows, old rows) and is_sorted_out(@keys, @table, rows)

  proof is_an_order(@keys, @table, rows)

  rows.sort_with((a, b) => @is_before(a, b))
}

// Records that are alike stay in the order in which they were returned. The sort only passes rows
// that exist, but its proof needs an answer for any two.
fn Index.is_before(self, a: Size, b: Size) -> Bool {
  claim never panics
  claim if a < @table.times.size and b < @table.times.size {
    result == sorts_first(@keys, @table, a, b)
  }

  if a >= @table.times.size or b >= @table.times.size { return false }
  sign = @compare(a, self, b)
  sign < 0 or (sign == 0 and a < b)
}

// Orders records by time and then by keys, and returns -1, 0 or 1.
fn Index.compare(self, row: Size, other: Index, other_row: Size) -> Int {
  proved require @keys == other.keys
  proved require row < @table.times.size and other_row < other.table.times.size
  claim never panics
  claim result == order(@keys, @table, row, other.table, other_row)

  (time, other_time) = (@table.times[row], other.table.times[other_row])
  if time != other_time {
    return if time < other_time { -1 } else { 1 }
  }

  for at, values in @columns {
    invariant key_order(@keys, 0, @table, row, other.table, other_row)
      == key_order(@keys, at, @table, row, other.table, other_row)

    if precedes(values[row], other.columns[at][other_row]) { return -1 }
    if precedes(other.columns[at][other_row], values[row]) { return 1 }
  }

  0
}

// A total order for values: missing, then numbers, then NaN, then text.
internal fn precedes(a: Value, b: Value) -> Bool {
  match (a, b) {
    (:number(x), :number(y)) => x < y or (y.is_nan() and not x.is_nan())
    (:text(x), :text(y)) => x < y
    (_, :missing) | (:text(_), :number(_)) => false
    (:missing, _) | (:number(_), :text(_)) => true
  }
}

spec fn is_by(time: Moment, until: Moment?) -> Bool {
  if until is some(cutoff) { time <= cutoff } else { true }
}

// Whether the outputs really differ in the way that a difference says.
pub spec fn Comparison.is_real(self, difference: Difference, before: Table, after: Table) -> Bool {
  match difference.change {
    :record_lost(row) => difference.output == :records
      and has_row(before, row, difference.time)
      and not has_partner(@keys, before, row, after)
    :record_gained(row) => difference.output == :records
      and has_row(after, row, difference.time)
      and not has_partner(@keys, after, row, before)
    :column_lost(name) => difference.output == :columns
      and has_pair_at(@keys, before, after, difference.time)
      and before.column(name) is not none
      and after.column(name) is none
    :column_gained(name) => difference.output == :columns
      and has_pair_at(@keys, before, after, difference.time)
      and before.column(name) is none
      and after.column(name) is not none
    :value(change) => difference.output is :column(name)
      and has_row(before, change.row_before, difference.time)
      and correspond(@keys, before, change.row_before, after, change.row_after)
      and identical(some(change.before), cell(before, name, change.row_before))
      and identical(some(change.after), cell(after, name, change.row_after))
      and not @are_close(change.before, change.after)
  }
}

// Whether each record of either output, up to `until`, has a partner with the same values.
pub spec fn Comparison.are_same(self, before: Table, after: Table, until: Moment?) -> Bool {
  (every row, time in before.times[..] {
    if is_by(time, until) {
      any other in 0..after.times.size { @are_twins(before, row, after, other) }
    }
  })
    and every row, time in after.times[..] {
      if is_by(time, until) {
        any other in 0..before.times.size { @are_twins(before, other, after, row) }
      }
    }
}

spec fn Comparison.are_twins(self, a: Table, i: Int, b: Table, j: Int) -> Bool {
  correspond(@keys, a, i, b, j) and every column in a.columns + b.columns {
    @cells_match(cell(a, column.name, i), cell(b, column.name, j))
  }
}

spec fn has_pair_at(keys: [Text], a: Table, b: Table, time: Moment) -> Bool {
  any row in 0..a.times.size { has_row(a, row, time) and has_partner(keys, a, row, b) }
}

spec fn has_partner(keys: [Text], a: Table, row: Int, b: Table) -> Bool {
  any other in 0..b.times.size { correspond(keys, a, row, b, other) }
}

// Records correspond if they're alike, and each follows as many like it in its own output.
spec fn correspond(keys: [Text], a: Table, i: Int, b: Table, j: Int) -> Bool {
  are_alike(keys, a, i, b, j) and rank(keys, a, i) == rank(keys, b, j)
}

spec fn rank(keys: [Text], table: Table, row: Int) -> Int {
  range_list(0, row).count(earlier => are_alike(keys, table, earlier, table, row))
}

// Whether both records exist, and have the same time and keys.
spec fn are_alike(keys: [Text], a: Table, i: Int, b: Table, j: Int) -> Bool {
  0 <= i < a.times.size
    and has_row(b, j, a.times[i])
    and every key in keys { are_equal(key_value(a, key, i), key_value(b, key, j)) }
}

spec fn key_value(table: Table, key: Str, row: Int) -> Value { cell(table, key, row) else :missing }

spec fn has_row(table: Table, row: Int, time: Moment) -> Bool {
  0 <= row < table.times.size and table.times[row] == time
}

// A record's value in a column, or none if the table doesn't have it.
spec fn cell(table: Table, name: Str, row: Int) -> Value? {
  column = try table.columns.first_where(column => column.name == name)
  column.values.get(row)
}

spec fn Comparison.cells_match(self, a: Value?, b: Value?) -> Bool {
  if a is some(x) and b is some(y) { @are_close(x, y) } else { a is none and b is none }
}

// NaN is the same as NaN, and 0 as -0.
spec fn are_equal(a: Value, b: Value) -> Bool {
  a == b or (a is :number(x) and b is :number(y) and x.is_nan() and y.is_nan())
}

// Whether the values are equal, or are finite numbers within the tolerance.
pub spec fn Comparison.are_close(self, a: Value, b: Value) -> Bool {
  are_equal(a, b)
    or (a is :number(x)
      and b is :number(y)
      and x.is_finite()
      and y.is_finite()
      and (x - y).abs() <= @tolerance * max(1.0, max(x.abs(), y.abs())))
}
