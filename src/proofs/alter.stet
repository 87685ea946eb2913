// Why an altered table agrees with the real one, though it has delays of its own.
//
// A delay is available no later than the values that it times. So if it's altered, those weren't
// available either, and since it only gets longer, they still aren't.
part of alter

// Whether a value may take the place of the one at a position in a row.
spec fn is_allowed(
  timing: Timing,
  table: Table,
  position: Int,
  row: Int,
  value: Value,
  cutoff: Moment,
) -> Bool {
  column = table.columns.get(position) else return false
  real = column.values.get(row) else return false
  identical(value, real)
    or (not timing.knows_value(table, column.name, row, cutoff)
      and if timing.unit_of(column.name) is some(unit) { is_no_sooner(value, real, unit) })
}

spec fn is_altered_record(
  timing: Timing,
  real: Table,
  row: Int,
  altered: Table,
  at: Int,
  cutoff: Moment,
) -> Bool {
  0 <= row < real.times.size
    and 0 <= at < altered.times.size
    and have_same_columns(real, altered)
    and real.times[row] == altered.times[at]
    and every position in 0..real.columns.size {
      is_allowed(timing, real, position, row, altered.columns[position].values[at], cutoff)
    }
}

proof fn record_alike(
  timing: Timing,
  real: Table,
  row: Int,
  altered: Table,
  at: Int,
  cutoff: Moment,
) {
  require is_altered_record(timing, real, row, altered, at, cutoff)
  claim timing.stands_for(real, row, altered, at, cutoff)

  prove every column in real.columns {
    timing.arrives_alike(real, row, altered, at, column.name, cutoff)
  }
}

proof fn agrees(timing: Timing, real: Table, altered: Table, rows: List<Int>, cutoff: Moment) {
  require have_same_columns(real, altered) and rows.size == altered.times.size
  require every at in 1..rows.size { rows[at - 1] < rows[at] }
  require every row in 0..real.times.size {
    if timing.knows_record(real, row, cutoff) { rows.has(row) }
  }

  require every at, row in rows { is_altered_record(timing, real, row, altered, at, cutoff) }
  claim timing.agree(real, altered, cutoff)

  prove every at, row in rows { timing.stands_for(real, row, altered, at, cutoff) } by {
    record_alike(timing, real, row, altered, at, cutoff)
  }
}
