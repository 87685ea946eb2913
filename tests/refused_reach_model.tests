// Draws the records at which a calculation won't let an alteration begin, and judges each reach by
// a log of where the accepted ones began.
import lookahead { Cutoffs, Leak, Options, Table, Timing, detect }
import random
import ../src/samples { Refusal }
import ./helpers/calculations { output }
import ./helpers/reports { leaks_of }
import ./helpers/schedules { Spacing, hour, hour_of }

type Rows = Int where 3 <= it <= 12
type Row = Int where 0 <= it <= 11
type Ahead = Int where 1 <= it <= 8
type Delay = Int where 0 <= it <= 2

data Case {
  rows: Rows,
  spacing: Spacing,
  // With these, an alteration may leave its first values as they were, and so begin later.
  has_few_values: Bool,
  delay: Delay,
  // Whether the output counts the next few records, or adds up their values.
  counts_records: Bool,
  ahead: Ahead,
  refused_starts: Set<Row>,
  only_cutoff: Row?,
  seed: Int,
}

fn Case.hours(self) -> List<Int> { @spacing.hours(@rows, @seed) }

fn Case.table(self) -> Table {
  var rng = random.new(@seed)
  Table(@hours().map(hour)).with_numbers("x", List.filled_by(@rows, _ => {
    some(if @has_few_values { F64(1 + rng.below(2)) } else { 1.0 + rng.float() })
  }))
}

fn Case.calculate(self, table: Table) -> Table {
  numbers = table.numbers("x")
  output(table, List.filled_by(table.size(), row => {
    near = numbers[row..].first_items(@ahead + 1)
    some(if @counts_records { F64(near.size) } else { near.sum(cell => cell else 0.0) })
  }))
}

// Whether an alteration removed records, and the first row that it removed or changed.
data Start { removes_records: Bool, row: Int }

fn start_of(table: Table, real: Table) -> Start? {
  if table.size() < real.size() { return Start { removes_records: true, row: table.size() } }
  are_real = List.filled_by(real.size(), row => table.values("x")[row] == real.values("x")[row])
  Start { removes_records: false, row: try are_real.find(false) }
}

fn Case.leaks(self, edit accepted: List<Start>) -> List<Leak> {
  real = @table()
  cutoffs: Cutoffs = if @only_cutoff is some(row) {
    :at([real.times[row % @rows]])
  } else {
    :every_time
  }

  report = detect(
    real,
    Timing { ..Timing([("x", 1h * @delay)], :included), timestamp_delay: 0s },
    table => {
      if start_of(table, real) is some(start) {
        if @refused_starts.has(start.row) { fail Refusal {} }
        accepted.push(start)
      }

      @calculate(table)
    },
    Options { cutoffs, extend: false, seed: @seed },
  )

  leaks_of(report)
}

// The hour of the last record that a leak is shown to peek at.
fn Case.last_shown(self, leak: Leak) -> Int {
  hour_of(leak.witness.difference.time + leak.reach.peek)
    - if leak.input == :records { 0 } else { @delay }
}

test "a peek is bounded only if an alteration that begins just beyond it was accepted" (
  case: Case,
) {
  var accepted = List<Start>()
  hours = case.hours()
  for leak in case.leaks(edit accepted) {
    next = hours.first_where(time => time > case.last_shown(leak)) else continue
    was_accepted = accepted.any(start => {
      start.removes_records == (leak.input == :records) and hours[start.row] == next
    })

    expect leak.reach.extent == if was_accepted { :bounded } else { :refused_beyond }
  }
}

test "a margin of a bounded peek keeps its output from reading any further" (case: Case) {
  var accepted = List<Start>()
  hours = case.hours()
  for leak in case.leaks(edit accepted) {
    if leak.reach.extent != :bounded or (leak.input == :records) != case.counts_records { continue }

    // If records share the next time, the accepted alterations may spare the one that's read.
    next = hours.first_where(time => time > case.last_shown(leak))
    next_rows = List.filled_by(case.rows, row => row).filter(row => hours[row] == next)
    refused = next_rows.count(row => case.refused_starts.has(row))
    if case.has_few_values and 0 < refused < next_rows.size { continue }

    :value(change) = leak.witness.difference.change else panic("no output record comes or goes")
    expect hours[min(change.row_before + case.ahead, case.rows - 1)] == case.last_shown(leak)
  }
}

// A label that reads a value, and further on asks whether there's a record or both columns spike.
data Label { ahead: Ahead, further: Ahead, asks_of_records: Bool, refused_starts: Set<Row> }

const label_rows = 12

fn Label.calculate(self, table: Table, real: Table) -> Table {
  // It takes any alteration of one column alone.
  starts = ["x", "y"].filter_map(name => {
    List
      .filled_by(table.size(), row => table.values(name)[row] == real.values(name)[row])
      .find(false)
  })

  start = if table.size() < label_rows {
    table.size()
  } else if starts is [row, _] {
    row
  } else {
    0
  }

  if start > 1 and @refused_starts.has(start) { fail Refusal {} }

  far = ["x", "y"].map(name => table.numbers(name).get(@further) else none)
  is_marked = if @asks_of_records {
    @further < table.size()
  } else {
    far.all(x => x is some(n) and n > 500.0)
  }

  value = table.numbers("x").get(@ahead) else none
  Table([hour(0)]).with_numbers("out", [(value else 0.0) + F64(Int(is_marked))])
}

test "whatever is refused, a label passes only if all that it reads is within its allowance" (
  label: Label,
  allowance: Ahead,
) {
  numbers = List.filled_by(label_rows, row => some(F64(row) + 0.5))
  real =
    Table(List.filled_by(label_rows, hour)).with_numbers("x", numbers).with_numbers("y", numbers)
  report = detect(
    real,
    Timing([("x", 0s), ("y", 0s)], :included),
    table => label.calculate(table, real),
    Options { allowances: [("out", 1h * allowance)], cutoffs: :at([hour(0)]), extend: false },
  )

  is_within = max(label.ahead, label.further) <= allowance
  expect is_within or report.verdict is :leaks(_)
  expect report.verdict is :no_leak_found or not (is_within and label.refused_starts.is_empty())
}
