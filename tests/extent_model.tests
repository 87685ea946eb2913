// Steps and extents, for measurements and for a few values, with delays, shared times, uneven gaps
// and either inclusion rule.
import lookahead { Extent, Inclusion, Leak, Options, Report, Table, Timing, Value, detect }
import random
import ../src/samples { Refusal, daily }
import ./helpers/calculations {
  endless, fill_gaps, mean, most_common, occurs, output, prompt_column,
}
import ./helpers/reports { only_leak }
import ./helpers/schedules { Distance, Spacing, has_arrived, hour, known_values }

type Rows = Int where 2 <= it <= 16
type Kinds = Int where 2 <= it <= 6
type Percent = Int where 0 <= it <= 100
type Ahead = Int where 0 <= it <= 5
type Delay = Int where -4 <= it <= 4

data Case {
  rows: Rows,
  spacing: Spacing,
  delay: Delay,
  // Whether the delay is ten times that, which is longer than most of these tables.
  is_delay_long: Bool,
  rule: Inclusion,
  knows_calendar: Bool,
  seed: Int,
}

fn Case.hours(self) -> List<Int> { @spacing.hours(@rows, @seed) }

fn Case.lag(self) -> Int {
  if @is_delay_long { 10 * @delay } else { @delay }
}

fn Case.dues(self) -> List<Int> { @hours().map(time => time + @lag()) }

fn Case.is_early(self, row: Int, read_row: Int) -> Bool {
  not has_arrived(@dues()[read_row], @hours()[row], @rule)
}

fn Case.distance(self, row: Int, read_row: Int) -> Distance {
  Distance.between(@hours()[row], @dues()[read_row], @dues(), @rule)
}

fn Case.report<E>(self, values: [Value], calculate: fn(Table) -> Table fails E) -> Report {
  table = Table(@hours().map(hour)).with_values("x", copy values)
  timing = Timing {
    ..Timing([("x", 1h * @lag())], @rule),
    timestamp_delay: if @knows_calendar { some(-10_000h) } else { none },
  }

  detect(table, timing, calculate, Options { seed: @seed })
}

// The leak from the column, if there is one. Without a calendar, having an output for each record
// may be a leak too, but the records are never blamed for the output's values.
fn Case.leak(self, report: Report) -> Leak? {
  expect report.verdict is not :unstable(_) and report.gaps is [] | [:nothing_to_watch]
  :leaks(leaks) = report.verdict else return none
  for leak in leaks {
    expect (leak.input, leak.output) == (:column("x"), :column("out"))
      or (not @knows_calendar and (leak.input, leak.output) == (:records, :records))
  }

  leaks.first_where(leak => leak.input == :column("x"))
}

// Measurements, some of which are missing.
fn Case.measurements(self) -> List<Value> {
  var rng = random.new(@seed +% 1)
  List.filled_by(@rows, _ => if rng.below(8) == 0 {
    Value.missing
  } else {
    :number(20.0 + rng.normal())
  })
}

type Summary = total | mean

// Gives each record a summary of the records that `is_read` picks for it.
fn Summary.of(self, table: Table, is_read: fn(Int, Int) -> Bool) -> Table {
  numbers = table.numbers("x")
  rows = List.filled_by(table.size(), row => row)
  output(table, rows.map(row => {
    picked = rows.filter(other => is_read(row, other)).map(other => numbers[other])
    match self {
      :total => some(picked.sum(number => number else 0.0))
      :mean => mean(picked)
    }
  }))
}

test "a total or a mean of all the records, or of all later ones, depends on the whole dataset" (
  case: Case,
  summary: Summary,
  is_only_later: Bool,
) {
  leak = case.leak(case.report(case.measurements(), table => {
    summary.of(table, (row, other) => not is_only_later or other > row)
  }))

  last = case.rows - 1
  expect (leak is not none) == case.is_early(0, last)
  if leak is some(found) {
    expect Distance.of(found.reach) == case.distance(0, last)
      and found.reach.extent == :whole_dataset
  }
}

test "one of the next few records or hours is a short peek, of just that length" (
  case: Case,
  summary: Summary,
  ahead: Ahead,
  is_in_hours: Bool,
) {
  leak = case.leak(case.report(case.measurements(), table => summary.of(table, (row, other) => {
    other >= row - 2
      and if is_in_hours {
        table.times[other] <= table.times[row] + 1h * ahead
      } else {
        other <= row + ahead
      }
  })))

  hours = case.hours()
  last = case.rows - 1
  early_reads = List
    .filled_by(case.rows, row => {
      (
        row,
        if is_in_hours {
          hours.count(time => time <= hours[row] + ahead) - 1
        } else {
          min(row + ahead, last)
        },
      )
    })
    .filter(((row, farthest)) => case.is_early(row, farthest))

  longest = early_reads.map(((row, farthest)) => case.distance(row, farthest)).max()
  expect leak.map(found => Distance.of(found.reach)) == longest
  reach = (leak else return).reach

  // The peeks that are seen to stop, since another arrival follows them.
  stopping = early_reads
    .filter(((_, farthest)) => hours[farthest] < hours[last])
    .map(((row, farthest)) => case.distance(row, farthest))
  if reach.extent == :bounded {
    expect stopping.any(distance => distance.steps >= reach.steps)
  }

  if ahead <= if is_in_hours { hours[last] - hours[0] } else { last } {
    expect reach.extent == :bounded
      or (reach.extent == :to_end_of_data and not stopping.has(Distance.of(reach)))
  }
}

// When a record's output is stamped. The last is further back than any of these tables is long.
type Stamp = on_time | on_arrival | early | long_before

fn Case.shift(self, stamp: Stamp) -> Int {
  match stamp {
    :on_time => 0
    :on_arrival => @lag()
    :early => -3
    :long_before => -200
  }
}

test "a peek is bounded only if no record's total is of the whole table, however it's stamped" (
  case: Case,
  stamp: Stamp,
  ahead: Ahead,
  asker_at: Percent?,
) {
  shift = case.shift(stamp)
  asker = asker_at.map(percent => (case.rows - 1) * percent / 100)
  report = case.report(case.measurements(), table => {
    totals = Summary.total.of(table, (row, other) => asker == row or row <= other <= row + ahead)
    Table(table.times.map(time => time + 1h * shift)).with_values("out", totals.values("out"))
  })

  :leaks(leaks) = report.verdict else return
  leak = leaks.first_where(leak => leak.input == :column("x")) else return
  if asker is some(row) {
    is_early = not has_arrived(case.dues()[case.rows - 1], case.hours()[row] + shift, case.rule)

    // An output that's stamped after all of the records may have none that's far from it.
    is_late = leak.witness.difference.time > hour(case.hours()[case.rows - 1])
    if is_early {
      expect leak.reach.extent != :bounded or (is_late and report.gaps == [:whole_dataset])
    }
  } else if ahead < case.rows {
    expect leak.reach.extent != :whole_dataset
  }
}

// What a calculation makes of a value that the real column doesn't have.
type Stranger = ignored | counted | refused

test "whether a measurement of any kind ever occurs depends on the whole dataset" (
  case: Case,
  wanted_share: Percent,
  stranger: Stranger,
  is_only_later: Bool,
) {
  values = case.measurements()
  var rng = random.new(case.seed +% 2)

  // If only missing values left the question open, it would be a backward fill (see README.md).
  wanted = values.filter(value => {
    rng.below(100) < wanted_share or (value is :missing and stranger != :ignored)
  })

  report = case.report(values, table => {
    given = table.values("x")
    if stranger == :refused and not given.all(value => values.has(value)) { fail Refusal {} }
    strangers = given.filter(value => stranger == :counted and not values.has(value))
    occurs(table, "x", wanted + strangers, if is_only_later { 1 } else { -endless }, endless)
  })

  // The records may be blamed too, if every value that's tried and accepted is a wanted one.
  :leaks(leaks) = report.verdict else return
  expect leaks.all(leak => leak.input != :column("x") or leak.reach.extent == :whole_dataset)
  expect report.gaps.is_empty()
    or (report.gaps is [:refused_column("x", _)] and stranger == :refused)
}

// Where a measurement is: below one limit, between the two, or above the other.
type Side = Int where -1 <= it <= 1
type Sides = List<Side> where 3 <= it.size <= 12

test "so does which limit is reached first, whatever the answer is if neither is" (
  sides: Sides,
  default: Side,
  seed: Int,
) {
  table =
    daily("x", List.filled_by(sides.size, row => some(20.0 * F64(sides[row]) + 0.01 * F64(row))))
  report = detect(
    table,
    prompt_column("x"),
    records => {
      numbers = records.numbers("x")
      output(records, List.filled_by(numbers.size, row => {
        first = numbers[row + 1..].filter_map(x => x).first_where(x => x.abs() > 10.0)
        some(if first is some(x) { x / x.abs() } else { F64(default) })
      }))
    },
    Options { seed },
  )

  // It takes a later measurement between the limits to show that the question can stay open.
  if sides[1..].has(0) { expect only_leak(report).reach.extent == :whole_dataset }
}

// A column in which one value is the usual one, and each record may have another of its kinds.
data Statuses { kinds: Kinds, usual_share: Percent, is_text: Bool }

fn Case.values(self, statuses: Statuses) -> List<Value> {
  var rng = random.new(@seed +% 1)
  List.filled_by(@rows, _ => {
    kind = if rng.below(100) < statuses.usual_share { 1 } else { rng.below(statuses.kinds) }
    if statuses.is_text { Value.text("status {kind}") } else { :number(F64(kind)) }
  })
}

// How many values have arrived by a record's time.
fn Case.known_at(self, row: Int) -> Size {
  @dues().count(due => has_arrived(due, @hours()[row], @rule))
}

test "the most common value depends on the whole dataset, whenever the values arrive" (
  case: Case,
  statuses: Statuses,
  gap_at: Percent,
) {
  var values = case.values(statuses)
  gap = (case.rows - 1) * gap_at / 100
  values[gap] = :missing
  known = case.known_at(gap)
  could_change = values.any(value => {
    altered = values[..known] + List.filled(case.rows - known, value)
    value is not :missing and most_common(altered) != most_common(values)
  })

  leak = case.leak(case.report(values, table => fill_gaps(table, "x", none)))
  if could_change or leak is not none { expect leak?.reach.extent == some(Extent.whole_dataset) }
}

// Checks whether there's a leak, if each record asks whether the wanted value is among those from
// `first` to `last` records after it.
fn Case.check_found(self, leak: Leak?, values: [Value], wanted: Value, first: Int, last: Int) {
  // The hours at which an answer turns on what's still to come.
  var open = Set<Int>(), is_ever_yes = false
  for row, now in @hours() {
    (start, end) = (max(0, row + first), min(@rows, row + last + 1))
    known = max(start, @known_at(row))
    if known >= end or values[start..known].has(wanted) { continue }
    open.add(now)
    if values[known..end].has(wanted) { is_ever_yes = true }
  }

  // Only the wanted value can change a no, so its turn has to come, as README.md says. Each cutoff
  // here has at least three fills, of which two take turns.
  in_a_row = Set.of(@hours()).keys().split_where(now => not open.has(now)).map(run => run.size)
  turns = max(3, 2 * (in_a_row.max() else 0))
  if open.is_empty() {
    expect leak is none
  } else if is_ever_yes or Set.of(values.map(value => "{value}")).size <= turns {
    expect leak is not none
  }
}

test "so does whether a value ever occurs" (
  case: Case,
  statuses: Statuses,
  pick: Percent,
  is_only_later: Bool,
) {
  values = case.values(statuses)
  wanted = values[(case.rows - 1) * pick / 100]
  leak = case.leak(case.report(values, table => {
    occurs(table, "x", [wanted], if is_only_later { 1 } else { -endless }, endless)
  }))

  case.check_found(leak, values, wanted, if is_only_later { 1 } else { -endless }, endless)
  if leak is some(found) { expect found.reach.extent == :whole_dataset }
}

test "whether one occurs in the next few records is a short peek, of just that length" (
  case: Case,
  statuses: Statuses,
  pick: Percent,
  ahead: Ahead,
) {
  values = case.values(statuses)
  wanted = values[(case.rows - 1) * pick / 100]
  leak = case.leak(case.report(values, table => occurs(table, "x", [wanted], 0, ahead)))

  case.check_found(leak, values, wanted, 0, ahead)
  reach = (leak else return).reach

  // A value matters only if none that's in the window and arrives sooner has settled the answer.
  hours = case.hours()
  var decisive = List<Distance>()
  for row in 0..case.rows {
    for other in row..min(row + ahead + 1, case.rows) {
      sooner = max(row, hours.count(time => time < hours[other]))
      if case.is_early(row, other) and not values[row..sooner].has(wanted) {
        decisive.push(case.distance(row, other))
      }
    }
  }

  expect Distance.of(reach) == decisive.max()
  expect reach.extent != :whole_dataset or ahead > case.rows
}

test "the same questions about what has arrived are never accused" (
  case: Case,
  statuses: Statuses,
  pick: Percent,
) {
  values = case.values(statuses)
  wanted = values[(case.rows - 1) * pick / 100]
  report = case.report(values, table => {
    known = case.hours().map(now => known_values(table, "x", case.lag(), now, case.rule))
    Table(case.hours().map(hour))
      .with_values("usual", known.map(so_far => most_common(so_far)))
      .with_values("has_occurred", known.map(so_far => Value.text("{so_far.has(wanted)}")))
  })

  if case.is_early(0, case.rows - 1) {
    expect report.verdict is :no_leak_found
  } else {
    expect report.verdict is :inconclusive and report.gaps == [:nothing_to_watch]
  }
}
