// When each input becomes available, and what it means for two tables to agree at a cutoff.
import ./delays { DelayColumn, Delays, stated_delay }
import ./tables { Table }

// Whether something that arrives exactly at a cutoff is available there.
pub type Inclusion = included | excluded

pub data Timing {
  // How long after a record's time each column's value arrives. It's negative if that's earlier.
  delays: Map<Text, Duration>,
  at_cutoff: Inclusion,
  // How long after a record's time it's known to exist, if that can be before any of its values
  // arrive. For a calendar that's fixed a week ahead, it's -168h.
  timestamp_delay: Duration? = none,
  // For each column whose delay varies, the column that says what it is. That takes the place of a
  // fixed delay.
  delay_columns: Map<Text, DelayColumn> = Map(),
}

pub fn Timing.new(delays: [(Text, Duration)], at_cutoff: Inclusion) -> Timing {
  Timing { delays: Map.of_pairs(delays), at_cutoff }
}

// Returns the timing with each of a column's values arriving as many units after its record's time
// as the delay column says.
pub fn Timing.with_delay_column(
  take self,
  column: Str,
  delay_column: Str,
  unit: Duration,
) -> Timing {
  @delay_columns[column] = DelayColumn { name: delay_column, unit }
  self
}

// The unit of a delay column, or none for any other column.
internal fn Timing.unit_of(self, column: Str) -> Duration? {
  for _, by in @delay_columns {
    if by.name == column { return by.unit }
  }

  none
}

internal fn Timing.is_delay_column(self, column: Str) -> Bool { @unit_of(column) is not none }

// Whether something that's stamped `time`, and arrives `delay` later, may be used at the cutoff.
pub fn Timing.is_available(self, time: Moment, delay: Duration, cutoff: Moment) -> Bool {
  claim result == @has_arrived(time, delay, cutoff)

  @is_due(arrival(time, delay), cutoff)
}

internal fn Timing.is_due(self, due: Arrival, cutoff: Moment) -> Bool {
  match @at_cutoff {
    :included => due <= cutoff.micros()
    :excluded => due < cutoff.micros()
  }
}

// When something arrives, in microseconds since 1970. That may be out of a Moment's range.
pub type Arrival = Int

pub fn arrival(time: Moment, delay: Duration) -> Arrival { time.micros() + delay.micros() }

// Returns the arrivals, which are in order, that aren't available at the cutoff.
internal fn Timing.still_to_come(self, arrivals: [Arrival], cutoff: Moment) -> [Arrival] {
  arrivals[arrivals.partition_point(due => @is_due(due, cutoff))..]
}

// How long after each record's time its value in a column arrives.
internal fn Timing.delays_of(self, table: Table, column: Str) -> Delays {
  claim result.covers(table.times.size)
  claim every row in 0..table.times.size { @delay_in(table, column, row) == some(result.at(row)) }

  if @is_delay_column(column) {
    stated = @stated_delays(table, column)
    return if @delays.get(column) is some(delay) {
      stated.sooner(:fixed(delay), table.size())
    } else {
      stated
    }
  }

  if @delay_columns.get(column) is some(by) { return @stated_delays(table, by.name) }
  :fixed(@delays.get(column) else panic("every column has a delay"))
}

// For each delay column, the last of the times at which its most delayed value isn't available. Of
// values that tie, it takes the earliest record's.
internal fn Timing.before_stragglers(self, table: Table, times: [Moment]) -> List<Moment> {
  table.columns.filter(column => @is_delay_column(column.name)).filter_map(column => {
    delays = @stated_delays(table, column.name)
    row = try table.rows().find_min_by(row => -delays.at(row))
    times.filter(time => not @is_available(table.times[row], delays.at(row), time)).max()
  })
}

// The longest that a delay column has any value arrive before its record's time, or else 0.
internal fn Timing.longest_lead(self, table: Table) -> Duration {
  var lead = 0s
  for column in table.columns {
    if not @is_delay_column(column.name) { continue }
    delays = @stated_delays(table, column.name)
    for row in 0..table.size() { lead = max(lead, -delays.at(row)) }
  }

  lead
}

fn Timing.stated_delays(self, table: Table, delay_column: Str) -> Delays {
  claim result.covers(table.times.size)
  claim every row in 0..table.times.size {
    @stated_in(table, delay_column, row) == some(result.at(row))
  }

  unit = @unit_of(delay_column) else panic("a delay column has a unit")
  column = table.column(delay_column) else panic("a delay column is in its table")
  :varying(column.values.map(value => stated_delay(value, unit) else panic("every delay is valid")))
}

// How long after each record's time it's known to exist, which is no later than its first value.
internal fn Timing.record_delays(self, table: Table) -> Delays {
  claim result.covers(table.times.size)
  claim every row in 0..table.times.size {
    every cutoff: Moment {
      @has_arrived(table.times[row], result.at(row), cutoff) == @knows_record(table, row, cutoff)
    }
  }

  first = table.columns.first() else return :fixed(@timestamp_delay else 0s)
  var soonest = @delays_of(table, first.name)
  for at in 1..table.columns.size {
    invariant every row in 0..table.times.size {
      every cutoff: Moment {
        @has_arrived(table.times[row], soonest.at(row), cutoff)
          == any done in 0..at { @knows_value(table, table.columns[done].name, row, cutoff) }
      }
    }

    soonest = soonest.sooner(@delays_of(table, table.columns[at].name), table.size())
  }

  if @timestamp_delay is some(delay) {
    soonest.sooner(:fixed(delay), table.size())
  } else {
    soonest
  }
}

// The claims are written in these terms, which follow the wording of SPEC.md.

pub spec fn Timing.has_arrived(self, time: Moment, delay: Duration, cutoff: Moment) -> Bool {
  due = time.micros() + delay.micros()
  due < cutoff.micros() or (due == cutoff.micros() and @at_cutoff == :included)
}

// How long after its record's time a value arrives, by the delays in its own table.
pub spec fn Timing.delay_in(self, table: Table, column: Str, row: Int) -> Duration? {
  if @is_delay_column(column) {
    stated = try @stated_in(table, column, row)
    return min(stated, @delays.get(column) else stated)
  }

  if @delay_columns.get(column) is some(by) { return @stated_in(table, by.name, row) }
  @delays.get(column)
}

pub spec fn Timing.stated_in(self, table: Table, delay_column: Str, row: Int) -> Duration? {
  at = try table.columns.find_where(column => column.name == delay_column)
  stated_delay(try table.columns[at].values.get(row), try @unit_of(delay_column))
}

pub spec fn Timing.knows_value(self, table: Table, column: Str, row: Int, cutoff: Moment) -> Bool {
  table.times.get(row) is some(time)
    and @delay_in(table, column, row) is some(delay)
    and @has_arrived(time, delay, cutoff)
}

pub spec fn Timing.knows_record(self, table: Table, row: Int, cutoff: Moment) -> Bool {
  time = table.times.get(row) else return false
  (any column in table.columns { @knows_value(table, column.name, row, cutoff) })
    or (@timestamp_delay is some(delay) and @has_arrived(time, delay, cutoff))
    or (table.columns.is_empty() and @timestamp_delay is none and @has_arrived(time, 0s, cutoff))
}

// Whether the tables are identical in everything that's available at the cutoff, each by its own
// delays, and nothing arrives sooner in the altered one.
pub spec fn Timing.agree(self, real: Table, altered: Table, cutoff: Moment) -> Bool {
  any rows: List<Int> { @agree_by(real, altered, rows, cutoff) }
}

// `rows` says which real record each altered one stands for. They keep their order, and none that's
// known is left out.
pub spec fn Timing.agree_by(
  self,
  real: Table,
  altered: Table,
  rows: [Int],
  cutoff: Moment,
) -> Bool {
  have_same_columns(real, altered)
    and rows.size == altered.times.size
    and (every at in 1..rows.size { rows[at - 1] < rows[at] })
    and (every row in 0..real.times.size {
      if @knows_record(real, row, cutoff) { rows.has(row) }
    })
    and every at, row in rows { @stands_for(real, row, altered, at, cutoff) }
}

pub spec fn have_same_columns(a: Table, b: Table) -> Bool {
  a.columns.size == b.columns.size
    and every at, column in a.columns { column.name == b.columns[at].name }
}

// Whether two records look the same at the cutoff, and none of the altered one arrives sooner.
pub spec fn Timing.stands_for(
  self,
  real: Table,
  row: Int,
  altered: Table,
  at: Int,
  cutoff: Moment,
) -> Bool {
  0 <= row < real.times.size
    and 0 <= at < altered.times.size
    and have_same_columns(real, altered)
    and real.times[row] == altered.times[at]
    and @knows_record(real, row, cutoff) == @knows_record(altered, at, cutoff)
    and every position, column in real.columns {
      @arrives_alike(real, row, altered, at, column.name, cutoff)
        and if @knows_value(real, column.name, row, cutoff) {
          identical(column.values[row], altered.columns[position].values[at])
        }
    }
}

// Whether a value is available in both records or in neither, and comes no sooner in the altered
// one.
pub spec fn Timing.arrives_alike(
  self,
  real: Table,
  row: Int,
  altered: Table,
  at: Int,
  column: Str,
  cutoff: Moment,
) -> Bool {
  @knows_value(real, column, row, cutoff) == @knows_value(altered, column, at, cutoff)
    and if @delay_in(real, column, row) is some(before) {
      @delay_in(altered, column, at) is some(after) and before <= after
    }
}
