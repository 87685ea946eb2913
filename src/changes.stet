// What an alteration really changed. That may be less than it set out to, as when it blanks values
// that are already missing, or draws the value that a record had.
import ./alter { Alteration, Future }
import ./availability { Arrival, Timing, arrival }
import ./compare { Comparison }
import ./delays { Delays }
import ./inputs { Input }
import ./tables { Table, Value }

// What became of one value.
type Effect =
  | untouched
  // It's the same number with other bits, such as -0 for 0. That doesn't count as testing an input,
  // but a calculation can tell, so it may be what an output peeked at.
  | equivalent
  | different

fn effect_on(real: Value, altered: Value) -> Effect {
  if real is :number(x) and altered is :number(y) {
    if x.bits() == y.bits() { return :untouched }
    return if Comparison {}.is_same(real, altered) { :equivalent } else { :different }
  }

  if real == altered { :untouched } else { :different }
}

data AlteredColumn { name: Str, real: [Value], altered: [Value] }

fn AlteredColumn.effect(self, row: Int) -> Effect { effect_on(@real[row], @altered[row]) }

// Whether at least `count` values are different. It starts at the end, since that's the part that
// gets altered.
fn AlteredColumn.differs(self, count: Int) -> Bool {
  var found = 0
  for row in reverse 0..@real.size {
    if @effect(row) == :different { found += 1 }
    if found == count { return true }
  }

  false
}

type Changed =
  // Every record that's in the future is gone.
  | records
  // Each of these has a different value.
  | columns(List<AlteredColumn>)

pub type Changes { table: read Table, timing: read Timing, future: Future, changed: Changed }

// Returns none if no record is gone and no value is different.
pub fn Changes.new(
  table: Table,
  timing: Timing,
  alteration: Alteration,
  future: Future,
  altered: Table,
) -> Changes? {
  if altered.size() < table.size() { return Changes { table, timing, future, changed: :records } }

  names = alteration.names()
  var columns = List<AlteredColumn>()
  for at, real in table.columns {
    if not names.has(real.name) { continue }
    column = AlteredColumn {
      name: real.name,
      real: real.values[..],
      altered: altered.columns[at].values[..],
    }

    if column.differs(1) { columns.push(column) }
  }

  if columns.is_empty() { return none }
  Changes { table, timing, future, changed: :columns(columns) }
}

pub fn Changes.inputs(self) -> List<Input> {
  match @changed {
    :records => [:records]
    :columns(columns) => columns.map(column => Input.column(column.name))
  }
}

// How many columns have at least `count` different values.
pub fn Changes.columns_differing(self, count: Int) -> Int {
  match @changed {
    :records => 0
    :columns(columns) => columns.count(column => column.differs(count))
  }
}

// Whether something is different that arrives just at the future's `from`.
pub fn Changes.includes_start(self) -> Bool {
  start = @future.from else return false
  match @changed {
    :records => true
    :columns(columns) => columns.any(column => {
      rows = rows_arriving_at(@table.times, @timing.delays_of(@table, column.name), start)
      rows.any(row => column.effect(row) == :different)
    })
  }
}

// When the first thing arrives that was touched, in the inputs that changed. If an alteration left
// its first values as they were, it shows a longer peek than it set out to.
pub fn Changes.first_arrival(self) -> Arrival {
  first = match @changed {
    :records => @first_among(@timing.record_delays(@table), _ => true)
    :columns(columns) => columns
      .filter_map(column => {
        @first_among(
          @timing.delays_of(@table, column.name),
          row => column.effect(row) != :untouched,
        )
      })
      .min()
  }

  first else panic("what changed is in the future")
}

// The first arrival in the future, among the records that are picked.
fn Changes.first_among(self, delays: Delays, is_picked: fn(Int) -> Bool) -> Arrival? {
  var first: Arrival? = none
  for row, time in @table.times[..] {
    due = arrival(time, delays.at(row))
    if first is some(known) and known <= due { continue }
    if not (@future.has(@timing, time, delays.at(row)) and is_picked(row)) { continue }
    first = due

    // With a fixed delay, no later record can arrive sooner.
    if delays is :fixed(_) { break }
  }

  first
}

fn rows_arriving_at(times: [Moment], delays: Delays, due: Arrival) -> List<Int> {
  var start = 0, end = times.size
  if delays is :fixed(delay) {
    start = times.partition_point(time => arrival(time, delay) < due)
    end = times.partition_point(time => arrival(time, delay) <= due)
  }

  var rows = List<Int>()
  for row in start..end {
    if arrival(times[row], delays.at(row)) == due { rows.push(row) }
  }

  rows
}
