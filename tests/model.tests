// Compares the detector with calculations whose every read is known, so that the right answer can
// be worked out from SPEC.md without running anything.
import lookahead {
  Inclusion, Input, Options, Output, Record, Table, Timing, Value, Witness, detect,
}
import ./helpers/schedules { hour }

type Hours = Int where 0 <= it <= 3
type Offset = Int where -3 <= it <= 3
type Name = a | b

// A record comes `gap` hours after the one before, so some have the same time.
data Row { gap: Hours, a: Offset?, b: Offset? }
type Rows = List<Row> where it.size <= 8

// An output column that copies an input's value from `offset` records later.
data Copy { source: Name, offset: Offset }
type Copies = List<Copy> where it.size <= 3

data Case {
  rows: Rows,
  copies: Copies,
  delay_a: Offset,
  delay_b: Offset,
  rule: Inclusion,
  seed: Int,
}

fn Case.hour_of(self, row: Int) -> Int { @rows[..=row].sum(each => each.gap) }

fn Case.delay(self, name: Name) -> Int {
  if name == :a { @delay_a } else { @delay_b }
}

fn Case.is_available(self, due: Moment, cutoff: Moment) -> Bool {
  due < cutoff or (due == cutoff and @rule == :included)
}

fn Case.table(self) -> Table {
  Table(List.filled_by(@rows.size, row => hour(@hour_of(row))))
    .with_numbers("a", @rows.map(row => row.a.map(n => F64(n))))
    .with_numbers("b", @rows.map(row => row.b.map(n => F64(n))))
}

// The calendar is known well ahead, so only values can leak.
fn Case.timing(self) -> Timing {
  Timing { ..Timing([("a", 1h * @delay_a), ("b", 1h * @delay_b)], @rule), timestamp_delay: -1000h }
}

fn Case.calculate(self, table: Table) -> Table {
  var output = Table(table.times)
  for at, each in @copies {
    values = table.values(each.source.name)
    output = output.with_values(
      "copy {at}",
      List.filled_by(values.size, row => values.get(row + each.offset) else :missing),
    )
  }

  output
}

// The longest time by which a copy reads a value before it's available.
fn Case.longest_peek(self, each: Copy) -> Duration? {
  var peeks = List<Duration>()
  for row in 0..@rows.size {
    if not (0 <= row + each.offset < @rows.size) { continue }
    now = hour(@hour_of(row))
    due = hour(@hour_of(row + each.offset) + @delay(each.source))
    if not @is_available(due, now) { peeks.push(due - now) }
  }

  peeks.max()
}

// What someone at the cutoff can see of a table: each value that has arrived, and where it is.
fn Case.seen(self, table: Table, cutoff: Moment) -> List<(Int, Moment, Name, Value)> {
  var seen = List<(Int, Moment, Name, Value)>()
  for name in Name.all {
    for row, value in table.values(name.name) {
      time = table.times[row]
      if @is_available(time + 1h * @delay(name), cutoff) { seen.push((row, time, name, value)) }
    }
  }

  seen
}

fn Case.check(self, witness: Witness) {
  expect witness.original == @table() and witness.timing == @timing()
  expect @seen(witness.original, witness.cutoff) == @seen(witness.altered, witness.cutoff)
  expect by(@calculate(witness.original), witness.cutoff)
    != by(@calculate(witness.altered), witness.cutoff)
}

fn by(output: Table, cutoff: Moment) -> List<Record> {
  output.records().filter(record => record.time <= cutoff)
}

test "exactly the early reads are reported, each with its longest peek and a true witness" (
  case: Case,
) {
  report =
    detect(case.table(), case.timing(), table => case.calculate(table), Options { seed: case.seed })

  var expected = Map<(Input, Output), Duration>(), found = Map<(Input, Output), Duration>()
  for at, each in case.copies {
    if case.longest_peek(each) is some(peek) {
      expected[(:column(each.source.name), :column("copy {at}"))] = peek
    }
  }

  expect report.verdict is not :unstable(_)
  if report.verdict is :leaks(leaks) {
    for leak in leaks {
      found[(leak.input, leak.output)] = leak.reach.peek
      case.check(leak.witness)

      // With no more records than the offset, a copy does read further than the table is long.
      expect leak.reach.extent != :whole_dataset or case.rows.size <= 3
    }
  }

  expect found == expected
}
