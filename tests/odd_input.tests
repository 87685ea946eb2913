// Any times, delays and values at all, including ties, NaNs and the ends of time.
import lookahead { Inclusion, Record, Table, Timing, Value, detect }

data Row { time: Moment, a: Value, b: Value }
type Rows = List<Row> where it.size <= 6

data Case {
  rows: Rows,
  delay_a: Duration,
  delay_b: Duration,
  timestamp_delay: Duration?,
  rule: Inclusion,
}

fn Case.table(self) -> Table {
  Table.from_records(["a", "b"], @rows.map(row => Record {
    time: row.time,
    values: [row.a, row.b],
  })).sorted()
}

fn Case.timing(self) -> Timing {
  Timing { ..Timing([("a", @delay_a), ("b", @delay_b)], @rule), timestamp_delay: @timestamp_delay }
}

// At each of the case's own times, the latest value of each column that has arrived.
fn Case.latest_arrived(self, table: Table) -> Table {
  times = @rows.map(row => row.time)
  var output = Table(times)
  for (name, delay) in [("a", @delay_a), ("b", @delay_b)] {
    values = table.values(name)
    output = output.with_values(name, times.map(now => {
      arrived = table.times.count(
        time => now - time > delay or (now - time == delay and @rule == :included)
      )
      if arrived == 0 { Value.missing } else { values[arrived - 1] }
    }))
  }

  output
}

test "a calculation that uses only what has arrived is never accused" (case: Case) {
  report = detect(case.table(), case.timing(), table => case.latest_arrived(table))
  expect report.verdict is :no_leak_found or report.gaps == [:nothing_to_watch]
  expect report.verdict is :no_leak_found | :inconclusive
}

test "one that gives every record the last value is caught whenever that's late" (case: Case) {
  table = case.table()
  report = detect(table, case.timing(), records => {
    values = records.values("a")
    Table(records.times).with_values("last", values.map(_ => values[values.size - 1]))
  })

  span = (table.times.last() else return) - table.times[0]
  is_late = span > -case.delay_a or (span == -case.delay_a and case.rule == :excluded)
  expect is_late
    == (report.verdict is :leaks(leaks) and leaks.any(leak => leak.input == :column("a")))
}

data Filing { time: Moment, value: Value, lag: Duration }
type Filings = List<Filing> where it.size <= 6

test "nor is one that waits for each value, however long its own delay is" (
  filings: Filings,
  rule: Inclusion,
) {
  table = Table.from_records(["a", "lag"], filings.map(filing => Record {
    time: filing.time,
    values: [filing.value, :number(F64(filing.lag.micros()))],
  })).sorted()

  report = detect(table, Timing([], rule).with_delay_column("a", "lag", 1us), records => {
    Table(table.times).with_values("arrived", table.times.map(now => {
      arrived = records.records().filter(record => {
        lag = record.values[1].to_number()?.to_int() else panic("a lag is a number")
        due = record.time.micros() + lag
        due < now.micros() or (due == now.micros() and rule == :included)
      })

      Value.text("{arrived}")
    }))
  })

  expect report.verdict is :no_leak_found | :inconclusive
}
