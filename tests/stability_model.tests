// Gives a calculation a drawn fault, and judges the report by a log of every run.
import lookahead { Options, Report, Table, Timing, detect }
import ../src/samples { Refusal, day, days, wiggles }
import ./helpers/calculations { output, window }

type Rows = Int where 2 <= it <= 6
type Run = Int where 1 <= it <= 150
type Period = Int where 2 <= it <= 7
type Repeats = Int where 1 <= it <= 3
type Row = Int where 0 <= it <= 5

// The runs that go wrong, counting from 0.
type When = only(Run) | from(Run) | until(Run) | every(Period)

// The tables that they go wrong on.
type Which = any_table | original | altered | shorter | longer

// What happens to the output, at a row that may be long after every cutoff.
type Fault = changes_value(Row) | loses_record(Row) | gains_record(Row) | gains_column | refuses

data Case {
  rows: Rows,
  has_few_values: Bool,
  does_leak: Bool,
  when: When,
  which: Which,
  fault: Fault,
  // Whether a changed value is a new one each time.
  drifts: Bool,
  repeats: Repeats,
  has_one_cutoff: Bool,
}

fn Case.table(self) -> Table {
  Table(days(@rows))
    .with_numbers(
      "x",
      if @has_few_values {
        List.filled_by(@rows, row => some(F64(row % 2)))
      } else {
        wiggles(@rows)
      },
    )
    .with_numbers("unused", wiggles(@rows))
}

fn Case.goes_wrong(self, table: Table, run: Int) -> Bool {
  is_due = match @when {
    :only(number) => run == number
    :from(number) => run >= number
    :until(number) => run < number
    :every(period) => run % period == period - 1
  }

  is_due and match @which {
    :any_table => true
    :original => table == @table()
    :altered => table != @table()
    :shorter => table.size() < @rows
    :longer => table.size() > @rows
  }
}

// Returns none for a refusal.
fn Case.answer(self, table: Table, run: Int) -> Table? {
  var times = copy table.times[..], numbers = window(table, "x", -1, Int(@does_leak))
  if @goes_wrong(table, run) {
    match @fault {
      :changes_value(row) => numbers[row % numbers.size] = -0.25
        - if @drifts { F64(run) } else { 0.0 }
      :loses_record(row) => {
        times.remove(row % numbers.size)
        numbers.remove(row % numbers.size)
      }
      :gains_record(row) => {
        times.push(day(row * row))
        numbers.push(none)
      }
      :gains_column => return output(table, numbers).with_numbers("extra", numbers)
      :refuses => return none
    }
  }

  Table(times).with_numbers("out", numbers)
}

type Log = List<(Table, Table?)>

// Returns none if the first run failed.
fn Case.report(self, edit log: Log) -> Report? {
  options = Options {
    repeats: @repeats,
    cutoffs: if @has_one_cutoff { :at([day(0)]) } else { :every_time },
  }

  detect(@table(), Timing([("x", 0s), ("unused", 0s)], :included), table => {
    answer = @answer(table, log.size)
    log.push((table, answer))
    answer else fail Refusal {}
  }, options) catch Refusal(_) {
    none
  }
}

fn answers_to(log: Log, table: Table) -> List<Table?> {
  log.filter(run => run.0 == table).map(run => run.1)
}

test "a calculation that varies on its own table is unstable, and none is accused on one run" (
  case: Case,
) {
  var log = Log()
  report = case.report(edit log) else {
    expect log == [(case.table(), none)]
    return
  }

  answers = answers_to(log, case.table())
  if report.verdict is :unstable(_) { return }
  expect answers.all(answer => answer == answers[0])

  // The table is run again both before and after the search.
  expect (log.first_items(1 + case.repeats) + log.last_items(case.repeats)).all(
    run => run.0 == case.table()
  )
  expect answers.size >= 1 + 2 * case.repeats

  // A witness's output was given, and then given again by as many runs as were asked for. Other
  // runs of the search that happen to have its table aren't compared (see README.md).
  :leaks(leaks) = report.verdict else return
  for leak in leaks {
    given = answers_to(log, leak.witness.altered)
    expect given.count(answer => answer == leak.witness.altered_output) > case.repeats
  }
}

test "an unstable one really gave two answers for the table that's named" (case: Case) {
  var log = Log()
  report = case.report(edit log) else return
  :unstable(instability) = report.verdict else return
  answers = answers_to(log, instability.input)
  expect answers.has(instability.first_output)
  expect answers.any(answer => answer != instability.first_output)
  expect (instability.variation is :failed) == (answers.last() is some(none))
  expect report.cutoffs.is_empty() and report.gaps.is_empty() and report.refusals == 0
}

test "a fault that never repeats is never a leak, nor its extent" (case: Case, run: Run) {
  var log = Log()
  passing = Case {
    ..case,
    when: if case.drifts and case.fault is :changes_value(_) { case.when } else { :only(run) },
  }

  report = passing.report(edit log) else return
  :leaks(leaks) = report.verdict else return
  expect case.does_leak
  expect leaks.all(leak => leak.reach.steps == 1 and leak.reach.extent != :whole_dataset)
}

test "a changed output by the cutoff is never passed as clean" (case: Case) {
  var log = Log()
  report = case.report(edit log) else return
  if report.verdict is not :no_leak_found { return }

  // Every cutoff watches the first day.
  first_days = log
    .filter_map(run => run.1)
    .map(answer => answer.records().filter(record => record.time == day(0)))
  expect first_days.all(records => records == first_days[0])
}
