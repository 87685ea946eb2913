// One value is late by any amount, and the outputs are on a calendar of any length. Whether a
// calculation peeks a short way or depends on the whole dataset has nothing to do with either.
import lookahead { Inclusion, Options, Report, Table, Timing, Value, detect }
import random
import ../src/samples { day, days }
import ./helpers/calculations { mean, most_common }
import ./helpers/filings { arrivals, lagged }
import ./helpers/reports { leaks_of }

type Rows = Int where 8 <= it <= 14
type Percent = Int where 0 <= it <= 100
type Ahead = Int where 1 <= it <= 3

// The last is known longer beforehand than the table is long.
table Usual | lag: Int {
  prompt    | 0
  slow      | 2
  forecast  | -20
}

data Case {
  rows: Rows,
  usual: Usual,
  late_at: Percent,
  // In days beyond the usual lag. None is a figure that hasn't come yet.
  lateness: Percent?,
  // How many days the calendar runs on after the table.
  overrun: Percent,
  has_few_values: Bool,
  rule: Inclusion,
  seed: Int,
}

fn Case.table(self) -> Table {
  var rng = random.new(@seed)
  late_row = (@rows - 1) * @late_at / 100
  Table(days(@rows))
    .with_numbers("x", List.filled_by(@rows, _ => {
      some(if @has_few_values { F64(1 + rng.below(3)) } else { 1.0 + 3.0 * rng.float() })
    }))
    .with_numbers("lag", List.filled_by(@rows, row => {
      some(F64(@usual.lag + if row == late_row { @lateness else 36_500 } else { 0 }))
    }))
}

// It begins before the first value arrives.
fn Case.calendar(self) -> List<Int> {
  first = min(@usual.lag, 0) - 1
  List.filled_by(@rows + @overrun - first, at => first + at)
}

// The answers are given the table, and return a value for each day of the calendar.
fn Case.report<E>(self, answers: fn(Table) -> List<Value> fails E) -> Report {
  detect(
    @table(),
    Timing { ..lagged("x", @rule), timestamp_delay: -24h * 365 },
    table => Table(@calendar().map(day)).with_values("y", answers(table)),
    Options { cutoffs: :spread(12), seed: @seed },
  )
}

fn value_of(number: F64?) -> Value {
  if number is some(x) { :number(x) } else { :missing }
}

type Peek = total_by_arrival | count_by_arrival | record_ahead

fn Case.peeks(self, table: Table, peek: Peek, ahead: Int) -> List<Value> {
  (numbers, dues) = (table.numbers("x"), arrivals(table))
  rows = List.filled_by(table.size(), row => row)
  @calendar().map(now => {
    arrived = rows.filter(row => dues[row] <= day(now + ahead))
    value_of(match peek {
      :total_by_arrival => some(arrived.sum(row => numbers[row] else 0.0))
      :count_by_arrival => some(F64(arrived.count(row => numbers[row] is some(x) and x < 2.0)))
      // Of the record that usually arrives then.
      :record_ahead => numbers.get(now + ahead - @usual.lag) else none
    })
  })
}

test "a short peek never depends on the whole dataset" (case: Case, peek: Peek, ahead: Ahead) {
  report = case.report(table => case.peeks(table, peek, ahead))
  for leak in leaks_of(report) {
    expect leak.reach.extent != :whole_dataset
    expect peek == :record_ahead or leak.reach.peek <= 24h * ahead
  }
}

type Question = mean | median | most_common | ever_low

fn Question.answer(self, table: Table) -> Value {
  numbers = table.numbers("x")
  sorted = numbers.filter_map(x => x).sorted_by(x => x)
  match self {
    :mean => value_of(mean(numbers))
    :median => value_of(sorted.get(sorted.size / 2))
    :most_common => most_common(table.values("x"))
    :ever_low => :text("{sorted.any(x => 0.5 < x < 2.0)}")
  }
}

fn is_whole_or_untested(report: Report) -> Bool {
  report.gaps.has(:whole_dataset)
    or leaks_of(report).all(leak => leak.reach.extent == :whole_dataset)
}

test "a question about the whole table is never a short peek, unless the report has the gap" (
  case: Case,
  question: Question,
) {
  report = case.report(table => List.filled(case.calendar().size, question.answer(table)))
  expect is_whole_or_untested(report)
}

test "even if only a lucky draw for the late value shows it, and another arrives with that" {
  case = Case {
    rows: 10,
    usual: :prompt,
    late_at: 56,
    lateness: 1,
    overrun: 0,
    has_few_values: false,
    rule: :excluded,
    seed: -1,
  }

  report = case.report(table => List.filled(case.calendar().size, Question.ever_low.answer(table)))
  expect leaks_of(report).map(leak => leak.reach.extent) == [:whole_dataset]
}

test "nor is a mean of it that just one day asks for, among days that peek" (
  case: Case,
  peek: Peek,
  ahead: Ahead,
  asker_at: Percent,
) {
  last_due = arrivals(case.table()).max() else panic("there are records")
  open = case.calendar().count(now => day(now) < last_due)
  asker = (open - 1) * asker_at / 100
  report = case.report(table => {
    var answers = case.peeks(table, peek, ahead)
    answers[asker] = Question.mean.answer(table)
    answers
  })

  from_x = leaks_of(report).first_where(leak => leak.input == :column("x")) else return

  // An earlier day may read the late value too. That's no short peek, and see README.md's limits.
  is_waiting =
    from_x.reach.peek > 24h * ahead and from_x.witness.difference.time < day(case.calendar()[asker])
  if peek == :record_ahead and is_waiting and asker > case.rows { return }
  expect from_x.reach.extent == :whole_dataset or report.gaps.has(:whole_dataset)
}
