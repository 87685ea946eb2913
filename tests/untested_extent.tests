// Whatever stands in the way of the check for the whole dataset, a report never hides it.
import lookahead { Options, Record, Report, Table, Timing, Value, detect }
import ../src/samples { Refusal, daily, day }
import ./helpers/calculations { endless, fill_gaps, occurs, prompt_column }

type Rating = Int where 1 <= it <= 4
type Ratings = List<Rating?> where 2 <= it.size <= 10

type Question = most_common | ever_occurs | occurs_next | has_occurred

fn Question.answer(self, table: Table) -> Table {
  match self {
    :most_common => fill_gaps(table, "x", none)
    :ever_occurs => occurs(table, "x", [:number(1.0)], -endless, endless)
    :occurs_next => occurs(table, "x", [:number(1.0)], 1, 1)
    :has_occurred => occurs(table, "x", [:number(1.0)], -endless, 0)
  }
}

fn table_of(ratings: Ratings, start: Moment) -> Table {
  Table(List.filled_by(ratings.size, row => start + 24h * row))
    .with_numbers("x", ratings.map(rating => rating.map(n => F64(n))))
}

fn untested_count(report: Report) -> Int {
  "{report}".lines().count(line => line == "Not tested: dependence on the whole dataset.")
}

type Longer = accepted | refused | past_the_end_of_time

test "there's one gap just when there's a leak, and a longer table is wanted but can't be had" (
  ratings: Ratings,
  questions: (Question, Question),
  longer: Longer,
  extend: Bool,
) {
  end_of_time = Moment.checked_from_micros(1 << 59) else panic("that's the last moment")
  start = if longer == :past_the_end_of_time { end_of_time - 24h * ratings.size } else { day(0) }
  table = table_of(ratings, start)
  report = detect(
    table,
    prompt_column("x"),
    records => {
      if longer == :refused and records.size() > table.size() { fail Refusal {} }
      questions.0.answer(records).with_values("second", questions.1.answer(records).values("out"))
    },
    Options { extend },
  )

  gaps = if report.verdict is :leaks(_) and extend and longer != :accepted { 1 } else { 0 }
  expect report.gaps.size == gaps and untested_count(report) == gaps
}

// The ways in which a calculation can accept the longer table, and still not be tested on it.
type Obstacle =
  | refuses_any_change
  | refuses_long_runs
  | answers_only_for_the_latest
  | answers_long_afterward

// A measurement that's just above each rating, and never repeats.
fn measured(ratings: Ratings) -> Table {
  daily("x", List.filled_by(ratings.size, row => F64(ratings[row] else 4) + 0.01 * F64(row + 1)))
}

fn rounded(table: Table) -> Table {
  Table(table.times).with_numbers("x", table.numbers("x").map(cell => cell.map(x => x.round())))
}

const yes: List<Value> = [:number(1.0)]

test "a question about the whole table is never called a short peek without that gap" (
  ratings: Ratings,
  is_most_common: Bool,
  obstacle: Obstacle,
  // Whether the column holds measurements, of which the lowest stand for a rating of 1.
  is_measured: Bool,
  // Whether a yes is given by having an output record, and not by its value.
  is_alert: Bool,
) {
  table = if is_measured { measured(ratings) } else { table_of(ratings, day(0)) }
  size = table.size()
  lateness = if obstacle == :answers_long_afterward { 24h * 2 * size } else { 0s }
  timing = Timing { ..Timing([("x", lateness)], :included), timestamp_delay: -10_000h }
  question: Question = if is_most_common and not is_measured { :most_common } else { :ever_occurs }
  report = detect(table, timing, records => {
    values = records.values("x")
    is_refused = match obstacle {
      :refuses_any_change =>
        values.size > size and values.chunks(size).any(part => part != table.values("x"))
      :refuses_long_runs => values.chunks_by(value => "{value}").any(run => run.size > size)
      :answers_only_for_the_latest | :answers_long_afterward => false
    }

    if is_refused { fail Refusal {} }
    count = if obstacle == :answers_only_for_the_latest { size } else { values.size }
    answers = question.answer(if is_measured { rounded(records) } else { records }).records()
    given = answers.last_items(count).filter(answer => not is_alert or answer.values == yes)
    Table.from_records(["out"], given.map(answer => Record {
      ..answer,
      time: answer.time + lateness,
    }))
  })

  :leaks(leaks) = report.verdict else return
  expect untested_count(report) == 1 or leaks.all(leak => leak.reach.extent != :bounded)
}
