// Questions about columns that hold a few distinct values, such as statuses, flags and ratings.
import lookahead { Inclusion, Input, Options, Output, Reach, Report, Table, Timing, Value, detect }
import ../src/samples { daily, day, days }
import ./helpers/calculations {
  by_calendar, endless, fill_gaps, occurs, output, prompt_column, window,
}
import ./helpers/reports { blamed, is_whole_dataset, leaks, only_leak }

fn ratings() -> Table {
  daily("rating", [3.0, 3.0, 3.0, none, 3.0, 2.0, 3.0, 3.0, 5.0, 3.0, 4.0, 3.0])
}

test "filling a gap with the most common rating depends on the whole dataset" {
  report = detect(ratings(), prompt_column("rating"), table => fill_gaps(table, "rating", none))
  expect is_whole_dataset(report, "rating")
}

test "filling it with the most common rating before it is clean" {
  report = detect(ratings(), prompt_column("rating"), table => fill_gaps(table, "rating", -1))
  expect report.verdict is :no_leak_found and report.gaps.is_empty()
}

test "a gap is caught even if only the runner-up of many ratings could change its filling" {
  numbers = [1, 2, 3, 4, 5, 6, 7, 8, 9, 10, 3, 3, 8].map(n => some(F64(n))) + [none, 3.0, 3.0]
  table = daily("rating", numbers)
  report = detect(table, prompt_column("rating"), records => fill_gaps(records, "rating", none))
  expect is_whole_dataset(report, "rating")
}

data Mismatch {}

test "columns that have to match are filled together" {
  table = ratings().with_values("twin", ratings().values("rating"))
  report = detect(table, Timing([("rating", 0s), ("twin", 0s)], :included), records => {
    if records.values("rating") != records.values("twin") { fail Mismatch {} }
    fill_gaps(records, "rating", none)
  })

  expect blamed(report) == [(:columns(["rating", "twin"]), :column("out"))]
  expect only_leak(report).reach.extent == :whole_dataset
  expect report.gaps.is_empty()
}

test "a short peek at the filled ratings doesn't hide how they were filled" {
  table = daily("rating", List.filled_by(12, day => if day == 9 { none } else { F64(day / 11) }))
  report = detect(table, prompt_column("rating"), records => {
    output(records, window(fill_gaps(records, "rating", none), "out", 0, 1))
  })

  expect is_whole_dataset(report, "rating")
}

test "nor does it if the ratings are delayed, and each output is stamped when its rating arrives" {
  table = daily("rating", List.filled_by(20, day => if day == 17 { none } else { F64(day % 3) }))
  report = detect(table, Timing([("rating", 120h)], :included), records => {
    usual = fill_gaps(records, "rating", none).numbers("out")
    soon = window(records, "rating", 0, 7)
    Table(records.times.map(time => time + 120h))
      .with_numbers("out", List.filled_by(soon.size, row => if row == 17 {
        usual[row]
      } else {
        soon[row]
      }))
  })

  expect is_whole_dataset(report, "rating")
}

const churn = Value.text("churn")

fn statuses() -> Table {
  Table(days(30))
    .with_values("status", List.filled_by(30, day => if day == 4 { churn } else { :text("ok") }))
}

fn churn_report(first: Int, last: Int) -> Report {
  detect(
    statuses(),
    prompt_column("status"),
    table => occurs(table, "status", [churn], first, last),
  )
}

test "whether any record churns depends on the whole dataset" {
  expect is_whole_dataset(churn_report(-endless, endless), "status")
}

test "so does whether any flag equals 1" {
  flags = daily("flag", List.filled_by(30, day => if day == 4 { some(1.0) } else { 0.0 }))
  report = detect(flags, prompt_column("flag"), table => {
    occurs(table, "flag", [:number(1.0)], -endless, endless)
  })

  expect is_whole_dataset(report, "flag")
}

test "so does whether a later record churns" {
  expect is_whole_dataset(churn_report(1, endless), "status")
}

test "whether one of the next three churns is a short peek" {
  report = churn_report(1, 3)
  expect blamed(report) == [(:column("status"), :column("out"))]
  expect only_leak(report).reach.extent == :bounded
  expect only_leak(report).reach == Reach { peek: 72h, steps: 3, extent: :bounded }
  expect report.gaps.is_empty()
}

test "whether this record or an earlier one churns is clean" {
  report = churn_report(-endless, 0)
  expect report.verdict is :no_leak_found and report.gaps.is_empty()
}

test "whether either of two columns ever has a value depends on the whole dataset" {
  // With 7 plans and 5 regions, there are too many combinations to fill the columns together.
  (plans, regions) = each((2, 2), (7, 5))
  table = Table(days(30))
    .with_numbers("plan", List.filled_by(30, day => some(F64(day % plans))))
    .with_numbers("region", List.filled_by(30, day => some(F64(day % regions))))
  report = detect(table, Timing([("plan", 0s), ("region", 0s)], :included), records => {
    [a, b] = ["plan", "region"].map(name => {
      occurs(records, name, [:number(1.0)], -endless, endless).numbers("out")
    }) else panic("there are two columns")

    output(records, List.filled_by(records.size(), row => max(try a[row], try b[row])))
  })

  expect blamed(report) == [(:columns(["plan", "region"]), :column("out"))]
  expect only_leak(report).reach.extent == :whole_dataset
}

test "a status that's delayed, or known in advance, is still traced to the whole dataset" {
  timing = Timing {
    ..Timing([("status", each(-48h, 0s, 48h))], each(Inclusion.all)),
    timestamp_delay: -1000h,
  }

  report = detect(statuses(), timing, table => occurs(table, "status", [churn], -endless, endless))
  expect is_whole_dataset(report, "status")
}

// Twelve statuses, which is more than a cutoff has room for until a leak is seen.
fn many_statuses() -> List<Value> { List.filled_by(12, kind => Value.text("status {kind}")) }

test "a status whose turn hadn't come at the longest gap is tried there once it leaks" {
  wanted = many_statuses()[each(1..12)]
  table = Table([day(0)] + List.filled_by(12, row => day(9 + row)))
    .with_values("status", [Value.missing, :missing] + many_statuses()[1..])
  report =
    detect(table, by_calendar(["status"]), records => occurs(records, "status", [wanted], 1, 1))
  expect only_leak(report).reach == Reach { peek: 24h * 9, steps: 1, extent: :bounded }
}

test "so is one of another column, whichever comes first in the table" {
  wanted = many_statuses()[each(2..12)]
  statuses_first = each(true, false)
  prices = List.filled_by(12, row => Value.number(0.5 + F64(row)))
  table = if statuses_first {
    Table(days(12)).with_values("status", many_statuses()).with_values("price", prices)
  } else {
    Table(days(12)).with_values("price", prices).with_values("status", many_statuses())
  }

  report = detect(
    table,
    by_calendar(["status", "price"]),
    records => {
      occurs(records, "status", [wanted], 1, 1)
        .with_numbers("next_price", window(records, "price", 1, 1))
    },
    Options { cutoffs: :at([day(0)]) },
  )

  expect Set.of(blamed(report)) == Set.of([
    (Input.column("status"), Output.column("out")),
    (:column("price"), :column("next_price")),
  ])
}

test "and a status that leaks into one output doesn't use up the turn of another" {
  (first, second) = (many_statuses()[10], many_statuses()[each(2..10)])
  report = detect(
    Table(days(12)).with_values("status", many_statuses()),
    prompt_column("status"),
    records => {
      occurs(records, "status", [first], 1, 1)
        .with_values("second", occurs(records, "status", [second], 1, 1).values("out"))
    },
    Options { cutoffs: :at([day(0)]) },
  )

  expect leaks(report).size == 2
}
