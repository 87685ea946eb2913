// Leaks that no single column explains.
import lookahead { Inclusion, Options, Reach, Table, Timing, detect }
import ../src/samples { daily, days }
import ./helpers/calculations { average, output, prices, prompt, scheduled, window }
import ./helpers/labels { allowing, label, later, volume_timing, with_volume }
import ./helpers/reports { blamed, leaks, only_leak }

test "counting the records leaks which ones there will be" {
  report = detect(
    prices(),
    prompt(),
    table => output(table, table.times.map(_ => some(F64(table.size())))),
  )
  expect blamed(report) == [(:records, :column("out"))]
  expect only_leak(report).reach.extent == :whole_dataset
}

test "the time until the next record leaks, even from a table with no columns" {
  report = detect(Table(days(5)), Timing([], :included), table => {
    output(table, List.filled_by(table.size(), row => {
      table.times.get(row + 1).map(next => (next - table.times[row]).float_seconds())
    }))
  })

  expect blamed(report) == [(:records, :column("out"))]
  expect only_leak(report).reach == Reach { peek: 24h, steps: 1, extent: :bounded }
}

test "a short peek at a column doesn't hide a count of all the records" {
  report = detect(prices(), prompt(), table => {
    output(table, window(table, "price", 1, 1).map(next => next.map(x => x / F64(table.size()))))
  })

  expect leaks(report).map(leak => (leak.input, leak.reach.extent))
    == [(:column("price"), :bounded), (:records, :whole_dataset)]
}

test "the records aren't blamed for a window that's longer than a table which ends with a gap" {
  table = daily("price", [20.5, 19.5, 18.5, none])
  report = detect(table, prompt(), records => average(records, 0, 5))
  expect blamed(report) == [(:column("price"), :column("out"))]
  expect only_leak(report).reach.extent == :to_end_of_data
}

test "a record exactly at the cutoff follows the inclusion rule" {
  rule = each(Inclusion.all)
  report = detect(prices(), Timing([("price", 0s)], rule), table => Table(table.times))
  match rule {
    :included => expect report.verdict is :no_leak_found
    :excluded => expect blamed(report) == [(:records, :records)]
  }
}

test "an output for each record is fine if the calendar is known in advance" {
  timing = scheduled(0s, :excluded)
  expect detect(prices(), timing, table => average(table, -1, -1)).verdict is :no_leak_found
}

test "records aren't removed if that's ruled out" {
  report = detect(
    prices(),
    prompt(),
    table => {
      expect table.size() == 30
      average(table, -1, 0)
    },
    Options { truncate: false },
  )

  expect report.verdict is :no_leak_found
}

test "columns that hide each other's leak are blamed together, without the others" {
  ones: List<F64?> = List.filled(6, some(1.0))
  table = daily("a", ones).with_numbers("unused", ones).with_numbers("b", ones)
  timing = Timing([("a", 0s), ("unused", 0s), ("b", 0s)], :included)
  report = detect(table, timing, records => {
    (a, b) = (window(records, "a", 1, 1), window(records, "b", 1, 1))
    output(records, List.filled_by(a.size, row => if a[row] == 1.0 or b[row] == 1.0 {
      some(1.0)
    } else {
      0.0
    }))
  })

  expect blamed(report) == [(:columns(["a", "b"]), :column("out"))]
  expect only_leak(report).reach == Reach { peek: 24h, steps: 1, extent: :bounded }
}

test "of two such pairs, the one that peeks further is blamed, whichever comes first" {
  names: List<Text> = each(["a", "b", "c", "d"], ["c", "d", "a", "b"])
  var table = Table(days(12))
  for name in names { table = table.with_numbers(name, List.filled(12, some(1.0))) }
  report = detect(table, Timing(names.map(name => (name, 0s)), :included), records => {
    (a, b) = (window(records, "a", 5, 5), window(records, "b", 5, 5))
    (c, d) = (window(records, "c", 1, 1), window(records, "d", 1, 1))
    output(records, List.filled_by(a.size, row => {
      some(F64(Int(a[row] == 1.0 or b[row] == 1.0) + Int(c[row] == 1.0 or d[row] == 1.0)))
    }))
  })

  expect blamed(report) == [(:columns(["a", "b"]), :column("out"))]
  expect only_leak(report).reach == Reach { peek: 24h * 5, steps: 5, extent: :bounded }
}

fn both_missing_in_5(table: Table) -> Table {
  (prices, volumes) = (later(table, "price", 5), later(table, "volume", 5))
  label(table, List.filled_by(table.size(), row => {
    some(F64(Int(row + 5 < table.size() and prices[row] is none and volumes[row] is none)))
  }))
}

test "a label that asks whether two columns are both missing leaks from them together" {
  report = detect(with_volume(), volume_timing(0s), both_missing_in_5, allowing(24h * 4))
  expect blamed(report) == [(:columns(["price", "volume"]), :column("next5"))]
  expect only_leak(report).reach == Reach { peek: 24h * 5, steps: 5, extent: :bounded }
  expect report.allowed.is_empty()
}
