// Categories that are numbers cost about what named ones do, and counts still show their leaks.
import lookahead { Options, Reach, Report, Table, Timing, Value, detect }
import ../src/samples { daily, day, days, wiggles }
import ./helpers/calculations { by_calendar, encoded, output, prompt_column }
import ./helpers/labels { rising }
import ./helpers/reports { blamed, leaks, only_leak }

// How many values the calculation returned, which is what a check's time and memory go by.
data Cost { in_all: Int = 0, at_most: Int = 0 }

fn Cost.add(edit self, output: Table) {
  cells = output.size() * output.columns.size
  @in_all += cells
  @at_most = max(@at_most, cells)
}

fn Cost.is_near(self, named: Cost) -> Bool {
  @in_all <= 3 * named.in_all and @at_most <= 3 * named.at_most
}

fn cost_of(stores: [Value]) -> Cost {
  var cost = Cost {}
  report = detect(
    Table(days(stores.size)).with_values("store", copy stores),
    prompt_column("store"),
    table => {
      encoding = encoded(table, "store")
      cost.add(encoding)
      encoding
    },
    Options { cutoffs: :spread(4) },
  )

  expect blamed(report) == [(:column("store"), :columns)]
  expect only_leak(report).reach.extent == :whole_dataset
  cost
}

test "numbered stores cost at most three times what named ones do" {
  (first, count) = each((1, 50), (1001, 50), (1, 7))
  numbered = cost_of(List.filled_by(400, row => Value.number(F64(first + row % count))))
  named = cost_of(List.filled_by(400, row => Value.text("s{1 + row % count}")))
  expect numbered.is_near(named)
}

fn sales_report<E>(calculate: fn([F64]) -> List<F64> fails E) -> Report {
  detect(
    daily("sold", List.filled_by(200, row => some(F64(1 + row % 50)))),
    prompt_column("sold"),
    table => output(table, calculate(table.numbers("sold").map(x => x else 0.0)).map(x => some(x))),
  )
}

test "a sum of the next three counts still peeks three days" {
  report =
    sales_report(sold => List.filled_by(sold.size, row => sold[row + 1..].first_items(3).sum()))
  expect only_leak(report).reach == Reach { peek: 72h, steps: 3, extent: :bounded }
}

test "a count's share of the total still depends on the whole dataset" {
  report = sales_report(sold => {
    total = sold.sum()
    sold.map(count => count / total)
  })

  expect only_leak(report).reach == Reach { peek: 24h * 199, steps: 199, extent: :whole_dataset }
}

test "a column isn't blamed along with categories, for a leak that shows when it's treated as one" {
  table =
    daily("price", wiggles(60)).with_numbers("store", List.filled_by(60, row => some(F64(row % 2))))
  report = detect(
    table,
    by_calendar(["price", "store"]),
    records => {
      prices = records.numbers("price")
      is_doubled = prices[20] == table.numbers("price")[20].map(x => 2.0 * x)
      Table([day(0)]).with_numbers("out", [some(F64(Int(is_doubled)))])
    },
    Options { seed: each(0..4), extend: false },
  )

  expect report.verdict is :no_leak_found or blamed(report) == [(:column("price"), :column("out"))]
}

// Checks the total of the prices in each record's store, either in all or so far.
fn store_totals_report(is_so_far: Bool) -> Report {
  table = Table(days(60))
    .with_numbers("store", List.filled_by(60, row => some(F64(1 + row % 25))))
    .with_numbers("price", rising(0.5, 60))
  detect(table, Timing([("store", 0s), ("price", 0s)], :included), records => {
    (stores, prices) = (records.values("store"), records.numbers("price"))
    Table(records.times).with_numbers("y", List.filled_by(stores.size, row => {
      counted = List.filled_by(if is_so_far { row + 1 } else { stores.size }, other => other)
      some(counted.filter(other => stores[other] == stores[row]).sum(at => prices[at] else 0.0))
    }))
  })
}

test "a total by numbered store depends on the whole dataset, unless it's the total so far" {
  report = store_totals_report(false)
  expect blamed(report) == [(:column("store"), :column("y")), (:column("price"), :column("y"))]
  expect leaks(report).all(leak => leak.reach.extent == :whole_dataset)
  expect "{store_totals_report(true)}" == "No leak found at 59 cutoffs."
}
