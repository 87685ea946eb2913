// One late value mustn't slip between the cutoffs.
import lookahead { Cutoffs, Inclusion, Options, Table, Timing, detect }
import ../src/samples { day }
import ./helpers/filings { earlier_sales, sales_table, sales_timing, sales_with_lags }
import ./helpers/reports { only_leak }

test "one straggler among a thousand records is found, whatever the seed" {
  options = Options { seed: each(0..10) }
  report = detect(sales_table(3.0, 617, 1000), sales_timing(), earlier_sales, options)
  leak = only_leak(report)
  expect leak.input == :column("sales") and leak.reach.peek == 24h and leak.reach.extent == :bounded
  expect report.cutoffs.size <= 65 and report.cutoffs.has(day(619))
}

fn cutoffs_for(table: Table, timing: Timing, cutoffs: Cutoffs = :spread(1)) -> List<Moment> {
  detect(table, timing, records => Table(records.times), Options { cutoffs }).cutoffs
}

test "its cutoff follows the inclusion rule, and a tie goes to the earliest record" {
  (rule, last) = each((Inclusion.included, 4), (:excluded, 5))
  table = sales_with_lags([0.0, 1.0, 3.0, 0.0, 3.0, 0.0, 0.0, 0.0, 0.0])
  expect cutoffs_for(table, sales_timing(rule)) == [day(0), day(last)]
}

test "each delay column gets one, even if it's published beforehand" {
  table = sales_table(3.0, 5)
    .with_numbers("costs", sales_table().numbers("sales"))
    .with_numbers("wait", sales_table(48.0, 11).numbers("lag"))
  timing = Timing([("wait", -24h * 365)], :included)
    .with_delay_column("sales", "lag", 24h)
    .with_delay_column("costs", "wait", 1h)
  expect cutoffs_for(table, timing) == [day(0), day(7), day(12)]
}

test "there's none if the value is there for every output, or if the cutoffs are chosen" {
  expect cutoffs_for(sales_with_lags([-1.0, -1.0, -1.0]), sales_timing()) == [day(0)]
  expect cutoffs_for(sales_table(), sales_timing(), :at([day(2)])) == [day(2)]
}
