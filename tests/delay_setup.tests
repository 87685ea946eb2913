// Delay columns that are refused before any run.
import lookahead { Report, SetupError, Table, Timing, Value, detect }
import ../src/samples { daily }
import ./helpers/filings { lagged, sales_table, sales_timing }

fn never_run(table: Table, timing: Timing) -> Report {
  detect(table, timing, _ => panic("the calculation isn't run"))
}

test "a delay that's no duration is refused, with its column and the first such record" {
  bad = each(
    Value.missing,
    :text("soon"),
    :number(F64.nan()),
    :number(1e300),
    :number(-F64.infinity()),
  )
  var lags = copy sales_table().values("lag")
  for row in [3, 8] { lags[row] = bad }
  table = daily("sales", sales_table().numbers("sales")).with_values("lag", lags)
  expect never_run(table, sales_timing()) fails :bad_delay("lag", 3)
  expect "{SetupError.bad_delay("lag", 3)}".contains("column lag of record 3")
}

test "a unit has to be positive" {
  timing = Timing([], :included).with_delay_column("sales", "lag", each(0s, -24h))
  expect never_run(sales_table(), timing) fails :bad_unit("lag")
}

test "a delay column has one unit" {
  table = sales_table().with_numbers("costs", sales_table().numbers("sales"))
  expect never_run(table, sales_timing().with_delay_column("costs", "lag", 1h)) fails :two_units(
    "lag"
  )
}

test "a delay column and the column that it times have to be in the table" {
  filed = Timing([], :included).with_delay_column("sales", "filed", 24h)
  expect never_run(sales_table(), filed) fails :unknown_delay_column("filed")
  expect never_run(sales_table(), lagged("sails")) fails :unknown_input("sails")
}

test "a delay column can't be given a delay column" {
  timing = sales_timing().with_delay_column("lag", "lag", 24h)
  expect never_run(sales_table(), timing) fails :delayed_delay_column("lag")

  table = sales_table().with_numbers("notice", sales_table().numbers("lag"))
  chained = sales_timing().with_delay_column("lag", "notice", 24h)
  expect never_run(table, chained) fails :delayed_delay_column("lag")
}

test "every other column still needs a delay" {
  table = sales_table().with_numbers("costs", sales_table().numbers("sales"))
  expect never_run(table, sales_timing()) fails :no_delay("costs")
}
