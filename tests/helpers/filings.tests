// A table whose values arrive late, each by its own delay.
import lookahead { Inclusion, Table, Timing }
import ../../src/samples { daily }
import ./calculations { output }

// A day's sales are the day plus 0.5. They arrive 2 days late, except on one day.
pub fn sales_table(late_lag: F64 = 9.5, late_day: Int = 5, count: Size = 20) -> Table {
  sales_with_lags(List.filled_by(count, day => if day == late_day { late_lag } else { 2.0 }))
}

pub fn sales_with_lags(lags: [F64]) -> Table {
  daily("sales", List.filled_by(lags.size, day => some(F64(day) + 0.5)))
    .with_numbers("lag", lags.map(lag => some(lag)))
}

// The column `lag` times another, in days.
pub fn lagged(column: Str, rule: Inclusion = :included) -> Timing {
  Timing([], rule).with_delay_column(column, "lag", 24h)
}

// The same for `sales`, but the records' times are known a year ahead.
pub fn sales_timing(rule: Inclusion = :included) -> Timing {
  Timing { ..lagged("sales", rule), timestamp_delay: -24h * 365 }
}

// When each record's values arrive.
pub fn arrivals(table: Table, unit: Duration = 24h) -> List<Moment> {
  lags = table.numbers("lag").map(lag => lag else panic("a lag is never missing"))
  List.filled_by(lags.size, row => {
    seconds = lags[row] * unit.float_seconds()
    table.times[row] + (Duration.from_float_seconds(seconds) else panic("a lag is a duration"))
  })
}

// The sales of the last record to have arrived by each record's time.
pub fn latest_sales(table: Table, rule: Inclusion) -> Table {
  dues = arrivals(table)
  sales = table.numbers("sales")
  output(table, table.times.map(now => {
    sales[try dues.find_last_where(due => due < now or (due == now and rule == :included))]
  }))
}

// The sales of two records earlier, as if every lag were 2 days.
pub fn earlier_sales(table: Table) -> Table {
  sales = table.numbers("sales")
  output(table, List.filled_by(sales.size, row => try sales.get(row - 2)))
}
