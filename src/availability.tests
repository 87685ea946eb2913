import ./samples { daily, day }

test "only what arrives exactly at the cutoff depends on the rule" {
  rule = each(Inclusion.all)
  timing = Timing([], rule)
  expect timing.is_available(day(1), 24h - 1us, day(2))
  expect timing.is_available(day(1), 24h, day(2)) == (rule == :included)
  expect not timing.is_available(day(1), 24h + 1us, day(2))
}

test "a negative delay makes a value available before its time" {
  expect Timing([], :included).is_available(day(9), -168h, day(2))
  expect not Timing([], :included).is_available(day(10), -168h, day(2))
}

test "a delay that passes the end of time is never over" {
  last = Moment.checked_from_micros(1 << 59) else panic("that's the last moment")
  expect not Timing([], :included).is_available(last, 1us, last)
}

test "a record is known from its first value, or from its timestamp if that's sooner" {
  timing = Timing([("sales", 48h), ("price", 1h)], :included)
  table = daily("sales", [1.0]).with_numbers("price", [2.0])
  expect timing.record_delays(table) == :fixed(1h)
  expect Timing { ..timing, timestamp_delay: -24h }.record_delays(table) == :fixed(-24h)
  expect Timing { ..timing, timestamp_delay: 24h }.record_delays(table) == :fixed(1h)
  expect Timing([], :included).record_delays(Table([day(0)])) == :fixed(0s)
}

fn filings() -> Table { daily("sales", [1.0, 2.0]).with_numbers("lag", [3.0, -0.5]) }

test "a delay arrives with the values that it times, or sooner if that's declared" {
  timing = Timing([], :included).with_delay_column("sales", "lag", 2h)
  expect timing.delays_of(filings(), each("sales", "lag")) == :varying([6h, -1h])
  expect timing.record_delays(filings()) == :varying([6h, -1h])

  published = Timing([("lag", 0s)], :included).with_delay_column("sales", "lag", 2h)
  expect published.delays_of(filings(), "sales") == :varying([6h, -1h])
  expect published.delays_of(filings(), "lag") == :varying([0s, -1h])
  expect published.record_delays(filings()) == :varying([0s, -1h])
}

test "a delay column takes the place of a fixed delay" {
  timing = Timing([("sales", 0s)], :included).with_delay_column("sales", "lag", 2h)
  expect timing.delays_of(filings(), "sales") == :varying([6h, -1h])
}
