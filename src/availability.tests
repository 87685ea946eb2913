import ./samples { daily, day }

test "only what arrives exactly at the cutoff depends on the rule" {
  rule = each(Inclusion.all)
  timing = Timing([], rule)
  expect timing.is_available(day(1), 24h - 1us, day(2))
  expect timing.is_available(day(1), 24h, day(2)) == (rule == :included)
  expect not timing.is_available(day(1), 24h + 1us, day(2))
}

test "a negative delay makes a value available before its time" {
  expect Timing([], :included).is_available(day(9), -168h, day(2))
  expect not Timing([], :included).is_available(day(10), -168h, day(2))
}

test "a delay that passes the end of time is never over" {
  last = Moment.checked_from_micros(1 << 59) else panic("that's the last moment")
  expect not Timing([], :included).is_available(last, 1us, last)
}

test "a record is known from its first value, or from its timestamp if that's sooner" {
  timing = Timing([("sales", 48h), ("price", 1h)], :included)
  table = daily("sales", [1.0]).with_numbers("price", [2.0])
  expect timing.record_delays(table) == :fixed(1h)
  expect Timing { ..timing, timestamp_delay: -24h }.record_delays(table) == :fixed(-24h)
  expect Timing { ..timing, timestamp_delay: 24h }.record_delays(table) == :fixed(1h)
  expect Timing([], :included).record_delays(Table([day(0)])) == :fixed(0s)
}
