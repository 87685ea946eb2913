test "the last passing position is found" {
  count = each(1..20)
  last = each(0..count)
  expect last_passing(count, at => at <= last) == last
}

test "a short or endless peek takes a few probes, and any other takes few more" {
  (last, limit) = each((0, 2), (3, 6), (999_999, 1), (654_321, 42))
  var probes = 0
  found = last_passing(1_000_000, at => {
    probes += 1
    at <= last
  })

  expect found == last and probes <= limit
}
