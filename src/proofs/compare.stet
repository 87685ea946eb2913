// Why merging two sorted lists of rows finds just the records that correspond.
//
// Records are put in one strict order: by time, then by keys, and then by rank among those that are
// alike. Both lists ascend in it, and two records tie in it only if they correspond.
part of compare

// Is negative if the first record sorts before the second, and positive if after.
spec fn order(keys: [Text], a: Table, i: Int, b: Table, j: Int) -> Int {
  opaque
  first = a.times.get(i) else return 0
  second = b.times.get(j) else return 0
  if first < second { -1 } else if second < first { 1 } else { key_order(keys, 0, a, i, b, j) }
}

spec fn key_order(keys: [Text], at: Int, a: Table, i: Int, b: Table, j: Int) -> Int {
  decreases keys.size - at

  if at < 0 or at >= keys.size { return 0 }
  x = key_value(a, keys[at], i)
  y = key_value(b, keys[at], j)
  if precedes(x, y) { -1 } else if precedes(y, x) { 1 } else { key_order(keys, at + 1, a, i, b, j) }
}

spec fn exists(table: Table, row: Int) -> Bool { 0 <= row < table.times.size }

spec fn sorts_first(keys: [Text], table: Table, a: Int, b: Int) -> Bool {
  opaque
  sign = order(keys, table, a, table, b)
  sign < 0 or (sign == 0 and a < b)
}

spec fn is_sorted_out(keys: [Text], table: Table, rows: [Int]) -> Bool {
  every j in 0..rows.size {
    every i in 0..j { not sorts_first(keys, table, rows[j], rows[i]) }
  }
}

// The strict order.
spec fn is_less(keys: [Text], a: Table, i: Int, b: Table, j: Int) -> Bool {
  exists(a, i)
    and exists(b, j)
    and (order(keys, a, i, b, j) < 0
      or (order(keys, a, i, b, j) == 0 and rank(keys, a, i) < rank(keys, b, j)))
}

// Whether these are all of a table's rows up to `until`, in the strict order.
spec fn is_listing(keys: [Text], table: Table, until: Moment?, rows: [Int]) -> Bool {
  has_just(table, until, rows) and every j in 0..rows.size {
    every i in 0..j { is_less(keys, table, rows[i], table, rows[j]) }
  }
}

spec fn has_just(table: Table, until: Moment?, rows: [Int]) -> Bool {
  (every row in rows { exists(table, row) and is_by(table.times[row], until) })
    and every row in 0..table.times.size {
      if is_by(table.times[row], until) { rows.has(row) }
    }
}

spec fn ascends(rows: [Int]) -> Bool {
  every j in 0..rows.size {
    every i in 0..j { rows[i] < rows[j] }
  }
}

// Whether the rows of `a` that the merge has passed are less than those of `b` that it hasn't.
spec fn is_behind(
  keys: [Text],
  a: Table,
  a_rows: [Int],
  i: Int,
  b: Table,
  b_rows: [Int],
  j: Int,
) -> Bool {
  0 <= i <= a_rows.size and 0 <= j <= b_rows.size and every p in 0..i {
    every q in j..b_rows.size { is_less(keys, a, a_rows[p], b, b_rows[q]) }
  }
}

proof fn keys_reverse(keys: [Text], at: Int, a: Table, i: Int, b: Table, j: Int) {
  require 0 <= at <= keys.size
  decreases keys.size - at
  claim key_order(keys, at, a, i, b, j) == -key_order(keys, at, b, j, a, i)
  claim (key_order(keys, at, a, i, b, j) == 0) == every k in at..keys.size {
    are_equal(key_value(a, keys[k], i), key_value(b, keys[k], j))
  }

  if at < keys.size { keys_reverse(keys, at + 1, a, i, b, j) }
}

spec fn chains(first: Int, second: Int, both: Int) -> Bool {
  if first <= 0 and second <= 0 {
    both <= 0 and (both == 0) == (first == 0 and second == 0)
  } else {
    true
  }
}

proof fn keys_chain(keys: [Text], at: Int, a: Table, i: Int, b: Table, j: Int, c: Table, k: Int) {
  require 0 <= at <= keys.size
  decreases keys.size - at
  claim chains(
    key_order(keys, at, a, i, b, j),
    key_order(keys, at, b, j, c, k),
    key_order(keys, at, a, i, c, k),
  )

  if at < keys.size { keys_chain(keys, at + 1, a, i, b, j, c, k) }
}

proof fn order_reverses(keys: [Text], a: Table, i: Int, b: Table, j: Int) {
  require exists(a, i), exists(b, j)
  claim order(keys, a, i, b, j) == -order(keys, b, j, a, i)
  claim (order(keys, a, i, b, j) == 0) == are_alike(keys, a, i, b, j)
  claim are_alike(keys, a, i, b, j) == are_alike(keys, b, j, a, i)

  keys_reverse(keys, 0, a, i, b, j)
}

proof fn order_chains(keys: [Text], a: Table, i: Int, b: Table, j: Int, c: Table, k: Int) {
  require exists(a, i), exists(b, j), exists(c, k)
  claim chains(order(keys, a, i, b, j), order(keys, b, j, c, k), order(keys, a, i, c, k))

  keys_chain(keys, 0, a, i, b, j, c, k)
}

proof fn is_an_order(keys: [Text], table: Table, rows: [Int]) {
  require every row in rows { exists(table, row) }
  claim is_strict_weak_order(rows, (a, b) => sorts_first(keys, table, a, b))

  prove every a in rows {
    every b in rows {
      order(keys, table, a, table, b) == -order(keys, table, b, table, a)
    }
  } by {
    order_reverses(keys, table, a, table, b)
  }

  prove every a in rows {
    every b in rows {
      every c in rows {
        chains(
          order(keys, table, a, table, b),
          order(keys, table, b, table, c),
          order(keys, table, a, table, c),
        )
      }
    }
  } by {
    order_chains(keys, table, a, table, b, table, c)
  }
}

// How many of a table's first `count` records are like a record of another.
spec fn count_alike(keys: [Text], a: Table, count: Int, b: Table, j: Int) -> Int {
  decreases count
  claim result >= 0

  if count <= 0 { return 0 }
  count_alike(keys, a, count - 1, b, j) + Int(are_alike(keys, a, count - 1, b, j))
}

proof fn rank_is_count(keys: [Text], a: Table, i: Int, b: Table, j: Int) {
  require are_alike(keys, a, i, b, j)
  claim rank(keys, a, i) == count_alike(keys, a, i, b, j)
}

proof fn count_grows(keys: [Text], a: Table, low: Int, high: Int, b: Table, j: Int) {
  require 0 <= low < high, are_alike(keys, a, low, b, j)
  decreases high
  claim count_alike(keys, a, low, b, j) < count_alike(keys, a, high, b, j)

  if low + 1 < high { count_grows(keys, a, low, high - 1, b, j) }
}

proof fn rank_grows(keys: [Text], table: Table, i: Int, j: Int) {
  require exists(table, i), exists(table, j), i < j, order(keys, table, i, table, j) == 0
  claim rank(keys, table, i) < rank(keys, table, j)

  order_reverses(keys, table, j, table, j)
  rank_is_count(keys, table, i, table, j)
  count_grows(keys, table, i, j, table, j)
}

// A table with more records like one than that one's rank has a partner for it.
proof fn partner_exists(keys: [Text], a: Table, i: Int, b: Table, count: Int) {
  require exists(a, i),
    0 <= count <= b.times.size,
    rank(keys, a, i) < count_alike(keys, b, count, a, i)
  decreases count
  claim has_partner(keys, a, i, b)

  if rank(keys, a, i) < count_alike(keys, b, count - 1, a, i) {
    partner_exists(keys, a, i, b, count - 1)
  } else {
    rank_is_count(keys, b, count - 1, a, i)
  }
}

proof fn less_chains(keys: [Text], a: Table, i: Int, b: Table, j: Int, c: Table, k: Int) {
  require is_less(keys, a, i, b, j) or correspond(keys, a, i, b, j), is_less(keys, b, j, c, k)
  claim is_less(keys, a, i, c, k)

  order_reverses(keys, a, i, b, j)
  order_chains(keys, a, i, b, j, c, k)
}

proof fn less_is_strict(keys: [Text], a: Table, i: Int, b: Table, j: Int) {
  require is_less(keys, a, i, b, j)
  claim not correspond(keys, a, i, b, j) and not correspond(keys, b, j, a, i)

  order_reverses(keys, a, i, b, j)
}

proof fn in_strict_order(keys: [Text], table: Table, until: Moment?, unsorted: [Int], rows: [Int]) {
  require has_just(table, until, unsorted), ascends(unsorted), is_permutation(rows, unsorted)
  require is_sorted_out(keys, table, rows)
    or (keys.size == 0 and table.times.is_sorted() and rows == unsorted)
  claim is_listing(keys, table, until, rows)

  prove every j in 0..rows.size {
    every i in 0..j { is_less(keys, table, rows[i], table, rows[j]) }
  } by {
    order_reverses(keys, table, rows[i], table, rows[j])
    if order(keys, table, rows[i], table, rows[j]) == 0 {
      rank_grows(keys, table, rows[i], rows[j])
    }
  }
}

// The merge passes a row of `a` that sorts before all that's left of `b`.
proof fn skip_one(
  keys: [Text],
  until: Moment?,
  a: Table,
  a_rows: [Int],
  i: Int,
  b: Table,
  b_rows: [Int],
  j: Int,
) {
  require is_listing(keys, a, until, a_rows), is_listing(keys, b, until, b_rows)
  require is_behind(keys, a, a_rows, i, b, b_rows, j), is_behind(keys, b, b_rows, j, a, a_rows, i)
  require i < a_rows.size,
    j == b_rows.size
      or order(keys, a, a_rows[i], b, b_rows[j]) < 0
      or order(keys, b, b_rows[j], a, a_rows[i]) > 0
  claim not has_partner(keys, a, a_rows[i], b)
  claim is_behind(keys, a, a_rows, i + 1, b, b_rows, j)
    and is_behind(keys, b, b_rows, j, a, a_rows, i + 1)

  if j < b_rows.size { order_reverses(keys, a, a_rows[i], b, b_rows[j]) }
  lacks_partner(keys, until, a, a_rows, i, b, b_rows, j)
  prove every q in j + 1..b_rows.size { is_less(keys, a, a_rows[i], b, b_rows[q]) } by {
    less_chains(keys, a, a_rows[i], b, b_rows[j], b, b_rows[q])
  }
}

// If the next rows are alike, the one from `a` can't have the lower rank. It would have a partner,
// which the merge has neither passed nor yet to reach.
proof fn rank_isnt_lower(
  keys: [Text],
  until: Moment?,
  a: Table,
  a_rows: [Int],
  i: Int,
  b: Table,
  b_rows: [Int],
  j: Int,
) {
  require is_listing(keys, a, until, a_rows), is_listing(keys, b, until, b_rows)
  require is_behind(keys, b, b_rows, j, a, a_rows, i)
  require i < a_rows.size, j < b_rows.size, order(keys, a, a_rows[i], b, b_rows[j]) == 0
  claim rank(keys, a, a_rows[i]) >= rank(keys, b, b_rows[j])

  if rank(keys, a, a_rows[i]) < rank(keys, b, b_rows[j]) {
    order_reverses(keys, a, a_rows[i], b, b_rows[j])
    partner_exists(keys, a, a_rows[i], b, b_rows[j])
    lacks_partner(keys, until, a, a_rows, i, b, b_rows, j)
  }
}

proof fn lacks_partner(
  keys: [Text],
  until: Moment?,
  a: Table,
  a_rows: [Int],
  i: Int,
  b: Table,
  b_rows: [Int],
  j: Int,
) {
  require is_listing(keys, a, until, a_rows), is_listing(keys, b, until, b_rows)
  require is_behind(keys, b, b_rows, j, a, a_rows, i)
  require i < a_rows.size, j == b_rows.size or is_less(keys, a, a_rows[i], b, b_rows[j])
  claim not has_partner(keys, a, a_rows[i], b)

  prove every q in j..b_rows.size { is_less(keys, a, a_rows[i], b, b_rows[q]) } by {
    if q > j { less_chains(keys, a, a_rows[i], b, b_rows[j], b, b_rows[q]) }
  }

  prove every q in 0..b_rows.size { not correspond(keys, a, a_rows[i], b, b_rows[q]) } by {
    if q < j { less_is_strict(keys, b, b_rows[q], a, a_rows[i]) }
  }
}

// The merge passes a row of each, neither of which sorts before the other.
proof fn take_both(
  keys: [Text],
  until: Moment?,
  a: Table,
  a_rows: [Int],
  i: Int,
  b: Table,
  b_rows: [Int],
  j: Int,
) {
  require is_listing(keys, a, until, a_rows), is_listing(keys, b, until, b_rows)
  require is_behind(keys, a, a_rows, i, b, b_rows, j), is_behind(keys, b, b_rows, j, a, a_rows, i)
  require i < a_rows.size, j < b_rows.size
  require order(keys, a, a_rows[i], b, b_rows[j]) == 0
  claim correspond(keys, a, a_rows[i], b, b_rows[j])
    and correspond(keys, b, b_rows[j], a, a_rows[i])
  claim is_behind(keys, a, a_rows, i + 1, b, b_rows, j + 1)
    and is_behind(keys, b, b_rows, j + 1, a, a_rows, i + 1)

  order_reverses(keys, a, a_rows[i], b, b_rows[j])
  rank_isnt_lower(keys, until, a, a_rows, i, b, b_rows, j)
  rank_isnt_lower(keys, until, b, b_rows, j, a, a_rows, i)
  prove every q in j + 1..b_rows.size { is_less(keys, a, a_rows[i], b, b_rows[q]) } by {
    less_chains(keys, a, a_rows[i], b, b_rows[j], b, b_rows[q])
  }

  prove every p in i + 1..a_rows.size { is_less(keys, b, b_rows[j], a, a_rows[p]) } by {
    less_chains(keys, b, b_rows[j], a, a_rows[i], a, a_rows[p])
  }
}

// In one table, a record corresponds to itself and to no other.
proof fn is_own_partner(keys: [Text], table: Table, i: Int, j: Int) {
  require exists(table, i), exists(table, j)
  claim correspond(keys, table, i, table, j) == (i == j)

  order_reverses(keys, table, i, table, j)
  if order(keys, table, i, table, j) == 0 {
    if i < j { rank_grows(keys, table, i, j) }
  }
}

proof fn needs_two(comparison: Comparison, difference: Difference, before: Table, after: Table) {
  require comparison.is_real(difference, before, after)
  claim not identical(before, after)

  if identical(before, after) {
    match difference.change {
      :record_lost(row) | :record_gained(row) => is_own_partner(comparison.keys, before, row, row)
      :column_lost(_) | :column_gained(_) => {}
      :value(change) => is_own_partner(comparison.keys, before, change.row_before, change.row_after)
    }
  }
}

spec fn Comparison.is_unchanged(
  self,
  name: Str,
  before: Table,
  after: Table,
  pairs: [(Int, Int)],
) -> Bool {
  every pair in pairs {
    @cells_match(cell(before, name, pair.0), cell(after, name, pair.1))
  }
}

spec fn are_all_paired(before: Table, after: Table, until: Moment?, pairs: [(Int, Int)]) -> Bool {
  (every row, time in before.times[..] {
    if is_by(time, until) {
      any pair in pairs { pair.0 == row }
    }
  })
    and every row, time in after.times[..] {
      if is_by(time, until) {
        any pair in pairs { pair.1 == row }
      }
    }
}

proof fn nothing_differs(
  comparison: Comparison,
  before: Table,
  after: Table,
  until: Moment?,
  pairs: [(Int, Int)],
  names: [Text],
) {
  require are_all_paired(before, after, until, pairs)
  require every pair in pairs { correspond(comparison.keys, before, pair.0, after, pair.1) }
  require every column in before.columns + after.columns { names.has(column.name) }
  require every name in names { comparison.is_unchanged(name, before, after, pairs) }
  claim comparison.are_same(before, after, until)

  prove every pair in pairs { comparison.are_twins(before, pair.0, after, pair.1) }
}
