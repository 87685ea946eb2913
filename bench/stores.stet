// Checks a column for each store. The arguments are the numbers of records and stores,
// and the first store's number. Without that, the stores have names.
import lookahead { Table, Timing, Value, detect }

// A column of 0 and 1 for each store that's in the table.
fn encoded(table: Table) -> Table {
  stores = table.values("store")
  var seen = Set<Text>(), encoding = Table(table.times)
  for store in stores {
    if store is :missing or seen.has("{store}") { continue }
    seen.add("{store}")
    encoding = encoding.with_numbers("{store}", stores.map(other => some(F64(Int(other == store)))))
  }

  encoding
}

fn main() -> u8 {
  sizes = Env.args().filter_map(arg => Size.of(try arg.to_int()))
  if not (sizes is [_, (1..)] | [_, (1..), _]) {
    Log.line("usage: stores RECORDS STORES [FIRST_NUMBER]")
    return 2
  }

  stores = List.filled_by(sizes[0], row => {
    at = row % sizes[1]
    if sizes.get(2) is some(first) { Value.number(F64(first + at)) } else { :text("s{1 + at}") }
  })

  table = Table(List.filled_by(stores.size, row => Moment.epoch() + 24h * row))
    .with_values("store", stores)
  var in_all = 0, at_most = 0
  report = detect(table, Timing([("store", 0s)], :included), records => {
    encoding = encoded(records)
    cells = encoding.size() * encoding.columns.size
    in_all += cells
    at_most = max(at_most, cells)
    encoding
  })

  Console.print("{report}\nValues returned in all, and by one run: {in_all} {at_most}")
  0
}
