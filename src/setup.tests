import ./samples { daily, day }

fn prices() -> Table { daily("price", [1.0, 2.0]) }
fn prompt() -> Timing { Timing([("price", 0s)], :included) }

test "records have to be in order, but may share a time" {
  timing = Timing([], :included)
  expect check_setup(Table([day(0), day(1), day(1)]), timing, Options {}) succeeds
  expect check_setup(Table([day(0), day(2), day(1)]), timing, Options {}) fails :out_of_order(2)
}

test "every column needs a delay, and every delay a column" {
  expect check_setup(prices(), prompt(), Options {}) succeeds
  expect check_setup(prices(), Timing([], :included), Options {}) fails :no_delay("price")
  expect check_setup(prices(), Timing([("prize", 0s)], :included), Options {}) fails :unknown_input(
    "prize"
  )
}

test "a tolerance that's meaningless or would hide everything is refused" {
  tolerance = each(-0.1, 1.0, F64.infinity(), F64.nan())
  expect check_setup(prices(), prompt(), Options { tolerance }) fails :bad_tolerance
}

test "a key has to be a column of the output" {
  expect check_output_keys(prices(), Options { output_keys: ["price"] }) succeeds
  expect check_output_keys(prices(), Options { output_keys: ["shop"] }) fails :unknown_output_key(
    "shop"
  )
}
