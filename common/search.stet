// A search over ages that's exact to the last digit.

// Returns the first age after `low` that passes the test, or `high` if none before it does. It
// halves the count of floats between the two, so it needs at most 64 passes on any scale.
pub fn first_age(low: F64, high: F64, is_reached: fn(F64) -> Bool) -> F64 {
  var before = low.ordered_bits(), after = high.ordered_bits()
  while before < after and after - before > 1 {
    decreases after - before

    middle = before + (after - before) / 2
    if is_reached(F64.from_ordered_bits(middle)) { after = middle } else { before = middle }
  }

  F64.from_ordered_bits(after)
}
