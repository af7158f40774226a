import ./statistics { fits }

test "tolerances are exponential, across children and across seeds" {
  expect fits(List.filled_by(5000, i => Seed(1).child(i).tolerance()), x => 1.0 - (-x).exp())
  expect fits(List.filled_by(5000, i => Seed(i).child(1).tolerance()), x => 1.0 - (-x).exp())
}

test "neighboring branches are independent" {
  // The product of two independent uniform numbers has this distribution.
  products = List.filled_by(5000, i => {
    Seed(1).named("a").child(i).uniform() * Seed(1).named("b").child(i).uniform()
  })

  expect fits(products, x => x - x * x.ln())
}

test "a name's children aren't the seeds of longer names" {
  expect Seed(1).named("a").child('b') != Seed(1).named("ab")
}

test "every bit of a seed's number and of a child's index counts" (number: Int, index: Int) {
  bit = each(0..64)
  flip = if bit == 63 { Int.min_value() } else { 1 << bit }
  drawn = Seed(number).child(index).uniform()
  expect Seed(number ^ flip).child(index).uniform() != drawn
  expect Seed(number).child(index ^ flip).uniform() != drawn
}
