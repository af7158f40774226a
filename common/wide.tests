import ./numbers { NonNegative }

test "an ordinary result is just what floats give" (first: u32, second: u32) {
  (a, b) = (F64(first) / 7.0 + 0.1, F64(second) / 3.0 + 0.1)
  expect Wide(a).times(Wide(b)).float() == a * b and Wide(a).over(Wide(b)).float() == a / b
  expect Wide(a).plus(Wide(b)).float() == a + b and Wide(a + b).minus(Wide(b)).float() == a + b - b
  expect Wide(a).pow(0.3).float() == a.pow(0.3) and Wide(a).is_under(Wide(b)) == (a < b)
}

type Log = Int where -1400 <= it <= 1400

// The same number can be had as one shift, or as a product of floats.
fn each_form(log: F64) -> Wide {
  half = Wide((log / 2.0).exp())
  each(Wide.exp(log), half.times(half), Wide.exp(log + 705.0).times(Wide((-705.0).exp())))
}

test "numbers of any size follow the rules of logarithms" (first: Log, second: Log) {
  (x, y) = (F64(first), each(F64(second), F64(first)) + 0.5)
  (a, b) = (each_form(x), each_form(y))
  expect a.times(b).ln().is_near(x + y, 1e-11) and a.over(b).ln().is_near(x - y, 1e-11)
  expect a.pow(2.5).ln().is_near(2.5 * x, 1e-11) and a.is_under(b) == (x < y)

  (top, gap) = (max(x, y), (x - y).abs())
  expect a.plus(b).ln().is_near(top + (-gap).exp().log1p(), 1e-11)
  expect (if x < y { b.minus(a) } else { a.minus(b) }).ln()
    .is_near(top + (-(-gap).exp()).log1p(), 1e-11)
  expect a.log1p().is_near(max(x, 0.0) + (-x.abs()).exp().log1p(), 1e-11)
}

test "a sum may pass the largest float and come back" {
  expect Wide(1e308).plus(Wide(1e308)).float() == forever
  expect Wide(1e308).plus(Wide(1e308)).over(Wide(1e308)).float().is_near(2.0, 1e-11)
}

test "zero and infinity give no NaN" (number: NonNegative) {
  a = each(Wide(0.0), Wide(forever), Wide(number), Wide.exp(800.0), Wide.exp(-800.0))
  b = each(Wide(0.0), Wide(forever), Wide(number), Wide.exp(800.0), Wide.exp(-800.0))
  expect [a.times(b), a.over(b), a.plus(b), a.plus(b).minus(b), a.pow(forever)].all(
    result => result.float() >= 0.0
  )
  expect Wide(0.0).times(a).float() == 0.0 and a.times(Wide(0.0)).float() == 0.0
}
