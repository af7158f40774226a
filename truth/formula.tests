// hazard.tests compares each formula's area with its height, and with its inverse.

test "the log-normal's far tail goes on smoothly" {
  expect normal_risk(far_tail).is_near(normal_risk(far_tail.nextafter(0.0)), 1e-11)
  expect normal_slope(far_tail, 1.0)
    .float()
    .is_near(normal_slope(far_tail.nextafter(0.0), 1.0).float(), 1e-10)
  expect normal_risk(40.0).is_near(804.608442013754, 1e-9)
  expect normal_risk(-10.0).is_near(7.619853024160527e-24, 1e-36)
}

test "a growth that overflows, of a rate that underflows, gives no NaN" {
  expect Formula.gompertz(rate: 5e-324, growth: 1.0).area_between(710.0, 710.25).float() >= 0.0
}
