// Hazard curves, the risk that they accumulate, and its inverse.

import ../common/numbers { Finite, NonNegative, Positive, forever }

// The risk of an event at each age, per unit of time, among those who haven't had it yet.
pub type Hazard =
  | constant(rate: NonNegative)
  // Survival is exp(-(age / scale)^shape). The risk rises with age if the shape is over 1.
  | weibull(shape: Positive, scale: Positive)
  // The risk is rate * exp(growth * age). If growth is negative, some never have the event.
  | gompertz(rate: Positive, growth: Finite)
  // Survival is 1 / (1 + (age / median)^shape).
  | log_logistic(shape: Positive, median: Positive)

// Returns the area under the curve from birth to this age, which may be infinite. The chance of
// getting that far without the event is exp(-area).
pub fn Hazard.accumulated(self, age: F64) -> F64 {
  require age >= 0.0

  match self {
    :constant(rate) => flat_area(rate, age)
    :weibull(shape, scale) => (age / scale).pow(shape)
    :gompertz(rate, growth) => rate * grown(growth, age)
    :log_logistic(shape, median) => log1p_exp(shape * (age / median).ln())
  }
}

// Returns the first age by which this much risk has accumulated, or infinity if it never does.
pub fn Hazard.age_at(self, risk: F64) -> F64 {
  require risk >= 0.0

  if risk == 0.0 { return 0.0 }
  match self {
    :constant(rate) => if rate == 0.0 { forever } else { risk / rate }
    :weibull(shape, scale) => scale * risk.pow(1.0 / shape)
    :gompertz(rate, growth) => time_to_grow(growth, risk / rate)
    :log_logistic(shape, median) => median * (ln_expm1(risk) / shape).exp()
  }
}

// A rate of zero adds no risk even over an infinite time, where the product would be NaN.
fn flat_area(rate: F64, time: F64) -> F64 {
  if rate == 0.0 { 0.0 } else { rate * time }
}

// Returns the integral of exp(growth * t) from 0 to this time.
fn grown(growth: F64, time: F64) -> F64 {
  if is_negligible(growth, time) { time } else { (growth * time).expm1() / growth }
}

// The inverse of `grown`.
fn time_to_grow(growth: F64, area: F64) -> F64 {
  if is_negligible(growth, area) { return area }
  if growth * area <= -1.0 { forever } else { (growth * area).log1p() / growth }
}

// Whether exp(growth * time) rounds to 1. The product may then have lost its digits to underflow.
fn is_negligible(growth: F64, time: F64) -> Bool {
  growth == 0.0 or (growth * time).abs() < F64.epsilon() / 4.0
}

// Returns ln(1 + exp(x)), without overflow.
fn log1p_exp(x: F64) -> F64 {
  if x > 0.0 { x + (-x).exp().log1p() } else { x.exp().log1p() }
}

// Returns ln(exp(x) - 1), without overflow.
fn ln_expm1(x: F64) -> F64 { x + (-(-x).expm1()).ln() }
