// The hazards that are given by a formula: the area under each, and its inverse.

import math
import ../common/numbers { forever }
import ../common/search { first_age_with_area }
import ../common/wide { Wide }

// These mean what a Hazard's cases of the same names do.
pub type Formula =
  | constant(rate: F64)
  | weibull(shape: F64, scale: F64)
  | gompertz(rate: F64, growth: F64)
  | log_logistic(shape: F64, median: F64)
  | log_normal(median: F64, sigma: F64)

// Each formula below switches to another where a float would overflow or lose digits. Both are
// accurate on either side of a switch, so no two of these limits have to agree. But moving one
// changes the last digits of what a seed draws.

// Subtracting two areas that are closer than this loses five digits or more, an error of 1e-11.
// Going by the slope at the middle is off by about the square of the gap, which is as much here.
const nearly_equal = 0.99999

// 1 + exp(-x) rounds to 1 from about 37 on. So beyond this, ln(1 + exp(x)) is just x or exp(x).
const far_logit = 40.0

// exp(area) - 1 rounds to the area under about 1e-16. Any limit will do that's between that and
// 1e-308, where a float starts to lose digits.
const tiny_area = 1e-20

// The normal's tail underflows past z = 37.5. Its asymptotic series takes over just before, where
// the first term that it leaves out is 3e-13. The area and its slope share this limit, since
// neither may use the series much sooner, nor the plain tail much later.
const far_tail = 35.0

// z * z overflows past 1e154, and from about 1e9 it's all that counts in the series.
const huge_z = 1e100

// exp overflows past 709.8, and long before that it makes no difference to subtract 1.
const huge_power = 700.0

// Returns the area under the curve between two ages. If they're close, or the curve has faded, that
// would be lost in the rounding of its area from birth, and yet an effect may scale it up again.
pub inline fn Formula.area_between(self, from: F64, until: F64) -> Wide {
  match self {
    :constant(rate) => Wide(rate).times(Wide(until - from))
    :weibull(shape, scale) => area_gained(
      from,
      until,
      scale,
      area: ratio => ratio.pow(shape),
      slope: ratio => ratio.pow(shape).times(Wide(shape)),
    )
    :gompertz(rate, growth) =>
      growth_factor(growth, from).times(Wide(rate)).times(growth_integral(growth, until - from))
    :log_logistic(shape, median) => area_gained(
      from,
      until,
      median,
      area: ratio => logistic_area(ratio.ln(), shape),
      slope: ratio => Wide(shape).over(Wide(1.0).plus(Wide.exp(-shape * ratio.ln()))),
    )
    :log_normal(median, sigma) => area_gained(
      from,
      until,
      median,
      area: ratio => normal_area(ratio.ln(), sigma),
      slope: ratio => normal_slope(ratio.ln(), sigma),
    )
  }
}

// The inverse of `area_between`, for an area that's over 0.
pub inline fn Formula.age_after(self, from: F64, area: Wide) -> F64 {
  match self {
    :constant(rate) => if rate == 0.0 { forever } else { from + area.over(Wide(rate)).float() }
    :weibull(shape, scale) => @from_birth(from, area).pow(1.0 / shape).times(Wide(scale)).float()
    :gompertz(rate, growth) => from
      + time_of_growth_integral(growth, area.over(growth_factor(growth, from).times(Wide(rate))))
    :log_logistic(shape, median) =>
      Wide.exp(logistic_log_ratio(@from_birth(from, area), shape)).times(Wide(median)).float()
    :log_normal(_, _) =>
      first_age_with_area(0.0, @from_birth(from, area), age => @area_between(0.0, age))
  }
}

// Adds the area before this age to one that's measured from there.
inline fn Formula.from_birth(self, from: F64, area: Wide) -> Wide {
  if from == 0.0 { area } else { @area_between(0.0, from).plus(area) }
}

// This is for a curve whose area from birth depends on the ratio of the age to a center. It
// subtracts one such area from the other, unless too few digits would be left. Then the curve is
// nearly straight, and its `slope` is used, which is the area for each unit of ln(ratio).
inline fn area_gained(
  from: F64,
  until: F64,
  center: F64,
  area: fn(Wide) -> Wide,
  slope: fn(Wide) -> Wide,
) -> Wide {
  through = area(Wide(until).over(Wide(center)))
  if from == 0.0 { return through }

  ratio = Wide(from).over(Wide(center))
  before = area(ratio)
  if not through.times(Wide(nearly_equal)).is_under(before) { return through.minus(before) }

  width = Wide(until - from).over(Wide(from)).log1p()
  slope(ratio.times(Wide.exp(width / 2.0))).times(Wide(width))
}

// Returns ln(1 + ratio^shape).
fn logistic_area(log_ratio: F64, shape: F64) -> Wide {
  x = shape * log_ratio
  if x < -far_logit { return Wide.exp(x) }
  if x > far_logit { return Wide(shape).times(Wide(log_ratio)) }
  Wide(if x > 0.0 { x + (-x).exp().log1p() } else { x.exp().log1p() })
}

// The inverse of `logistic_area`.
fn logistic_log_ratio(area: Wide, shape: F64) -> F64 {
  x = area.float()
  if x < tiny_area { return area.ln() / shape }
  if x > far_logit { return area.over(Wide(shape)).float() }
  (x + (-(-x).expm1()).ln()) / shape
}

// Returns `normal_risk` of log_ratio / sigma, even where that's beyond a float.
inline fn normal_area(log_ratio: F64, sigma: F64) -> Wide {
  z = log_ratio / sigma
  if z < -far_tail { return Wide.exp(-normal_risk(-z)) }
  if z > huge_z {
    return Wide(log_ratio).over(Wide(sigma)).pow(2.0).times(Wide(0.5))
  }

  Wide(normal_risk(z))
}

// The derivative of `normal_area`.
fn normal_slope(log_ratio: F64, sigma: F64) -> Wide {
  z = log_ratio / sigma
  rate = if z < far_tail {
    Wide.exp(normal_risk(z) - z * z / 2.0).over(Wide(math.tau.sqrt()))
  } else {
    Wide(log_ratio / (1.0 + tail_correction(z))).over(Wide(sigma))
  }

  rate.over(Wide(sigma))
}

// Returns -ln of the chance that a standard normal number is over z.
fn normal_risk(z: F64) -> F64 {
  // This is the series in Abramowitz and Stegun, 26.2.12.
  if z >= far_tail {
    return z * z / 2.0 + (z * math.tau.sqrt()).ln() - tail_correction(z).log1p()
  }

  tail = (z.abs() / 2.0.sqrt()).erfc() / 2.0
  if z < 0.0 { -(-tail).log1p() } else { -tail.ln() }
}

fn tail_correction(z: F64) -> F64 {
  w = 1.0 / (z * z)
  w * (-1.0 + w * (3.0 + w * (-15.0 + w * 105.0)))
}

// Returns exp(growth * age).
inline fn growth_factor(growth: F64, age: F64) -> Wide {
  if age == 0.0 { Wide(1.0) } else { Wide.exp(growth * age) }
}

// Returns the integral of exp(growth * t) from 0 to this time.
inline fn growth_integral(growth: F64, time: F64) -> Wide {
  power = growth * time
  if growth == 0.0 or is_negligible(power) { return Wide(time) }
  (if power > huge_power { Wide.exp(power) } else { Wide(power.expm1().abs()) }).over(
    Wide(growth.abs())
  )
}

// The inverse of `growth_integral`.
inline fn time_of_growth_integral(growth: F64, area: Wide) -> F64 {
  change = area.times(Wide(growth.abs()))
  if is_negligible(change.float()) { return area.float() }
  if growth > 0.0 { return change.log1p() / growth }
  if change.float() >= 1.0 { forever } else { (-change.float()).log1p() / growth }
}

// Whether exp of this rounds to 1. It may then have lost its digits to underflow.
fn is_negligible(power: F64) -> Bool { power.abs() < F64.epsilon() / 4.0 }
