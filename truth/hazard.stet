// Hazard curves, the risk that they accumulate, and its inverse.

import math
import ../common/numbers { Finite, NonNegative, Positive, forever }
import ../common/search { first_age }

// The risk of an event at each age, per unit of time, among those who haven't had it yet.
pub type Hazard =
  | constant(rate: NonNegative)
  // Survival is exp(-(age / scale)^shape). The risk rises with age if the shape is over 1.
  | weibull(shape: Positive, scale: Positive)
  // The risk is rate * exp(growth * age). If growth is negative, some never have the event.
  | gompertz(rate: Positive, growth: Finite)
  // Survival is 1 / (1 + (age / median)^shape).
  | log_logistic(shape: Positive, median: Positive)
  // The logarithm of the age is normal, with standard deviation sigma.
  | log_normal(median: Positive, sigma: Positive)
  // Each point's rate holds until the next point, as in a life table.
  | steps(Points)
  // Straight lines join the points, and the last rate holds from then on.
  | lines(Points)
  // The risks add up. A falling curve and a rising one make a bathtub.
  | sum(List<Hazard>)

pub data Point { age: NonNegative, rate: NonNegative }

pub type Points = List<Point>
  where it.size > 0 and it[0].age == 0.0, "must start at age 0",
    every i in 1..it.size { it[i - 1].age < it[i].age }, "must be in order of age"

// Returns the area under the curve from birth to this age, which may be infinite. The chance of
// getting that far without the event is exp(-area).
pub fn Hazard.accumulated(self, age: F64) -> F64 {
  require age >= 0.0

  match self {
    :constant(rate) => product(rate, age)
    :weibull(shape, scale) => (age / scale).pow(shape)
    :gompertz(rate, growth) => rate * grown(growth, age)
    :log_logistic(shape, median) => log1p_exp(shape * (age / median).ln())
    :log_normal(median, sigma) => normal_risk((age / median).ln() / sigma)
    :steps(points) => area_under(points, 0.0, age, is_sloped: false)
    :lines(points) => area_under(points, 0.0, age, is_sloped: true)
    :sum(parts) => math.sum_of(parts, part => part.accumulated(age))
  }
}

// Returns the first age by which this much risk has accumulated, or infinity if it never does.
pub fn Hazard.age_at(self, risk: F64) -> F64 {
  require risk >= 0.0

  if risk == 0.0 { return 0.0 }
  match self {
    :constant(rate) => if rate == 0.0 { forever } else { risk / rate }
    :weibull(shape, scale) => scale * risk.pow(1.0 / shape)
    :gompertz(rate, growth) => time_to_grow(growth, risk / rate)
    :log_logistic(shape, median) => median * (ln_expm1(risk) / shape).exp()
    :steps(points) => age_with_area(points, 0.0, risk, is_sloped: false)
    :lines(points) => age_with_area(points, 0.0, risk, is_sloped: true)
    :log_normal(_, _) | :sum(_) => first_age(0.0, forever, age => @accumulated(age) >= risk)
  }
}

// Returns the area under the curve between two ages. If they're close, or the curve has faded, that
// would be lost in the rounding of its area from birth, and yet an effect may scale it up again.
internal fn Hazard.accumulated_between(self, from: F64, until: F64) -> F64 {
  match self {
    :constant(rate) => product(rate, until - from)
    :weibull(shape, scale) => @area_gained(from, until, scale, x => shape * (shape * x).exp())
    :log_logistic(shape, median) =>
      @area_gained(from, until, median, x => shape / (1.0 + (-shape * x).exp()))
    :log_normal(median, sigma) =>
      @area_gained(from, until, median, x => normal_rate(x / sigma) / sigma)
    :gompertz(rate, growth) => product((growth * from).exp(), rate * grown(growth, until - from))
    :steps(points) => area_under(points, from, until, is_sloped: false)
    :lines(points) => area_under(points, from, until, is_sloped: true)
    :sum(parts) => math.sum_of(parts, part => part.accumulated_between(from, until))
  }
}

// Subtracts one area from birth from the other, unless too few digits would be left. Then the curve
// is nearly straight, and its `slope` is used: the area for each unit of ln(age / center).
fn Hazard.area_gained(self, from: F64, until: F64, center: F64, slope: fn(F64) -> F64) -> F64 {
  (before, through) = (@accumulated(from), @accumulated(until))
  if before <= 0.99999 * through { return through - before }

  width = ((until - from) / from).log1p()
  product(width, slope((from / center).ln() + width / 2.0))
}

// The inverse of `accumulated_between`, for a risk that's over 0.
internal fn Hazard.age_after(self, from: F64, risk: F64) -> F64 {
  match self {
    :gompertz(rate, growth) => from + time_to_grow(growth, risk / (growth * from).exp() / rate)
    :steps(points) => age_with_area(points, from, risk, is_sloped: false)
    :lines(points) => age_with_area(points, from, risk, is_sloped: true)
    :sum(_) => first_age(from, forever, age => @accumulated_between(from, age) >= risk)
    :constant(_) | :weibull(_, _) | :log_logistic(_, _) | :log_normal(_, _) =>
      @age_at(@accumulated(from) + risk)
  }
}

// The part of a curve from one of its points to the next. The last piece is flat, and never ends.
data Piece { from: F64, until: F64, first_rate: F64, last_rate: F64 }

fn piece_at(points: [Point], index: Int, is_sloped: Bool) -> Piece {
  point = points[index]
  flat = Piece { from: point.age, until: forever, first_rate: point.rate, last_rate: point.rate }
  next = points.get(index + 1) else return flat
  Piece { ..flat, until: next.age, last_rate: if is_sloped { next.rate } else { point.rate } }
}

fn Piece.area_to(self, age: F64) -> F64 {
  time = age - @from
  if @first_rate == @last_rate { return product(@first_rate, time) }
  time * (@first_rate + (@last_rate - @first_rate) * (time / (@until - @from) / 2.0))
}

// Cuts off any part of the piece that comes before this age.
fn Piece.after(self, age: F64) -> Piece {
  if age <= @from { return self }
  rate = @first_rate + (@last_rate - @first_rate) * ((age - @from) / (@until - @from))
  Piece { ..self, from: age, first_rate: rate }
}

fn last_passed(points: [Point], age: F64) -> Int {
  points.partition_point(point => point.age <= age) - 1
}

fn area_under(points: [Point], from: F64, until: F64, is_sloped: Bool) -> F64 {
  var area = 0.0
  for index in last_passed(points, from)..points.size {
    if points[index].age >= until { break }
    piece = piece_at(points, index, is_sloped).after(from)
    area += piece.area_to(min(until, piece.until))
  }

  area
}

// The inverse of `area_under`. It adds up the pieces in the same order, so that they round alike.
fn age_with_area(points: [Point], from: F64, area: F64, is_sloped: Bool) -> F64 {
  var before = 0.0
  for index in last_passed(points, from)..points.size {
    piece = piece_at(points, index, is_sloped).after(from)
    through = before + piece.area_to(piece.until)
    if through >= area {
      return first_age(piece.from, piece.until, age => before + piece.area_to(age) >= area)
    }

    before = through
  }

  forever
}

// Returns -ln of the chance that a standard normal number is over z.
fn normal_risk(z: F64) -> F64 {
  tail = (z.abs() / 2.0.sqrt()).erfc() / 2.0
  if z < 0.0 { return -(-tail).log1p() }
  if z < 35.0 { return -tail.ln() }

  // The tail soon underflows, so this uses its asymptotic series (Abramowitz and Stegun 26.2.12).
  z * z / 2.0 + (z * math.tau.sqrt()).ln() - tail_correction(z).log1p()
}

// The derivative of `normal_risk`.
fn normal_rate(z: F64) -> F64 {
  if z >= 35.0 { return z / (1.0 + tail_correction(z)) }
  (normal_risk(z) - z * z / 2.0).exp() / math.tau.sqrt()
}

fn tail_correction(z: F64) -> F64 {
  w = 1.0 / (z * z)
  w * (-1.0 + w * (3.0 + w * (-15.0 + w * 105.0)))
}

// Zero times infinity is zero here, and not NaN, as a rate of zero adds no risk in any time.
internal fn product(a: F64, b: F64) -> F64 {
  if a == 0.0 or b == 0.0 { 0.0 } else { a * b }
}

// Returns the integral of exp(growth * t) from 0 to this time.
fn grown(growth: F64, time: F64) -> F64 {
  if is_negligible(growth, time) { time } else { (growth * time).expm1() / growth }
}

// The inverse of `grown`.
fn time_to_grow(growth: F64, area: F64) -> F64 {
  if is_negligible(growth, area) { return area }
  if growth * area <= -1.0 { forever } else { (growth * area).log1p() / growth }
}

// Whether exp(growth * time) rounds to 1. The product may then have lost its digits to underflow.
fn is_negligible(growth: F64, time: F64) -> Bool {
  growth == 0.0 or (growth * time).abs() < F64.epsilon() / 4.0
}

// Returns ln(1 + exp(x)), without overflow.
fn log1p_exp(x: F64) -> F64 {
  if x > 0.0 { x + (-x).exp().log1p() } else { x.exp().log1p() }
}

// Returns ln(exp(x) - 1), without overflow.
fn ln_expm1(x: F64) -> F64 { x + (-(-x).expm1()).ln() }
