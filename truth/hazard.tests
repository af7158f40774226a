import math
import ../common/numbers { forever }
import ./curve { Curve }
import ./points { Point }

const drawn: Points = [
  Point { age: 0.0, rate: 0.5 },
  Point { age: 1.5, rate: 0.1 },
  Point { age: 3.0, rate: 0.9 },
  Point { age: 6.0, rate: 0.2 },
]

const samples: List<Hazard> = [
  :constant(0.3),
  :weibull(shape: 2.5, scale: 4.0),
  :weibull(shape: 0.5, scale: 4.0),
  :gompertz(rate: 0.01, growth: 0.4),
  :gompertz(rate: 0.5, growth: -0.2),
  :gompertz(rate: 0.5, growth: 0.0),
  :log_logistic(shape: 3.0, median: 2.0),
  :log_normal(median: 2.0, sigma: 0.8),
  :steps(drawn),
  :lines(drawn),
  :sum([:weibull(shape: 0.5, scale: 9.0), :constant(0.02), :gompertz(rate: 0.001, growth: 0.7)]),
]

// The textbook formula for each curve's height. It shares no code with the areas that it checks.
fn height(hazard: Hazard, age: F64) -> F64 {
  match hazard {
    :constant(rate) => rate
    :weibull(shape, scale) => shape / scale * (age / scale).pow(shape - 1.0)
    :gompertz(rate, growth) => rate * (growth * age).exp()
    :log_logistic(shape, median) => {
      odds = (age / median).pow(shape)
      shape / age * odds / (1.0 + odds)
    }
    :log_normal(median, sigma) => {
      z = (age.ln() - median.ln()) / sigma
      density = (-z * z / 2.0).exp() / (age * sigma * math.tau.sqrt())
      density / (0.5 - 0.5 * (z / 2.0.sqrt()).erf())
    }
    :steps(points) => points[points.count(point => point.age <= age) - 1].rate
    :lines(points) => {
      passed = points.count(point => point.age <= age)
      left = points[passed - 1]
      right = points.get(passed) else return left.rate
      (left.rate * (right.age - age) + right.rate * (age - left.age)) / (right.age - left.age)
    }
    :sum(parts) => math.sum_of(parts, part => height(part, age))
  }
}

test "accumulated risk is the area under the curve" {
  hazard = samples[each(0..samples.size)]
  expect hazard.accumulated(0.0) == 0.0

  var area = hazard.accumulated(0.5)
  for step in 500..8000 {
    area += height(hazard, (F64(step) + 0.5) / 1000.0) / 1000.0
    expect hazard.accumulated(F64(step + 1) / 1000.0).is_near(area, 1e-6)
  }
}

test "age_at undoes accumulated" {
  hazard = samples[each(0..samples.size)]
  for age in [1e-3, 0.5, 1.0, 2.25, 7.0, 30.0] {
    expect hazard.age_at(hazard.accumulated(age)).is_near(age, age * 1e-11)
  }
}

// The same curve, on a clock that ticks this many times as often.
fn in_ticks(hazard: Hazard, ticks: F64) -> Hazard {
  match hazard {
    :constant(rate) => :constant(rate / ticks)
    :weibull(shape, scale) => :weibull(shape, scale * ticks)
    :gompertz(rate, growth) => :gompertz(rate / ticks, growth / ticks)
    :log_logistic(shape, median) => :log_logistic(shape, median * ticks)
    :log_normal(median, sigma) => :log_normal(median * ticks, sigma)
    :steps(points) => :steps(points.map(p => Point { age: p.age * ticks, rate: p.rate / ticks }))
    :lines(points) => :lines(points.map(p => Point { age: p.age * ticks, rate: p.rate / ticks }))
    :sum(parts) => :sum(parts.map(part => in_ticks(part, ticks)))
  }
}

test "the unit of time makes no difference" {
  hazard = samples[each(0..samples.size)]
  ticks = each(1e-100, 1e-9, 1e9, 1e100)
  for age in [1e-3, 0.5, 2.25, 30.0] {
    risk = hazard.accumulated(age)
    expect in_ticks(hazard, ticks).accumulated(age * ticks).is_near(risk, risk * 1e-11)
    expect (in_ticks(hazard, ticks).age_at(risk) / ticks).is_near(age, age * 1e-11)
  }
}

test "a slow growth still counts" {
  // By its series, the area is age + growth * age^2 / 2, and then terms too small to show.
  expect Hazard.gompertz(1.0, 1e-12).accumulated(1.0).is_near(1.0 + 5e-13, 1e-15)
  expect Hazard.gompertz(1.0, 1e-12).age_at(1.0).is_near(1.0 - 5e-13, 1e-15)
}

test "tiny and huge risks keep their precision" {
  expect Hazard.gompertz(1.0, 1e-300).age_at(1e-30) == 1e-30
  expect Hazard.gompertz(1.0, 1e-300).accumulated(1e-30) == 1e-30
  expect Hazard.log_logistic(2.0, 1.0).age_at(1e-20).is_near(1e-10, 1e-22)
  expect Hazard.log_logistic(100.0, 1.0).age_at(1000.0).is_near(F64(10).exp(), 1e-9)
  expect Hazard.log_logistic(100.0, 1.0).accumulated(F64(10).exp()).is_near(1000.0, 1e-9)
}

test "a risk that's never reached has no age" {
  fading = Hazard.gompertz(rate: 0.5, growth: -0.25)
  expect fading.accumulated(forever) == 2.0
  expect fading.age_at(1.99) < forever and fading.age_at(2.0) == forever
  expect Hazard.constant(0.0).accumulated(forever) == 0.0
  expect Hazard.constant(0.0).age_at(0.1) == forever
}

test "nothing happens where a drawn curve is zero" {
  window: Points = [
    Point { age: 0.0, rate: 0.0 },
    Point { age: 2.0, rate: 1.0 },
    Point { age: 3.0, rate: 0.0 },
  ]

  steps = Hazard.steps(window)
  expect steps.accumulated(2.0) == 0.0 and steps.accumulated(forever) == 1.0
  expect steps.age_at(1e-300) > 2.0 and steps.age_at(1.0) == 3.0 and steps.age_at(1.01) == forever
  expect Hazard.lines(window).accumulated(forever) == 1.5
  expect Hazard.lines(window).age_at(1.51) == forever
}

test "points must start at birth and be in order" {
  expect Points.of([]) is none
  expect Points.of([drawn[1]]) is none
  expect Points.of([drawn[0], drawn[2], drawn[1]]) is none
  expect Points.of([drawn[0], drawn[1], drawn[1]]) is none
}

test "no curve gives a NaN or a negative number" (hazard: Hazard, number: NonNegative) {
  for x in [0.0, number, forever] {
    expect hazard.accumulated(x) >= 0.0 and hazard.age_at(x) >= 0.0
  }
}

test "a curve that's measured from a later age has the same areas" {
  hazard = samples[each(0..samples.size)]
  from = each(0.0, 0.5, 1.5, 2.25, 6.5)
  until = from + each(0.25, 1.5, 9.0)
  area = hazard.accumulated(until) - hazard.accumulated(from)
  expect Curve(hazard).area_between(from, until).float().is_near(area, 1e-12)
  expect Curve(hazard).age_after(from, Wide(area)).is_near(until, 1e-11)
}
