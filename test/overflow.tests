// Curves, effects and rates so large or small that a float overflows or underflows on the way to an
// ordinary risk.

import lifetimes { Cause, Dropout, Effect, Hazard, History, Model, Plan, Point, Study, Trait }
import math
import random
import ../common/statistics { is_share_near }
import ./helpers { cohort_of, expect_lives, exposed, step_at }

// Returns ln of the area from birth, by the textbook's formulas in logarithms. A drawn curve has
// two points here, and is zero at the first.
fn log_area(hazard: Hazard, age: F64) -> F64 {
  match hazard {
    :constant(rate) => rate.ln() + age.ln()
    :weibull(shape, scale) => shape * (age.ln() - scale.ln())
    :gompertz(rate, growth) if growth * age < 1e-20 => rate.ln() + age.ln()
    :gompertz(rate, growth) =>
      rate.ln() - growth.ln() + growth * age + (-(-growth * age).expm1()).ln()
    :log_logistic(shape, median) => {
      x = shape * (age.ln() - median.ln())
      if x < -40.0 { x } else if x > 40.0 { x.ln() } else { x.exp().log1p().ln() }
    }
    :log_normal(median, sigma) => {
      z = (age.ln() - median.ln()) / sigma
      if z < -8.0 {
        log_tail(-z)
      } else if z > 0.0 {
        (-log_tail(z)).ln()
      } else {
        (-(-log_tail(-z).exp()).log1p()).ln()
      }
    }
    :steps(points) => points[1].rate.ln() + max(age - points[1].age, 0.0).ln()
    :lines(points) => {
      Point { age: top, rate } = points[1]
      rate.ln()
        + if age < top { 2.0 * age.ln() - top.ln() - 2.0.ln() } else { (age - top / 2.0).ln() }
    }
    :sum(parts) => {
      logs = parts.map(part => log_area(part, age))
      top = logs.max() else panic("the sum has parts")
      if top.is_finite() { top + math.sum_of(logs, log => (log - top).exp()).ln() } else { top }
    }
  }
}

// Returns ln of the chance that a standard normal number is over z, by Laplace's continued
// fraction.
fn log_tail(z: F64) -> F64 {
  if z < 8.0 { return ((z / 2.0.sqrt()).erfc() / 2.0).ln() }
  var fraction = z
  for level in reverse 1..=20 { fraction = z + F64(level) / fraction }
  -z * z / 2.0 - fraction.ln() - math.tau.ln() / 2.0
}

fn between(edit rng: random.Rng, low: F64, high: F64) -> F64 { low + (high - low) * rng.float() }

// Returns a curve of this kind that's still rising at this age. Its numbers may be of any size.
fn any_curve(edit rng: random.Rng, kind: Int, age: F64) -> Hazard {
  size = between(edit rng, -740.0, 705.0).exp()
  other = between(edit rng, -700.0, 700.0).exp()
  shape = between(edit rng, -3.0, 1.0).exp()
  match kind {
    0 => :constant(size)
    1 => :weibull(shape, size)
    2 => :gompertz(size, between(edit rng, 1.0, 2000.0) / age)
    3 => :log_logistic(shape, size)
    4 => :log_normal(size, 20.0 * shape)
    5 => step_at(age / 2.0, after: size)
    6 => :lines([Point { age: 0.0, rate: 0.0 }, Point { age: other, rate: size }])
    else => :sum([any_curve(edit rng, rng.below(7), age), any_curve(edit rng, rng.below(7), age)])
  }
}

// Expects the curve, scaled by exp of this much, to reach the tolerance within a billionth of the
// age.
fn expect_reached(hazard: Hazard, log_scale: F64, tolerance: F64, age: F64) {
  target = tolerance.ln() - log_scale
  if age > 1e-307 {
    expect log_area(hazard, min(age, 1e308) * (1.0 - 1e-9)) <= target + 1e-11
  }

  if age < 1e308 {
    expect log_area(hazard, max(age, 1e-307) * (1.0 + 1e-9)) >= target - 1e-11
  }
}

// The second effect does nothing, but splits the curve at this time.
fn scaling(log_scale: F64, split: F64) -> List<Effect> {
  [
    Effect { trait: "dose", ratio: log_scale.exp() },
    Effect { trait: "dose", ratio: 1.0, from: split },
  ]
}

fn model_of(take hazard: Hazard, take effects: List<Effect> = []) -> Model {
  Model {
    causes: [Cause { name: "a", hazard, effects }],
    traits: [Trait { name: "dose", source: :chance(1.0) }],
  }
}

fn life_in(model: Model, seed: Int) -> F64 { model.draw(1, seed).subjects[0].lifetime() }

test "a cause strikes where its risk reaches the tolerance, however large or small its numbers" (
  seed: Int,
) {
  kind = each(0..8)
  tolerance = life_in(model_of(:constant(1.0)), seed)
  var rng = random.new(seed)
  for _ in 0..10 {
    age = between(edit rng, -690.0, 690.0).exp()
    hazard = any_curve(edit rng, kind, age)
    log_scale = (-log_area(hazard, age)).clamp(-704.0, 704.0)
    effects = scaling(log_scale, split: age * between(edit rng, 0.99, 1.01))
    expect_reached(hazard, log_scale, tolerance, life_in(model_of(hazard, effects), seed))

    // A trait that switches on uses this.
    expect_reached(hazard, 0.0, tolerance, hazard.age_at(tolerance))
  }
}

test "so does dropout, and its chance of staying agrees" (seed: Int) {
  kind = each(0..8)
  cohort = model_of(:constant(0.0)).draw(1, seed)
  plan = Plan { end: :at_age(F64.max_value()), dropout: Dropout { rate: 1.0 } }
  tolerance = Study(cohort, plan).records[0].outcome.lower()
  var rng = random.new(seed)
  for round in 0..10 {
    age = between(edit rng, -690.0, 690.0).exp()
    curve = any_curve(edit rng, kind, age)
    log = log_area(curve, age)

    // The rate makes up for the curve, by itself or with an effect.
    log_effect = if round % 2 == 0 { 0.0 } else { (-log / 2.0).clamp(-704.0, 704.0) }
    rate = (-log - log_effect).clamp(-740.0, 705.0).exp()
    effects = if round % 2 == 0 {
      []
    } else {
      scaling(log_effect, split: age * between(edit rng, 0.99, 1.01))
    }

    study = Study(cohort, Plan { ..plan, dropout: Dropout { rate, curve, effects } })
    log_scale = rate.ln() + log_effect
    expect_reached(curve, log_scale, tolerance, study.records[0].outcome.lower())
    expect study.chance_of_staying(0, age).is_near((-(log + log_scale).exp()).exp(), 1e-9)
  }
}

test "a curve that fades past the smallest float can be scaled back up" {
  // From 800 on, the risk is 20 * exp(800 - age).
  effects: List<Effect> = [
    Effect { trait: "dose", ratio: 1e-305, until: 800.0 },
    Effect { trait: "dose", ratio: 20.0 * (800.0 - 1e290.ln()).exp(), from: 800.0 },
  ]

  tolerance = life_in(model_of(:constant(1.0)), 1)
  life = life_in(model_of(:gompertz(rate: 1e290, growth: -1.0), effects), 1)
  expect life.is_near(800.0 - (-tolerance / 20.0).log1p(), 1e-9)
}

test "a steep curve that's scaled far down strikes where it should" {
  hazard = Hazard.gompertz(rate: 1e-10, growth: 1.0)
  effect = Effect { trait: "x", ratio: 1.0.exp() }
  expect_lives(cohort_of(hazard, History { initial: -680.0 }, [effect], count: 3), [
    701.582377, 703.365303, 703.621311,
  ])
  expect_lives(cohort_of(hazard, History { initial: -690.0 }, [effect], count: 3), [
    711.582377, 713.365303, 713.621311,
  ])
}

test "a sum that fades is scaled back up" {
  hazard = Hazard.sum([:constant(0.0), step_at(1.0, before: 1e20, after: 1e-20)])
  effects: List<Effect> = [
    Effect { trait: "x", ratio: 1e-40, until: 1.0 },
    Effect { trait: "x", ratio: 1e20, from: 1.0 },
  ]

  expect_lives(cohort_of(hazard, exposed, effects, count: 3), [1.236106, 2.404179, 2.813865])
}

test "a rate may make up for the largest and smallest effects" {
  // The risk by the end is 1, though it can't be worked out in just any order.
  (rate, ratio, time) = each((1e-310, 1e306, 1e4), (1e302, 1e-306, 1e4))
  dropout = Dropout { rate, effects: [Effect { trait: "x", ratio }] }
  study = Study(cohort_of(history: exposed, count: 2000), Plan { end: :after(time), dropout })

  expect study.chance_of_staying(0, time).is_near((-1.0).exp(), 1e-9)
  expect is_share_near(study.records.count(r => r.outcome is :outlasted(_)), 2000, (-1.0).exp())
}

test "dropout can be tuned on a curve that overflows" {
  // Everyone fails at 760, when the curve's area is exp(760). The effect takes off exp(-700).
  cohort = cohort_of(step_at(760.0, after: 1e300), exposed, count: 1000)
  effect = Effect { trait: "x", ratio: (-700.0).exp() }
  plan = Plan {
    end: :after(800.0),
    dropout: Dropout { curve: :gompertz(1.0, 1.0), effects: [effect] },
  }

  study = Study.tuned(cohort, plan, 0.5)
  expect study.unfinished() == 500
  expect study.plan.dropout.rate.ln().is_near(2.0.ln().ln() - 60.0, 0.2)
}
