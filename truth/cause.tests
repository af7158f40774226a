import ../common/numbers { Finite, Positive }
import ./points { Point, Points }
import ./traits { Change }

fn risk_of(take hazard: Hazard, take effects: List<Effect>) -> Risk {
  Risk(Cause { name: "wear", hazard, effects }, ["load", "oil"])
}

fn steady(load: Finite, oil: Finite) -> List<History> {
  [History { initial: load }, History { initial: oil }]
}

test "each unit of a trait multiplies the risk by its ratio" {
  risk = risk_of(:constant(0.5), [
    Effect { trait: "load", ratio: 2.0 },
    Effect { trait: "oil", ratio: 0.1 },
  ])
  expect risk.strike_age(steady(0.0, 0.0), 1.0) == 2.0
  expect risk.strike_age(steady(3.0, 0.0), 1.0).is_near(0.25, 1e-14)
  expect risk.strike_age(steady(-1.0, 1.0), 1.0).is_near(40.0, 1e-12)
}

test "the risk that builds up by the strike is the tolerance" {
  risk = risk_of(:weibull(shape: 2.0, scale: 4.0), [
    Effect { trait: "load", ratio: 1.5 },
    Effect { trait: "oil", ratio: 0.2, from: 0.5, until: 2.5 },
    Effect { trait: "oil", ratio: 0.7, from: 2.0 },
  ])

  traits = [
    History {
      initial: 1.0,
      changes: [Change { age: 1.0, value: -2.0 }, Change { age: 3.0, value: 2.0 }],
    },
    History { initial: 1.0, changes: [Change { age: 3.0, value: 0.5 }] },
  ]

  // This adds up the same risk in small steps, from the words above.
  var total = 0.0
  for step in 0..5000 {
    age = (F64(step) + 0.5) / 1000.0
    load = if age < 1.0 { 1.0 } else if age < 3.0 { -2.0 } else { 2.0 }
    oil = if age < 3.0 { 1.0 } else { 0.5 }
    oil_ratio = (if 0.5 < age < 2.5 { 0.2 } else { 1.0 }) * (if age > 2.0 { 0.7 } else { 1.0 })
    total += age / 8.0 * 1.5.pow(load) * oil_ratio.pow(oil) / 1000.0
    expect risk.strike_age(traits, total).is_near(F64(step + 1) / 1000.0, 1e-9)
  }
}

test "a risk that fades may never strike, unless a trait raises it" {
  risk = risk_of(:gompertz(rate: 1.0, growth: -1.0), [Effect { trait: "load", ratio: 2.0 }])
  expect risk.strike_age(steady(0.0, 0.0), 1.5) == forever
  expect risk.strike_age(steady(1.0, 0.0), 1.5).is_near(4.0.ln(), 1e-14)
}

test "even a huge effect doesn't strike where the hazard is zero" {
  pause = Hazard.steps([
    Point { age: 0.0, rate: 0.1 },
    Point { age: 1.0, rate: 0.0 },
    Point { age: 5.0, rate: 0.1 },
  ])

  age = risk_of(pause, [Effect { trait: "load", ratio: 1e100, from: 2.0 }])
    .strike_age(steady(1.0, 0.0), 1.0)
  expect 5.0 < age < 5.000001
}

test "even a tolerance of zero needs some risk" {
  expect risk_of(:constant(0.0), []).strike_age([], 0.0) == forever
}

test "a risk that has faded still strikes if a trait makes up for it" {
  // From 40 on, the risk is 1e18 * exp(-age), which starts at 4.2.
  effect = Effect { trait: "load", ratio: 1e18, from: 40.0 }
  age = risk_of(:gompertz(rate: 1.0, growth: -1.0), [effect]).strike_age(steady(1.0, 0.0), 2.0)
  expect age.is_near(-((-40.0).exp() - 1e-18).ln(), 1e-12)
}

// An effect can make up for a hazard that has fallen by exp of this much.
type Fade = Int where 1 <= it <= 690

test "only the product of the hazard and the effects counts, however it's split" (fade: Fade) {
  from = F64(fade)
  faded = (-from).exp()
  fading = Hazard.gompertz(rate: 1.0, growth: -1.0)
  points: Points = [
    Point { age: 0.0, rate: 1.0 },
    Point { age: 0.5, rate: faded },
    Point { age: from, rate: faded },
    Point { age: from + 2.0, rate: 3.0 * faded },
  ]

  // Each curve, and its area over this much time after `from`, once it's scaled back up.
  time = each(0.25, 1.5)
  (hazard, area) = each(
    (fading, -(-time).expm1()),
    (Hazard.steps(points), time),
    (Hazard.lines(points), time + time * time / 2.0),
    (Hazard.sum([fading, :steps(points), :constant(faded)]), 2.0 * time - (-time).expm1()),
  )

  // The second effect does nothing, but starts a stretch between two of the points.
  risk = risk_of(hazard, [
    Effect { trait: "load", ratio: from.exp(), from },
    Effect { trait: "oil", ratio: 1.0, from: from + 1.0 },
  ])

  age = risk.strike_age(steady(1.0, 1.0), hazard.accumulated(from) + area)
  expect age.is_near(from + time, 1e-9)
}

test "nothing strikes at birth" (hazard: Hazard, load: History, ratio: Positive, tolerance: u8) {
  risk = risk_of(hazard, [Effect { trait: "load", ratio }])
  age = risk.strike_age([load, load], F64(tolerance) / 7.0) catch :too_large(_) { return }
  expect age > 0.0
}

test "traits may scale a risk by up to exp(705), either way" {
  sign = each(1.0, -1.0)
  risk = risk_of(:constant(1.0), [Effect { trait: "load", ratio: 1.0.exp() }])

  // No tolerance is as large as 37.
  expect risk.strike_age(steady(sign * 704.9, 0.0), 37.0)
    .ln()
    .is_near(37.0.ln() - sign * 704.9, 1e-9)
  expect risk.strike_age(steady(sign * 705.1, 0.0), 37.0) fails :too_large(_)
}

test "an effect that ends where it starts does nothing" {
  risk = risk_of(:constant(0.5), [Effect { trait: "load", ratio: 9.0, from: 1.0, until: 1.0 }])
  expect risk.strike_age(steady(1.0, 0.0), 1.0) == 2.0
}

test "an effect that makes no sense is refused" {
  expect risk_of(:constant(1.0), [Effect { trait: "laod", ratio: 2.0 }]) fails :unknown_trait(
    "laod"
  )
  expect risk_of(:constant(1.0), [
    Effect { trait: "oil", ratio: 2.0, from: 2.0, until: each(1.0, F64.nan()) },
  ]) fails :empty_range("the effect of oil on wear")

  risk = risk_of(:constant(1.0), [Effect { trait: "load", ratio: 10.0 }])
  expect risk.strike_age(steady(each(400.0, -400.0), 0.0), 1.0) fails :too_large(_)
}
