// Effects that last so short a time that subtracting two areas would lose their risk.

import lifetimes { Dropout, Effect, Hazard, Plan, Point, Points, Study }
import math
import ./helpers { cohort_of, expect_lives, exposed, lives }

test "an instant of high risk ends lives, and lengthens none" {
  hazard = Hazard.log_logistic(shape: 0.3, median: 1.0)
  instant = Effect { trait: "x", ratio: 1e20, from: 1.03, until: 1.0300000000000002 }
  plain = cohort_of(hazard, count: 3)
  expect_lives(plain, [0.012151, 42.152401, 233.462927])
  expect_lives(cohort_of(hazard, exposed, [instant], count: 3), [0.012151, 1.03, 1.03])
  for id, life in lives(cohort_of(hazard, exposed, [Effect { ..instant, ratio: 1e14 }], count: 3)) {
    expect life <= lives(plain)[id]
  }
}

// Each curve has its height at any age from 1 to 5, by the textbook's formula.
fn each_curve(age: F64) -> (Hazard, F64) {
  odds = age.pow(0.3)
  z = (age / 2.0).ln() / 3.0
  density = (-z * z / 2.0).exp() / (age * 3.0 * math.tau.sqrt())
  points: Points = [Point { age: 0.0, rate: 0.1 }, Point { age: 10.0, rate: 0.3 }]
  each(
    (Hazard.constant(0.07), 0.07),
    (:weibull(shape: 0.5, scale: 9.0), 0.5 / 9.0 / (age / 9.0).sqrt()),
    (:gompertz(rate: 0.01, growth: 0.3), 0.01 * (0.3 * age).exp()),
    (:log_logistic(shape: 0.3, median: 1.0), 0.3 / age * odds / (1.0 + odds)),
    (:log_normal(median: 2.0, sigma: 3.0), density / ((z / 2.0.sqrt()).erfc() / 2.0)),
    (:steps(points), 0.1),
    (:lines(points), 0.1 + 0.02 * age),
    (:sum([:constant(0.07), :weibull(shape: 2.0, scale: 10.0)]), 0.07 + 0.02 * age),
  )
}

type Place = Int where 0 <= it < 4000
type Doublings = Int where 0 <= it <= 32

test "a short effect adds just its share of risk, to a cause or to dropout" (
  place: Place,
  doublings: Doublings,
) {
  // It lasts from one float's width to a few millionths, and adds a risk of 0.5.
  from = 1.0 + F64(place) / 1000.0
  until = from + (from.nextafter(9.0) - from).ldexp(doublings)
  (hazard, height) = each_curve((from + until) / 2.0)
  effect = Effect { trait: "x", ratio: 1.0 + 0.5 / height / (until - from), from, until }

  plain = lives(cohort_of(hazard, count: 10))
  for id, life in lives(cohort_of(hazard, exposed, [effect], count: 10)) {
    expect life <= plain[id] * (1.0 + 1e-12)

    left = hazard.accumulated(plain[id]) - 0.5
    expected = if plain[id] <= from { plain[id] } else { max(from, hazard.age_at(max(left, 0.0))) }
    expect life.is_near(expected, expected * 1e-8 + (until - from))
  }

  dropout = Dropout { rate: 1.0, curve: hazard, effects: [effect] }
  study = Study(cohort_of(history: exposed), Plan { end: :after(9.0), dropout })
  expect study.chance_of_staying(0, 6.0).is_near((-hazard.accumulated(6.0) - 0.5).exp(), 1e-9)
}

test "no risk is under zero, even where a curve's area rounds downward under a huge effect" {
  curve = each(Hazard.log_normal(median: 1.0, sigma: 3.0), :log_logistic(shape: 0.3, median: 1.0))
  cohort = cohort_of(history: exposed)
  for tick in 1..1000 {
    from = F64(tick) / 7.0
    var until = from
    for _ in 0..9 {
      until = until.nextafter(999.0)
      effects: List<Effect> = [
        Effect { trait: "x", ratio: 1e-300, until: from },
        Effect { trait: "x", ratio: 1e100, from, until },
      ]

      dropout = Dropout { rate: 1e9, curve, effects }
      study = Study(cohort, Plan { end: :after(999.0), dropout })
      expect study.chance_of_staying(0, until) <= 1.0
      expect study.chance_of_staying(0, 999.0) == 0.0
      expect study.records[0].outcome is :dropped_out(_)
    }
  }
}
