// Effects and curves at the limits of what a float can hold.

import lifetimes { Cause, Cohort, Effect, Hazard, History, Model, Trait }

// Each subject has this value of the trait "dose" all its life.
fn drawn(
  take hazard: Hazard,
  take effects: List<Effect>,
  dose: F64 = 1.0,
  count: Size = 3,
) -> Cohort {
  trait = Trait { name: "dose", source: :given(List.filled(count, History { initial: dose })) }
  Model { causes: [Cause { name: "a", hazard, effects }], traits: [trait] }.draw(count, seed: 1)
}

fn lives(cohort: Cohort) -> List<F64> { cohort.subjects.map(subject => subject.lifetime()) }

fn expect_lives(cohort: Cohort, ages: [F64]) {
  for id, life in lives(cohort) { expect life.is_near(ages[id], 5e-7) }
}

test "an instant of high risk ends lives, and lengthens none" {
  hazard = Hazard.log_logistic(shape: 0.3, median: 1.0)
  instant = Effect { trait: "dose", ratio: 1e20, from: 1.03, until: 1.0300000000000002 }
  plain = drawn(hazard, [])
  expect_lives(plain, [0.012151, 42.152401, 233.462927])
  expect_lives(drawn(hazard, [instant]), [0.012151, 1.03, 1.03])
  for id, life in lives(drawn(hazard, [Effect { ..instant, ratio: 1e14 }])) {
    expect life <= lives(plain)[id]
  }
}
