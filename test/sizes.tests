// Models that are large in one way. Each test would run out of time if a subject's work grew with
// the points in a curve, or with the square of its traits.

import lifetimes { Cause, Dropout, Effect, Hazard, Model, Plan, Point, Points, Study, Trait }
import ../common/statistics { is_share_near }

fn life_table(size: Size) -> Points {
  List.filled_by(size, at => {
    age = 100.0 * F64(at) / F64(size)
    Point { age, rate: 0.00005 * (0.09 * age).exp() }
  })
}

fn with_accidents(size: Size) -> Hazard { :sum([:steps(life_table(size)), :constant(0.001)]) }

test "a life table by month or by day is quick to draw from" {
  (hazard, ages) = each(
    (with_accidents(1200), [78.458459, 81.273973, 83.473648]),
    (with_accidents(36_500), [78.418929, 81.234271, 83.433851]),
    (Hazard.lines(life_table(36_500)), [79.691775, 82.268664, 84.311497]),
  )

  cohort = Model { causes: [Cause { name: "death", hazard }] }.draw(10_000, seed: 1)
  for id, age in ages { expect cohort.subjects[id].lifetime().is_near(age, 5e-7) }
}

test "so is dropout by such a table" {
  cohort = Model { causes: [Cause { name: "death", hazard: :constant(0.0) }] }.draw(10_000, seed: 1)
  curve = with_accidents(36_500)
  study = Study(cohort, Plan { end: :after(80.0), dropout: Dropout { rate: 1.0, curve } })
  staying = (-curve.accumulated(80.0)).exp()
  expect study.chance_of_staying(0, 80.0).is_near(staying, 1e-12)
  expect is_share_near(
    study.records.count(record => record.outcome is :outlasted(_)),
    10_000,
    staying,
  )
}

fn register(size: Size) -> Model {
  names = List.filled_by(size, at => "diagnosis {at}")
  effects = names.map(trait => Effect { trait, ratio: 1.01 })
  Model {
    traits: names.map(name => Trait { name, source: :switches_on(:constant(0.01)) }),
    causes: [
      Cause { name: "heart", hazard: :gompertz(0.00005, 0.09), effects },
      Cause { name: "accident", hazard: :constant(0.0005), effects },
    ],
  }
}

test "each diagnosis in a register raises both risks" {
  subjects = register(100).draw(3, seed: 1).subjects
  for id, (age, cause) in [(13.022147, 1), (39.365921, 0), (78.353853, 0)] {
    expect subjects[id].lifetime().is_near(age, 5e-7) and subjects[id].failure?.cause == cause
  }
}

test "a register with thousands of diagnoses is quick to draw and to observe" {
  model = register(5000)
  cohort = model.draw(100, seed: 1)
  dropout = Dropout { rate: 1e-12, effects: model.causes[0].effects }
  study = Study(cohort, Plan { end: :after(200.0), dropout })
  expect study.records.size == 100 and study.unfinished() == 0
  expect study.chance_of_staying(0, 200.0) == 0.0
}
