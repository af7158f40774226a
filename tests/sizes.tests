// Models that are large in one way. Each test would run out of time if a subject's work grew with
// the points in a curve.

import lifetimes { Cause, Dropout, Hazard, Model, Plan, Point, Points, Study }
import ../common/statistics { is_share_near }

fn life_table(size: Size) -> Points {
  List.filled_by(size, at => {
    age = 100.0 * F64(at) / F64(size)
    Point { age, rate: 0.00005 * (0.09 * age).exp() }
  })
}

fn with_accidents(size: Size) -> Hazard { :sum([:steps(life_table(size)), :constant(0.001)]) }

test "a life table by month or by day is quick to draw from" {
  (hazard, ages) = each(
    (with_accidents(1200), [78.458459, 81.273973, 83.473648]),
    (with_accidents(36_500), [78.418929, 81.234271, 83.433851]),
    (Hazard.lines(life_table(36_500)), [79.691775, 82.268664, 84.311497]),
  )

  cohort = Model { causes: [Cause { name: "death", hazard }] }.draw(10_000, seed: 1)
  for id, age in ages { expect cohort.subjects[id].lifetime().is_near(age, 5e-7) }
}

test "so is dropout by such a table" {
  cohort = Model { causes: [Cause { name: "death", hazard: :constant(0.0) }] }.draw(10_000, seed: 1)
  curve = with_accidents(36_500)
  study = Study(cohort, Plan { end: :after(80.0), dropout: Dropout { rate: 1.0, curve } })
  staying = (-curve.accumulated(80.0)).exp()
  expect study.chance_of_staying(0, 80.0).is_near(staying, 1e-12)
  expect is_share_near(
    study.records.count(record => record.outcome is :outlasted(_)),
    10_000,
    staying,
  )
}
