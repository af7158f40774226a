// The ages of inspections and of the study's end, which are those that adding on paper gives.

import lifetimes {
  Cause, Change, Hazard, History, Inspections, Model, Plan, Point, Precision, Study, Trait,
}

fn wall_at(age: F64, rate: F64 = 1e9) -> Hazard {
  :steps([Point { age: 0.0, rate: 0.0 }, Point { age, rate }])
}

fn study_of(take hazard: Hazard, plan: Plan) -> Study {
  Study(Model { causes: [Cause { name: "a", hazard }] }.draw(1, seed: 1), plan)
}

fn row_of(study: Study, ages: Precision = :all_digits) -> Text {
  lifetimes.observed_csv(study, ages).lines()[1]
}

fn inspected(period: F64, entry: F64 = 0.0) -> Plan {
  Plan { entry: :at(entry), end: :after(5.0), inspections: Inspections { period } }
}

test "a failure lies between the inspections that were due, rounded or not" {
  (hazard, plan, ages) = each(
    (wall_at(0.25), inspected(0.1), "0.2,0.3"),
    (wall_at(1.0), inspected(0.3), "0.9,1.2"),
    (wall_at(1.25), inspected(0.1, entry: 1.1), "1.2,1.3"),
    (wall_at(0.3, rate: 1e300), inspected(0.1), "0.3,0.4"),
  )

  row = row_of(study_of(hazard, plan), each(:all_digits, :decimals(1)))
  expect row.ends_with(",{ages},failed_between,a")
}

test "a period with more decimals is added in floats" {
  expect row_of(study_of(wall_at(0.9), inspected(1.0 / 3.0)))
    == "0,0,0.6666666666666666,1,failed_between,a"
}

test "a survivor outlasts the study at the age when it was due to end" {
  study = study_of(:constant(0.0), Plan { entry: :at(1.0), end: :after(0.36) })
  expect row_of(study) == "0,1,1.36,Inf,outlasted,"
  expect row_of(study, :decimals(2)) == "0,1.00,1.36,Inf,outlasted,"
}

test "a change at the very age of an inspection is read there" {
  history = History { initial: 0.0, changes: [Change { age: 0.9, value: 1.0 }] }
  model = Model {
    causes: [Cause { name: "a", hazard: :constant(0.0) }],
    traits: [Trait { name: "score", source: :given([history]) }],
  }

  study = Study(model.draw(1, seed: 1), Plan { ..inspected(0.3), measured: ["score"] })
  expect study.records[0].traits == [history]
}
