// Sums and drawn curves, in the places where a model or a plan can have them.

import lifetimes { Cause, Dropout, Hazard, Model, Plan, Point, Study, Trait }
import ./helpers { row_of }

fn switching_on(take onset: Hazard, take hazard: Hazard = :constant(0.0)) -> Model {
  Model {
    causes: [Cause { name: "a", hazard }],
    traits: [Trait { name: "x", source: :switches_on(onset) }],
  }
}

test "a sum of nothing has no risk, as a cause, a trait's onset or dropout's curve" {
  nothing = each(Hazard.sum([]), :sum([:sum([]), :sum([])]))
  expect nothing.accumulated(1.0) == 0.0 and nothing.age_at(1.0) == F64.infinity()

  cohort = switching_on(nothing, hazard: nothing).draw(1, seed: 1)
  expect lifetimes.true_csv(cohort) == "id,lifetime,cause,x\n0,Inf,,0\n"
  expect lifetimes.true_changes_csv(cohort) == "id,trait,age,value\n"

  study = Study(cohort, Plan { end: :after(5.0), dropout: Dropout { rate: 1.0, curve: nothing } })
  expect row_of(study) == "0,0,5,Inf,outlasted,,0"
  expect study.chance_of_staying(0, 5.0) == 1.0
}

// The risk rises from 0 at birth to this rate at age 10.
fn line_up_to(rate: F64) -> Hazard {
  :lines([Point { age: 0.0, rate: 0.0 }, Point { age: 10.0, rate }])
}

fn ages_of_change(take onset: Hazard) -> List<F64> {
  switching_on(onset)
    .draw(3, seed: 1).subjects
    .map(subject => F64(subject.traits[0].changes[0].age))
}

test "a trait switches on by a drawn curve, alone or in a sum" {
  // Each has accumulated the square of the age.
  onset = each(
    line_up_to(20.0),
    :sum([line_up_to(20.0)]),
    :sum([line_up_to(5.0), :sum([line_up_to(15.0), :constant(0.0)])]),
  )

  tolerances = ages_of_change(:constant(1.0))
  for id, age in ages_of_change(onset) { expect age.is_near(tolerances[id].sqrt(), age * 1e-9) }
}

test "a hazard adds up an inner sum first" {
  nested = Hazard.sum([:constant(0.1), :sum([:constant(0.2), :constant(0.3)])])
  expect nested.accumulated(1.0) == 0.6 and 0.1 + 0.2 + 0.3 > 0.6
}
