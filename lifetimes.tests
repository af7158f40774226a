// A step this steep puts the failure at a known age, whatever the seed.
const at_five = Hazard.steps([Point { age: 0.0, rate: 0.0 }, Point { age: 5.0, rate: 1e300 }])

const dose = History {
  initial: 1.0,
  changes: [
    Change { age: 1.0, value: 2.0 },
    Change { age: 3.0, value: 0.5 },
    Change { age: 9.0, value: 0.0 },
  ],
}

fn one_subject(take hazard: Hazard, trait_name: Str = "dose") -> Cohort {
  model = Model {
    causes: [Cause { name: "wear, tear", hazard }],
    traits: [Trait { name: trait_name, source: :given([dose]) }],
  }

  model.draw(1, seed: 0)
}

test "the true tables have the lifetime, the cause and every change" {
  truth = one_subject(at_five)
  expect true_csv(truth) == "id,lifetime,cause,dose\n0,5.000000000000001,\"wear, tear\",1\n"
  expect true_csv(one_subject(:constant(0.0))) == "id,lifetime,cause,dose\n0,Inf,,1\n"
  expect true_changes_csv(truth) == "id,trait,age,value\n0,dose,1,2\n0,dose,3,0.5\n0,dose,9,0\n"
}

test "the observed tables have only what the study saw" {
  header = "id,entry,lower,upper,outcome,cause,dose\n"
  plan = Plan { entry: :at(1.0), end: :after(20.0), inspections: Inspections { period: 3.0 } }
  seen = Study(one_subject(at_five), plan)
  expect observed_csv(seen) == header + "0,1,4,7,failed_between,\"wear, tear\",2\n"
  expect observed_changes_csv(seen) == "id,trait,age,value\n0,dose,3,0.5\n"
  expect observed_csv(Study(one_subject(:constant(0.0)), plan))
    == header + "0,1,21,Inf,outlasted,,2\n"
  expect observed_csv(Study(one_subject(at_five), Plan { ..plan, entry: :at(6.0) })) == header
}

test "numbers read back exactly" (number: Finite) {
  expect number_cell(number).to_float() == number
}

test "a trait can't take a column's name" {
  expect true_csv(one_subject(at_five, "lifetime")) fails :column_taken("lifetime")
  expect observed_csv(Study(one_subject(at_five, "entry"), Plan {
    end: :after(1.0),
  })) fails :column_taken("entry")
}

test "a cause with no name can't be written" {
  truth = Model { causes: [Cause { name: "", hazard: at_five }] }.draw(1, seed: 0)
  expect true_csv(truth) fails :unnamed_cause
  expect observed_csv(Study(truth, Plan { end: :after(9.0) })) fails :unnamed_cause
}

test "a chance of missing an inspection can be checked before it's used" (number: F64) {
  chance = each(number, 0.0, 1.0)
  expect BelowOne.of(chance).map(missed => F64(Inspections { period: 1.0, missed }.missed))
    == if 0.0 <= chance < 1.0 { chance } else { none }
}
