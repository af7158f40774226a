import ./test/helpers { cohort_of, step_at }

// A step this steep puts the failure at the very next float, whatever the seed.
const at_five = step_at(5.0, after: 1e300)

const dose = History {
  initial: 1.0,
  changes: [
    Change { age: 1.0, value: 2.0 },
    Change { age: 3.0, value: 0.5 },
    Change { age: 9.0, value: 0.0 },
  ],
}

const failing = cohort_of(at_five, dose, cause: "wear, tear", trait: "dose")
const lasting = cohort_of(history: dose, trait: "dose")

test "the true tables have the lifetime, the cause and every change" {
  expect true_csv(failing) == "id,lifetime,cause,dose\n0,5.000000000000001,\"wear, tear\",1\n"
  expect true_csv(lasting) == "id,lifetime,cause,dose\n0,Inf,,1\n"
  expect true_changes_csv(failing) == "id,trait,age,value\n0,dose,1,2\n0,dose,3,0.5\n0,dose,9,0\n"
}

test "the observed tables have only what the study saw" {
  header = "id,entry,lower,upper,outcome,cause,dose\n"
  plan = Plan { entry: :at(1.0), end: :after(20.0), inspections: Inspections { period: 3.0 } }
  seen = Study(failing, plan)
  expect observed_csv(seen) == header + "0,1,4,7,failed_between,\"wear, tear\",2\n"
  expect observed_changes_csv(seen) == "id,trait,age,value\n0,dose,3,0.5\n"
  expect observed_csv(Study(lasting, plan)) == header + "0,1,21,Inf,outlasted,,2\n"
  expect observed_csv(Study(failing, Plan { ..plan, entry: :at(6.0) })) == header
}

test "numbers read back exactly" (number: Finite) {
  expect number_cell(number).to_float() == number
}

test "a trait can't take a column's name" {
  expect true_csv(cohort_of(at_five, dose, trait: "lifetime")) fails :column_taken("lifetime")
  expect observed_csv(Study(cohort_of(at_five, dose, trait: "entry"), Plan {
    end: :after(1.0),
  })) fails :column_taken("entry")
}

test "a cause with no name can't be written" {
  truth = cohort_of(at_five, cause: "")
  expect true_csv(truth) fails :unnamed_cause
  expect observed_csv(Study(truth, Plan { end: :after(9.0) })) fails :unnamed_cause
}

test "a chance of missing an inspection can be checked before it's used" (number: F64) {
  chance = each(number, 0.0, 1.0)
  expect BelowOne.of(chance).map(missed => F64(Inspections { period: 1.0, missed }.missed))
    == if 0.0 <= chance < 1.0 { chance } else { none }
}
