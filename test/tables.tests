// The CSV tables as a reader gets them, with all their digits.

import csv
import lifetimes {
  Cause, Change, Dropout, Effect, Finite, Hazard, History, Inspections, Model, Plan, Positive,
  Study, Trait, observed_changes_csv, observed_csv, staying_csv, true_changes_csv, true_csv,
}
import ./helpers { becomes, cohort_of, number, row_of, step_at }

// A step this steep puts the failure at the very next float, whatever the seed.
const at_five = step_at(5.0, after: 1e300)

const dose = History {
  initial: 1.0,
  changes: [
    Change { age: 1.0, value: 2.0 },
    Change { age: 3.0, value: 0.5 },
    Change { age: 9.0, value: 0.0 },
  ],
}

const failing = cohort_of(at_five, dose, cause: "wear, tear", trait: "dose")
const lasting = cohort_of(history: dose, trait: "dose")

test "the true tables have the lifetime, the cause and every change" {
  expect true_csv(failing) == "id,lifetime,cause,dose\n0,5.000000000000001,\"wear, tear\",1\n"
  expect true_csv(lasting) == "id,lifetime,cause,dose\n0,Inf,,1\n"
  expect true_changes_csv(failing) == "id,trait,age,value\n0,dose,1,2\n0,dose,3,0.5\n0,dose,9,0\n"
}

test "the observed tables have only what the study saw" {
  header = "id,entry,lower,upper,outcome,cause,dose\n"
  plan = Plan { entry: :at(1.0), end: :after(20.0), inspections: Inspections { period: 3.0 } }
  seen = Study(failing, plan)
  expect observed_csv(seen) == header + "0,1,4,7,failed_between,\"wear, tear\",2\n"
  expect observed_changes_csv(seen) == "id,trait,age,value\n0,dose,3,0.5\n"
  expect observed_csv(Study(lasting, plan)) == header + "0,1,21,Inf,outlasted,,2\n"
  expect observed_csv(Study(failing, Plan { ..plan, entry: :at(6.0) })) == header
}

test "a trait can't take a column's name" {
  expect true_csv(cohort_of(at_five, dose, trait: "lifetime")) fails :column_taken("lifetime")
  expect observed_csv(Study(cohort_of(at_five, dose, trait: "entry"), Plan {
    end: :after(1.0),
  })) fails :column_taken("entry")
}

test "a cause with no name can't be written" {
  truth = cohort_of(at_five, cause: "")
  expect true_csv(truth) fails :unnamed_cause
  expect observed_csv(Study(truth, Plan { end: :after(9.0) })) fails :unnamed_cause
}

test "the name NA is written as given, and a change after failure is observed" {
  cohort = cohort_of(step_at(1.5), becomes(2.0, age: 1.75), cause: "NA", trait: "NA")
  study = Study(cohort, Plan { end: :after(5.0), inspections: Inspections { period: 1.0 } })
  expect row_of(study) == "0,0,1,2,failed_between,NA,0"
  expect observed_changes_csv(study) == "id,trait,age,value\n0,NA,1.75,2\n"
}

// This strikes the moment that the trait becomes 1, and otherwise never, whatever the seed.
fn set_off_by(name: Str, trait: Str) -> Cause {
  hazard = step_at(9.0, before: 1e-100, after: 0.0)
  Cause { name, hazard, effects: [Effect { trait, ratio: 1e200 }] }
}

const off = History { initial: 0.0 }

const scripted = Model {
  causes: [set_off_by("wear", "worn"), set_off_by("shock", "struck")],
  traits: [
    Trait {
      name: "worn",
      source: :given([becomes(1.0, age: 1.0), becomes(1.0, age: 3.5), off, becomes(1.0, age: 5.0)]),
    },
    Trait {
      name: "struck",
      source: :given([off, becomes(1.0, age: 3.0), off, becomes(1.0, age: 7.0)]),
    },
    Trait {
      name: "oiled",
      source: :given([off, becomes(1.0, age: 0.0), becomes(1.0, age: 8.0), becomes(1.0, age: 2.0)]),
    },
  ],
}

test "the true tables name each subject's own cause and traits" {
  cohort = scripted.draw(4, seed: 0)
  expect true_csv(cohort) == """
    id,lifetime,cause,worn,struck,oiled
    0,1.0000000000000002,wear,0,0,0
    1,3.0000000000000004,shock,0,0,1
    2,Inf,,0,0,0
    3,5.000000000000001,wear,0,0,0

    """

  expect true_changes_csv(cohort) == """
    id,trait,age,value
    0,worn,1,1
    1,worn,3.5,1
    1,struck,3,1
    2,oiled,8,1
    3,worn,5,1
    3,struck,7,1
    3,oiled,2,1

    """
}

test "the observed tables keep the ids when a subject is left out" {
  plan = Plan { entry: :at(2.0), end: :at_age(8.0), inspections: Inspections { period: 2.0 } }
  study = Study(scripted.draw(4, seed: 0), plan)
  expect observed_csv(study) == """
    id,entry,lower,upper,outcome,cause,worn,struck,oiled
    1,2,2,4,failed_between,shock,0,0,1
    2,2,8,Inf,outlasted,,0,0,0
    3,2,4,6,failed_between,wear,0,0,1

    """

  // Subject 1 is worn after it fails, but before the inspection that finds it.
  expect observed_changes_csv(study) == """
    id,trait,age,value
    1,worn,3.5,1
    1,struck,3,1
    2,oiled,8,1
    3,worn,5,1

    """
}

test "the staying table has each record's chance at the last age in its outcome" {
  dropout = Dropout { rate: 1e-6, effects: [Effect { trait: "oiled", ratio: 3.0 }] }
  inspections = Inspections { period: 2.0 }
  plan = Plan { entry: :at(2.0), end: :at_age(8.0), dropout, inspections }
  study = Study(scripted.draw(4, seed: 0), plan)
  rows = csv.rows(staying_csv(study), ',')
  expect rows[0] == ["id", "staying"] and rows.size == 4
  for (id, age, risk) in [(1, 4.0, 6e-6), (2, 8.0, 6e-6), (3, 6.0, 12e-6)] {
    expect rows[id][0] == "{id}" and number(rows[id][1]) == study.chance_of_staying(id, age)
    expect number(rows[id][1]).is_near((-risk).exp(), 1e-15)
  }
}

const pumps = Model {
  causes: [
    Cause { name: "wear", hazard: :weibull(shape: 2.0, scale: 6.0) },
    Cause { name: "shock", hazard: :constant(0.1) },
    Cause { name: "rust, \"deep\"", hazard: :constant(0.1) },
  ],
  traits: [
    Trait { name: "size", source: :normal(0.0, 1.0) },
    Trait { name: "leaking", source: :switches_on(:constant(0.3)) },
  ],
}

test "the observed table reads back exactly, and joins to the true one by id" {
  inspections: Inspections? = each(none, Inspections { period: 0.7, jitter: 0.2, missed: 0.2 })
  dropout = Dropout { rate: 0.2 }
  cohort = pumps.draw(300, seed: 1)
  study = Study(cohort, Plan { entry: :uniform(0.0, 3.0), end: :after(3.0), dropout, inspections })
  true_rows = csv.rows(true_csv(cohort), ',')[1..]
  rows = csv.rows(observed_csv(study), ',')[1..]
  expect study.left_out > 0 and rows.size + study.left_out == true_rows.size

  for at, row in rows {
    [id, entry, lower, upper, outcome, cause, size, _] = row else panic("a row has eight cells")
    record = study.records[at]
    expect [entry, lower, upper].map(cell => number(cell))
      == [record.entry, record.outcome.lower(), record.outcome.upper()]

    true_row = true_rows.first_where(other => other[0] == id) else panic("{id} has no true row")
    lifetime = number(true_row[1])
    expect lifetime == cohort.subjects[record.id].lifetime() and size == true_row[3]
    match outcome {
      "failed_at" => expect number(lower) == lifetime == number(upper) and cause == true_row[2]
      "failed_between" => expect number(lower) < lifetime <= number(upper) and cause == true_row[2]
      else => expect number(lower) < lifetime and upper == "Inf" and cause == ""
    }
  }

  failed = if inspections is none { "failed_at" } else { "failed_between" }
  expect Set.of(rows.map(row => row[4])) == Set<Text>.of([failed, "dropped_out", "outlasted"])
  expect Set.of(rows.map(row => row[5])) == Set.of(cohort.cause_names + [""])
}

test "a trait's values and ages are written with all their digits" (
  age: Positive,
  first: Finite,
  second: Finite,
) {
  history = History { initial: first, changes: [Change { age, value: second }] }
  cohort = cohort_of(history: history)
  study = Study(cohort, Plan { end: :at_age(age) })
  for table in [true_csv(cohort), observed_csv(study)] {
    row = csv.rows(table, ',')[1]
    expect number(row[row.size - 1]) == first
  }

  for table in [true_changes_csv(cohort), observed_changes_csv(study)] {
    expect csv.rows(table, ',')[1][2..].map(cell => number(cell)) == [F64(age), F64(second)]
  }
}

test "a table's cause cells tell each cause from the other, and from none" (a: Text, b: Text) {
  if a == b { return }
  hazard = Hazard.gompertz(rate: 0.5, growth: -1.0)
  cohort =
    Model { causes: [Cause { name: a, hazard }, Cause { name: b, hazard }] }.draw(60, seed: 1)
  study = Study(cohort, Plan { end: :after(99.0) })

  is_true = each(true, false)
  table = (if is_true { true_csv(cohort) } else { observed_csv(study) }) catch _ {
    expect a == "" or b == ""
    return
  }

  cells = csv.rows(table, ',')[1..].map(row => row[row.size - 1])
  for id, subject in cohort.subjects {
    expect cohort.cause_names.find(cells[id]) == subject.failure?.cause
    expect cells[id].is_empty() == (subject.failure is none)
  }
}
