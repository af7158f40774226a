// Traits that act on a study, but that it doesn't see.

import csv
import lifetimes { Cause, Dropout, Effect, Inspections, Model, Plan, Record, Study, Trait }

const frailty = Model {
  causes: [
    Cause {
      name: "death",
      hazard: :constant(0.1),
      effects: [Effect { trait: "frail", ratio: 4.0 }],
    },
  ],
  traits: [Trait { name: "frail", source: :chance(0.5) }],
}

const blind = Plan {
  end: :after(5.0),
  dropout: Dropout { rate: 0.1, effects: [Effect { trait: "frail", ratio: 5.0 }] },
  hidden: ["frail"],
}

test "a hidden frailty biases the share of failures, and the staying table mends it" {
  set_time_limit(120s)
  cohort = frailty.draw(200_000, seed: 1)
  study = Study(cohort, blind)
  expect lifetimes.observed_csv(study).starts_with("id,entry,lower,upper,outcome,cause\n")
  expect lifetimes.true_csv(cohort).starts_with("id,lifetime,cause,frail\n")

  var failures = 0.0, weighted = 0.0
  for id, row in csv.rows(lifetimes.staying_csv(study), ',')[1..] {
    if study.records[id].outcome.is_unfinished() { continue }
    failures += 1.0
    weighted += 1.0 / (row[1].to_float() else panic("a chance is a number"))
  }

  expect (failures / 200_000.0).is_near(0.378, 0.01)
  expect (weighted / 200_000.0).is_near(0.629, 0.012)
}

test "tuning keeps the effect and the hiding" {
  set_time_limit(120s)
  cohort = frailty.draw(200_000, seed: 2)
  plan = Plan { ..blind, entry: :uniform(0.0, 2.0), inspections: Inspections { period: 1.0 } }
  study = Study.tuned(cohort, plan, 0.7)
  expect F64(study.unfinished()).is_near(0.7 * F64(study.records.size), 0.5)
  expect study.plan.dropout.effects == blind.dropout.effects and study.plan.hidden == ["frail"]
  expect Study(cohort, study.plan).records == study.records

  _ = Study.tuned(cohort, plan, 0.1) catch :share_out_of_reach(lowest, highest) {
    expect lowest.is_near(0.403, 0.01) and highest == 1.0
    return
  }

  panic("the share was accepted")
}

const patients = Model {
  ..frailty,
  traits: [
    Trait { name: "size", source: :normal(0.0, 1.0) },
    Trait { name: "frail", source: :switches_on(:constant(0.3)) },
    Trait { name: "treated", source: :switches_on(:constant(0.3)) },
  ],
}

test "hiding traits takes them out of a study, and changes nothing else" (seed: Int) {
  cohort = patients.draw(20, seed)
  inspections: Inspections? = each(none, Inspections { period: 0.7, jitter: 0.2, missed: 0.3 })
  plan = Plan { ..blind, entry: :uniform(0.0, 2.0), inspections, hidden: [] }
  (hidden, kept): (List<Text>, List<Int>) = each(
    (["size"], [1, 2]),
    (["frail"], [0, 2]),
    (["treated", "size"], [1]),
    (["frail", "treated", "size"], []),
  )

  open = Study(cohort, plan)
  study = Study(cohort, Plan { ..plan, hidden })
  expect study.trait_names == kept.map(at => cohort.trait_names[at])
  expect study.records
    == open.records.map(record => Record { ..record, traits: kept.map(at => record.traits[at]) })
  expect study.left_out == open.left_out
  expect lifetimes.staying_csv(study) == lifetimes.staying_csv(open)

  changes = csv.rows(lifetimes.observed_changes_csv(open), ',')
  expect csv.rows(lifetimes.observed_changes_csv(study), ',')
    == changes.filter(row => not hidden.has(row[1]))
  expect csv.rows(lifetimes.observed_csv(study), ',')
    == csv.rows(lifetimes.observed_csv(open), ',')
      .map(row => row[..6] + kept.map(at => row[6 + at]))
}

test "studies are equal wherever a hidden trait is listed in the model" {
  moved = Model { ..patients, traits: [1, 0, 2].map(at => patients.traits[at]) }
  expect Study(moved.draw(20, seed: 1), blind) == Study(patients.draw(20, seed: 1), blind)
}

test "a hidden trait may have the name of an observed column" {
  model = Model {
    ..frailty,
    traits: frailty.traits + [Trait { name: "entry", source: :chance(0.5) }],
  }

  study = Study(model.draw(0, seed: 3), Plan { ..blind, hidden: ["entry"] })
  expect lifetimes.observed_csv(study) == "id,entry,lower,upper,outcome,cause,frail\n"
}
