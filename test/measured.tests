// Traits that a study only reads at inspections.

import lifetimes {
  Cause, Change, Dropout, Effect, History, Inspections, Model, Plan, Record, Study, Trait,
}
import ./helpers { cohort_of, step_at }

fn history(initial: F64, changes: [(F64, F64)]) -> History {
  History { initial, changes: changes.map(((age, value)) => Change { age, value }) }
}

const scores =
  history(1.0, [(0.5, 2.0), (1.2, 3.0), (1.7, 2.0), (2.4, 5.0), (3.0, 6.0), (4.2, 7.0)])

// One subject, which fails just after 4.5.
const scored = cohort_of(step_at(4.5), scores, cause: "wear", trait: "score")

const yearly = Plan {
  entry: :at(1.0),
  end: :at_age(10.0),
  inspections: Inspections { period: 1.0 },
  measured: ["score"],
}

fn record_by(plan: Plan) -> Record { Study(scored, plan).records[0] }

test "a measured trait has its value at entry, and the readings that differ" {
  study = Study(scored, yearly)
  expect study.records[0].outcome == :failed_between(4.0, 5.0, 0)
  expect study.records[0].traits == [history(2.0, [(3.0, 6.0)])]
  expect lifetimes.observed_csv(study).ends_with("score\n0,1,4,5,failed_between,wear,2\n")
  expect lifetimes.observed_changes_csv(study) == "id,trait,age,value\n0,score,3,6\n"
}

test "a trait that isn't listed keeps its exact ages" {
  expect lifetimes.observed_changes_csv(Study(scored, Plan { ..yearly, measured: [] })) == """
    id,trait,age,value
    0,score,1.2,3
    0,score,1.7,2
    0,score,2.4,5
    0,score,3,6
    0,score,4.2,7

    """
}

test "the closing inspection reads a trait" {
  record = record_by(Plan { ..yearly, end: :at_age(2.5) })
  expect record.outcome == :outlasted(2.5) and record.traits == [history(2.0, [(2.5, 5.0)])]
}

test "nothing is read after a subject has left" {
  record = record_by(Plan { ..yearly, dropout: Dropout { rate: 1.0, curve: step_at(1.5) } })
  expect record.outcome == :dropped_out(2.0) and record.traits == [history(2.0, [])]
}

test "billions of inspections take no time, and read each change at once" {
  changes =
    record_by(Plan { ..yearly, inspections: Inspections { period: 1e-9 } }).traits[0].changes
  expect changes.size == 5
  for at, truth in scores.changes[1..] {
    expect changes[at].value == truth.value and truth.age <= changes[at].age <= truth.age + 2e-9
  }
}

test "measuring a trait changes nothing else, and dropout still goes by its true value" (
  seed: Int,
) {
  effects: List<Effect> = [Effect { trait: "sick", ratio: 4.0 }]
  model = Model {
    causes: [Cause { name: "death", hazard: :constant(0.1), effects }],
    traits: ["frail", "treated", "sick"].map(name => Trait {
      name,
      source: :switches_on(:constant(0.4)),
    }),
  }

  plan = Plan {
    entry: :uniform(0.0, 2.0),
    end: :after(4.0),
    dropout: Dropout { rate: 0.1, effects },
    inspections: Inspections { period: 0.7, jitter: 0.2, missed: 0.3 },
  }

  cohort = model.draw(30, seed)
  open = Study(cohort, plan)
  study = Study(cohort, Plan { ..plan, hidden: ["frail"], measured: ["sick"] })
  expect study.trait_names == ["treated", "sick"] and study.left_out == open.left_out
  expect lifetimes.staying_csv(study) == lifetimes.staying_csv(open)
  for at, record in study.records {
    exact = open.records[at]
    expect record == Record { ..exact, traits: [exact.traits[1], record.traits[1]] }

    // The last reading is from the subject's own inspections, which its outcome comes from too.
    last_seen = record.outcome.lower()
    expect record.traits[1].value_at(F64.infinity()) == exact.traits[2].value_at(last_seen)
    expect record.traits[1].changes.all(change => record.entry < change.age <= last_seen)
  }
}
