// Every random quantity has numbers of its own. Each can have the right distribution and still be a
// copy of another, so these tests read them all back from cohorts and studies, and compare them.
// They pin no numbers, and hold however the seeds are derived.

import lifetimes { Cause, Cohort, Dropout, Inspections, Model, Plan, Study, Trait }
import ../common/statistics { are_independent, quarters }
import ./helpers { step_at }

const count = 2000

// One random quantity, for each subject in order of id.
data Column { name: Text, quarters: List<Int> }

fn column(name: Str, values: [F64]) -> Column { Column { name, quarters: quarters(values) } }

// Nobody fails before 100, so a study sees every subject's entry, dropout and inspections.
fn long_lived(cause: Str, seed: Int) -> Cohort {
  model = Model {
    causes: [Cause { name: cause, hazard: step_at(100.0, after: 1.0) }],
    traits: [
      Trait { name: "size", source: :uniform(0.0, 1.0) },
      Trait { name: "wear", source: :uniform(0.0, 1.0) },
    ],
  }

  model.draw(count, seed)
}

// The names overlap on purpose, with each other and with a part of the plan.
fn truth_columns(seed: Int) -> List<Column> {
  subjects = long_lived("wear", seed).subjects
  others = long_lived("dropout", seed).subjects
  [
    column("seed {seed}: cause wear", subjects.map(subject => subject.lifetime())),
    column("seed {seed}: cause dropout", others.map(subject => subject.lifetime())),
    column("seed {seed}: trait size", subjects.map(subject => F64(subject.traits[0].initial))),
    column("seed {seed}: trait wear", subjects.map(subject => F64(subject.traits[1].initial))),
  ]
}

// Returns the time from each subject's entry to when it was last seen.
fn stays(cohort: Cohort, plan: Plan) -> List<F64> {
  Study(cohort, plan).records.map(record => record.outcome.lower() - record.entry)
}

fn plan_columns(seed: Int, replicate: Int) -> List<Column> {
  cohort = long_lived("wear", seed)
  plan = Plan { entry: :uniform(0.0, 1.0), end: :after(50.0), replicate }
  label = "seed {seed}, replicate {replicate}"
  var columns: List<Column> = [
    column("{label}: entry", Study(cohort, plan).records.map(record => record.entry)),
    column("{label}: dropout", stays(cohort, Plan { ..plan, dropout: Dropout { rate: 1.0 } })),
  ]

  for due in [1.0, 2.0] {
    // Everyone leaves just after this inspection, and so is last seen at it unless it's missed.
    leaving = Plan {
      ..plan,
      dropout: Dropout { rate: 1.0, curve: step_at(due + 0.5, after: 1e300) },
    }

    jittered = Plan { ..leaving, inspections: Inspections { period: 1.0, jitter: 0.4 } }
    patchy = Plan { ..leaving, inspections: Inspections { period: 1.0, missed: 0.5 } }
    were_missed = stays(cohort, patchy).map(stay => if stay < due - 0.5 { 1.0 } else { 0.0 })
    columns.push(column("{label}: jitter of inspection {due}", stays(cohort, jittered)))
    columns.push(column("{label}: missing inspection {due}", were_missed))
  }

  columns
}

fn dependent_pairs(columns: [Column]) -> List<Text> {
  var pairs = List<Text>()
  for at, first in columns {
    for second in columns[at + 1..] {
      if not are_independent(first.quarters, second.quarters) {
        pairs.push("{first.name} / {second.name}")
      }
    }
  }

  pairs
}

test "causes, traits and a plan's parts are independent, within and across seeds and replicates" {
  truth = truth_columns(seed: 1) + truth_columns(seed: 2)
  plans =
    plan_columns(1, replicate: 0) + plan_columns(1, replicate: 1) + plan_columns(2, replicate: 0)
  expect dependent_pairs(truth + plans) == []
}

test "each subject is independent of the next" {
  columns = (truth_columns(seed: 3) + plan_columns(3, replicate: 0)).flat_map(own => {
    next = Column {
      name: "{own.name}, of the next",
      quarters: own.quarters[1..] + own.quarters[..1],
    }

    [own, next]
  })

  expect dependent_pairs(columns) == []
}

fn are_distinct(values: [F64]) -> Bool {
  Set.of(values.map(value => value.bits())).size == values.size
}

const lamps = Model {
  causes: [Cause { name: "burnout", hazard: :constant(1e-9) }],
  traits: [Trait { name: "size", source: :uniform(0.0, 1.0) }],
}

const staggered = Plan { entry: :uniform(0.0, 1.0), end: :after(1.0) }

test "a large cohort doesn't repeat itself" {
  cohort = lamps.draw(70_000, seed: 4)
  expect are_distinct(cohort.subjects.map(subject => subject.lifetime()))
  expect are_distinct(cohort.subjects.map(subject => F64(subject.traits[0].initial)))
  expect are_distinct(Study(cohort, staggered).records.map(record => record.entry))
}

test "seeds and replicates that are far apart, or negative, have their own numbers" {
  numbers = List.filled_by(61, bit => 1 << bit).flat_map(number => [number, -number])
  cohorts = numbers.map(seed => lamps.draw(1, seed))
  expect are_distinct(cohorts.map(cohort => cohort.subjects[0].lifetime()))
  expect are_distinct(cohorts.map(cohort => Study(cohort, staggered).records[0].entry))

  replicates = numbers.map(replicate => Study(cohorts[0], Plan { ..staggered, replicate }))
  expect are_distinct(replicates.map(study => study.records[0].entry))
}

test "a huge replicate isn't a small one again" {
  cohort = lamps.draw(1, seed: 5)
  (huge, small) = each((1 << 62, 0), (Int.min_value(), 0), (Int.max_value(), -1))
  expect Study(cohort, Plan { ..staggered, replicate: huge }).records
    != Study(cohort, Plan { ..staggered, replicate: small }).records
}
