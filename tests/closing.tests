// The inspection at the study's end.

import lifetimes { Cause, Hazard, Inspections, Model, Outcome, Plan, Point, Study }

// Returns what's seen of subjects that all fail just after this age.
fn outcomes(age: F64, plan: Plan, count: Size) -> List<Outcome> {
  wall = Hazard.steps([Point { age: 0.0, rate: 0.0 }, Point { age, rate: 1e9 }])
  cohort = Model { causes: [Cause { name: "a", hazard: wall }] }.draw(count, seed: 1)
  Study(cohort, plan).records.map(record => record.outcome)
}

test "a failure just before the end is found by the closing inspection" {
  (age, period, jitter, end, earliest, latest) =
    each((4.99, 1.0, 0.1, 5.0, 3.9, 4.1), (0.299, 0.1, 0.01, 0.3, 0.19, 0.21))

  plan = Plan { end: :after(end), inspections: Inspections { period, jitter } }
  expect outcomes(age, plan, 10_000)
    .all(outcome => earliest <= outcome.lower() <= latest and outcome.upper() == end)
}
