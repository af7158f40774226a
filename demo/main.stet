// A study of pumps that are inspected twice a year. It shows the first few beside their truth, and
// how far off a careless estimate would be.

import lifetimes { Cause, Cohort, Effect, Inspections, Model, Outcome, Plan, Study, Trait }
import math

// Ages are in years.
const pumps = Model {
  traits: [
    Trait { name: "coated", source: :chance(0.5) },
    Trait { name: "leaking", source: :switches_on(:constant(0.1)) },
  ],
  causes: [
    Cause {
      name: "wear",
      hazard: :weibull(shape: 3.0, scale: 8.0),
      // The coating halves the risk until it wears off.
      effects: [Effect { trait: "coated", ratio: 0.5, until: 6.0 }],
    },
    Cause {
      name: "seizure",
      hazard: :constant(0.04),
      effects: [Effect { trait: "leaking", ratio: 4.0 }],
    },
  ],
}

const plan = Plan {
  entry: :uniform(low: 0.0, high: 5.0),
  end: :after(7.0),
  inspections: Inspections { period: 0.5, jitter: 0.1, missed: 0.15 },
}

fn main() {
  cohort = pumps.draw(10_000, seed: 2027)
  study = Study.tuned(cohort, plan, unfinished_share: 0.4)

  Console.print("{study.left_out} of {cohort.subjects.size} pumps failed before they could enter.")
  Console.print(
    "{study.unfinished()} of the other {study.records.size} are unfinished, "
      + "at a dropout rate of {study.plan.dropout.rate.to_fixed(3)} a year.\n"
  )

  Console.print("id  entry  true life  what the study saw")
  for record in study.records.first_items(10) {
    id = "{record.id}".pad_start(2)
    lifetime = cohort.subjects[record.id].lifetime().to_fixed(2).pad_start(9)
    seen = describe(record.outcome, study.cause_names)
    Console.print("{id}   {record.entry.to_fixed(2)}  {lifetime}  {seen}")
  }

  Console.print("\nThe true mean life is {true_mean(cohort).to_fixed(2)} years.")
  Console.print("Averaging the last age seen working gives {careless_mean(study).to_fixed(2)}.")
}

fn describe(outcome: Outcome, cause_names: [Text]) -> Text {
  match outcome {
    :failed_at(age, cause) => "{cause_names[cause]} at {age.to_fixed(2)}"
    :failed_between(after, by, cause) =>
      "{cause_names[cause]} between {after.to_fixed(2)} and {by.to_fixed(2)}"
    :dropped_out(last_seen) => "dropped out, last seen at {last_seen.to_fixed(2)}"
    :outlasted(end) => "still working at {end.to_fixed(2)}"
  }
}

fn true_mean(cohort: Cohort) -> F64 {
  math.sum_of(cohort.subjects, subject => subject.lifetime()) / F64(cohort.subjects.size)
}

fn careless_mean(study: Study) -> F64 {
  math.sum_of(study.records, record => record.outcome.lower()) / F64(study.records.size)
}
