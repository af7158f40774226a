// A trial that the sick leave early. It never sees who's frail, and only learns of a relapse at a
// visit. Counting deaths then gives too few, and weighting them by the chance of staying mends
// that.

import lifetimes { Cause, Dropout, Effect, Inspections, Model, Plan, Study, Trait }

// Ages are in years from the start of the trial.
const patients = Model {
  traits: [
    Trait { name: "frail", source: :chance(0.5) },
    Trait { name: "relapsed", source: :switches_on(:constant(0.2)) },
  ],
  causes: [
    Cause {
      name: "death",
      hazard: :constant(0.05),
      effects: [Effect { trait: "frail", ratio: 4.0 }, Effect { trait: "relapsed", ratio: 2.0 }],
    },
  ],
}

const plan = Plan {
  end: :after(5.0),
  dropout: Dropout {
    rate: 0.05,
    effects: [
      Effect { trait: "frail", ratio: 3.0 },
      // A relapse only drives a patient away after the first year.
      Effect { trait: "relapsed", ratio: 2.0, from: 1.0 },
    ],
  },
  inspections: Inspections { period: 0.5 },
  hidden: ["frail"],
  measured: ["relapsed"],
}

fn main() {
  cohort = patients.draw(20_000, seed: 2027)
  study = Study(cohort, plan)

  var counted = 0.0, weighted = 0.0
  for record in study.records {
    if record.outcome.is_unfinished() { continue }
    counted += 1.0
    weighted += 1.0 / study.chance_of_staying(record.id, record.outcome.last_age())
  }

  truth = F64(cohort.subjects.count(subject => subject.lifetime() <= 5.0))
  Console.print("The study's traits are: {study.trait_names.join(", ")}.")
  Console.print("{truth} of {cohort.subjects.size} patients truly die within five years.")
  Console.print("The study sees {counted} of those deaths.")
  Console.print("Weighting each by 1 over its chance of staying gives {weighted.round()}.")
}
