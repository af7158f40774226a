// The package's purpose, seen from outside: a sound analysis of the observed table finds the truth.
// That fails if any of the masking depends on the lifetime in a way that an analysis can't allow
// for.

import lifetimes { Cause, Effect, Inspections, Model, Plan, Record, Study, Trait }

const model = Model {
  traits: [Trait { name: "treated", source: :chance(0.5) }],
  causes: [
    Cause {
      name: "relapse",
      hazard: :weibull(shape: 1.5, scale: 4.0),
      effects: [Effect { trait: "treated", ratio: 0.5 }],
    },
  ],
}

const plan = Plan {
  entry: :uniform(0.0, 3.0),
  end: :at_age(12.0),
  inspections: Inspections { period: 1.5, jitter: 0.5, missed: 0.3 },
}

// The shape, the scale and the treatment's ratio.
type Guess = [F64; 3]

fn log_likelihood(records: [Record], guess: Guess) -> F64 {
  var total = 0.0
  for record in records {
    ratio = if record.traits[0].initial == 1.0 { guess[2] } else { 1.0 }
    [entry, lower, upper] = [record.entry, record.outcome.lower(), record.outcome.upper()].map(
      age => (-ratio * (age / guess[1]).pow(guess[0])).exp()
    ) else panic("there are three")

    total += ((lower - upper) / entry).ln()
  }

  total
}

test "the likelihood peaks at the true parameters" {
  records = Study.tuned(model.draw(20_000, seed: 1), plan, 0.45).records
  truth: Guess = [1.5, 4.0, 0.5]
  best = log_likelihood(records, truth)
  for parameter in 0..3 {
    for factor in [0.92, 1.08] {
      var guess = copy truth
      guess[parameter] *= factor
      expect log_likelihood(records, guess) < best
    }
  }
}

test "studies with different plans agree on each lifetime" {
  exact = Study(model.draw(300, seed: 2), Plan { end: :after(1000.0) })
  for record in Study.tuned(model.draw(300, seed: 2), plan, 0.45).records {
    :failed_at(lifetime, _) = exact.records[record.id].outcome else panic("everyone relapses")
    expect record.entry <= record.outcome.lower() < lifetime <= record.outcome.upper()
  }
}
