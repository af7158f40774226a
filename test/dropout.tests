// Dropout that depends on traits, and the true chance of staying.

import lifetimes {
  Cause, Change, Cohort, Dropout, Effect, Hazard, History, Inspections, Model, Plan, Point, Study,
  Trait,
}
import ../common/statistics { fits }
import ./helpers { becomes, cohort_of, expect_tunable, exposed, step_at, with_effects }

const never_fails = Cause { name: "nothing", hazard: :constant(0.0) }

const arms = Model { causes: [never_fails], traits: [Trait { name: "arm", source: :chance(0.5) }] }

const by_arm = Plan {
  end: :after(2.0),
  dropout: Dropout { rate: 0.1, effects: [Effect { trait: "arm", ratio: 3.0 }] },
}

test "each arm drops out at its own rate, and keeps its random numbers" {
  cohort = arms.draw(100_000, seed: 1)
  study = Study(cohort, by_arm)
  records = study.records
  for (arm, share) in [(0.0, 0.818731), (1.0, 0.548812)] {
    own = records.filter(record => record.traits[0].initial == arm)
    outlasted = own.count(record => record.outcome is :outlasted(_))
    expect (F64(outlasted) / F64(own.size)).is_near(share, 0.01)
    expect study.chance_of_staying(own[0].id, 2.0).is_near(share, 1e-6)
  }

  for id, plain in Study(cohort, with_effects(by_arm, [])).records {
    if plain.traits[0].initial == 0.0 {
      expect plain.outcome.name == records[id].outcome.name
      expect plain.outcome.lower().is_near(records[id].outcome.lower(), 1e-14)
    } else {
      expect plain.outcome.lower() >= records[id].outcome.lower()
    }
  }
}

const varying = History {
  initial: 1.0,
  changes: [Change { age: 6.0, value: 0.0 }, Change { age: 7.5, value: 2.0 }],
}

const two_clocks = Plan {
  entry: :at(5.0),
  end: :after(4.0),
  dropout: Dropout {
    rate: 0.1,
    curve: step_at(2.0, before: 1.0, after: 2.0),
    effects: [Effect { trait: "x", ratio: 2.0, from: 0.5, until: 3.0 }],
  },
}

test "an effect goes by the time since entry, and its trait by age" {
  // The risk at each age, worked out by hand.
  risk = Hazard.steps(
    [
      (0.0, 0.0),
      (5.0, 0.1),
      (5.5, 0.2),
      (6.0, 0.1),
      (7.0, 0.2),
      (7.5, 0.8),
      (8.0, 0.2),
      (9.0, 0.0),
    ].map(((age, rate)) => Point { age, rate })
  )

  ages = Study(cohort_of(history: varying, count: 20_000), two_clocks).records
    .map(record => if record.outcome is :dropped_out(age) { age } else { F64.infinity() })

  expect fits(ages, age => 1.0 - (-risk.accumulated(age)).exp())
}

test "the chance of staying goes by both clocks, from entry to the study's end" {
  (age, risk) = each(
    (-1.0, 0.0),
    (4.0, 0.0),
    (5.0, 0.0),
    (6.0, 0.15),
    (7.0, 0.25),
    (8.0, 0.75),
    (9.0, 0.95),
    (20.0, 0.95),
    (F64.infinity(), 0.95),
  )

  hidden: List<Text> = each([], ["x"])
  chance =
    Study(cohort_of(history: varying), Plan { ..two_clocks, hidden }).chance_of_staying(0, age)
  expect chance.is_near((-risk).exp(), 1e-14) and (chance == 1.0) == (risk == 0.0)
}

const patients = Model {
  causes: [
    Cause {
      name: "death",
      hazard: :constant(0.2),
      effects: [Effect { trait: "sick", ratio: 3.0 }],
    },
  ],
  traits: [
    Trait { name: "size", source: :uniform(0.0, 2.0) },
    Trait { name: "sick", source: :switches_on(:constant(0.4)) },
  ],
}

const staggered = Plan {
  entry: :uniform(0.0, 2.0),
  end: :after(3.0),
  dropout: Dropout {
    rate: 0.1,
    effects: [
      Effect { trait: "sick", ratio: 5.0, from: 0.3 },
      Effect { trait: "size", ratio: 0.6, until: 2.0 },
      Effect { trait: "sick", ratio: 0.5, from: 1.0, until: 2.5 },
    ],
  },
}

fn each_curve() -> Hazard {
  each(
    Hazard.constant(1.0),
    :weibull(shape: 0.7, scale: 2.0),
    :gompertz(rate: 2.0, growth: -0.8),
    :log_logistic(shape: 2.0, median: 1.0),
    :log_normal(median: 1.0, sigma: 0.5),
    step_at(1.0, after: 2.0),
    :lines([Point { age: 0.0, rate: 2.0 }, Point { age: 2.0, rate: 0.5 }]),
    :sum([:constant(0.5), :weibull(shape: 3.0, scale: 2.0)]),
  )
}

fn on_curve(plan: Plan, take curve: Hazard) -> Plan {
  Plan { ..plan, dropout: Dropout { ..plan.dropout, curve } }
}

test "raising a subject's risk never makes it leave later, and a ratio of 1 changes nothing" {
  cohort = patients.draw(200, seed: 2)
  plan = on_curve(with_effects(staggered, each(staggered.dropout.effects, [])), each_curve())
  ratio = each(1.0, 4.0)
  more = Effect { trait: "size", ratio, from: 0.7, until: 1.9 }
  raised = Study(cohort, with_effects(plan, plan.dropout.effects + [more])).records
  for at, record in Study(cohort, plan).records {
    expect raised[at].outcome.lower() <= record.outcome.lower() + 1e-12
    if ratio == 1.0 {
      expect raised[at].outcome.lower().is_near(record.outcome.lower(), 1e-12)
    }
  }
}

// Adds up the risk of dropout in small steps: the rate, times the curve, times each effect that's
// in force, by its trait's true value at that age.
fn plain_chance(cohort: Cohort, dropout: Dropout, id: Size, entry: F64, time: F64) -> F64 {
  var risk = 0.0
  for tick in 0..1000 {
    (from, until) = (time * F64(tick) / 1000.0, time * F64(tick + 1) / 1000.0)
    middle = (from + until) / 2.0
    var part = dropout.rate * (dropout.curve.accumulated(until) - dropout.curve.accumulated(from))
    for effect in dropout.effects {
      if not (effect.from <= middle < effect.until) { continue }
      trait = cohort.trait_names.find(effect.trait) else panic("the trait is the cohort's")
      part *= effect.ratio.pow(cohort.subjects[id].traits[trait].value_at(entry + middle))
    }

    risk += part
  }

  (-risk).exp()
}

test "the chance of staying is that of the risk added up in small steps, whatever the lifetime" {
  cohort = patients.draw(12, seed: 6)
  plan = on_curve(with_effects(staggered, each(staggered.dropout.effects, [])), each_curve())
  study = Study(cohort, plan)
  expect study.left_out > 0
  for record in study.records {
    for time in [0.2, 1.1, 3.0] {
      expect study.chance_of_staying(record.id, record.entry + time)
        .is_near(plain_chance(cohort, plan.dropout, record.id, record.entry, time), 1e-3)
    }
  }
}

// With a risk of 1, the time that a subject stays is the risk that it can bear under any plan.
test "each subject drops out just where its chance of staying falls to its own random number" {
  cohort = Model { ..patients, causes: [never_fails] }.draw(300, seed: 7)
  unit = Study(cohort, Plan { end: :after(99.0), dropout: Dropout { rate: 1.0 } })
  study = Study(cohort, on_curve(staggered, each_curve()))
  for id, record in study.records {
    chance = study.chance_of_staying(id, record.outcome.last_age())
    drawn = (-unit.records[id].outcome.lower()).exp()
    expect if record.outcome is :outlasted(_) {
      chance >= drawn
    } else {
      chance.is_near(drawn, 1e-12)
    }
  }
}

test "a subject that leaves just after an age is sure to stay to that age, whatever its entry" {
  effects: List<Effect> = each([], [Effect { trait: "x", ratio: 2.0 }])
  dropout = Dropout { rate: 1.0, curve: step_at(0.3, after: 1e300), effects }
  inspections = Inspections { period: 0.3 }
  plan = Plan { entry: :uniform(0.0, 9.0), end: :after(1.0), dropout, inspections }
  study = Study(cohort_of(history: varying, count: 200), plan)
  for id, record in study.records {
    expect record.outcome == :dropped_out(record.entry + 0.3)
    expect study.chance_of_staying(id, record.entry + 0.3) == 1.0
    expect study.chance_of_staying(id, record.entry + 0.31) == 0.0
  }
}

test "only a subject with a record has a chance of staying" {
  study = Study(patients.draw(30, seed: 8), staggered)
  expect study.left_out > 0
  for id in -1..=30 {
    if study.records.any(record => record.id == id) {
      expect study.chance_of_staying(id, 0.0) == 1.0
    } else {
      expect study.chance_of_staying(id, 0.0) fails :no_record(id)
    }
  }
}

test "a subject that's left out has no chance of staying" {
  study = Study(cohort_of(step_at(4.5)), Plan { entry: :at(6.0), end: :at_age(10.0) })
  expect study.chance_of_staying(0, 7.0) fails :no_record(0)
}

// An effect with a ratio of 1 isn't quite the same as none, so neither can stand in for the other.
test "a stay that's too short for a float is 0 with no effects, and one float with any" {
  dropout = Dropout { rate: 1e300, curve: :constant(1e300) }
  plan = Plan { end: :after(5.0), dropout }
  cohort = cohort_of(history: exposed)
  expect Study(cohort, plan).records[0].outcome == :dropped_out(0.0)
  expect Study(cohort, with_effects(plan, [Effect { trait: "x", ratio: 1.0 }])).records[0].outcome
    == :dropped_out(5e-324)
}

test "a huge effect that starts as the curve stops sends nobody away, whatever the entry age" {
  dropout = Dropout {
    rate: 1e-30,
    curve: step_at(0.3, before: 1.0, after: 0.0),
    effects: [Effect { trait: "x", ratio: 1e300, from: 0.3 }],
  }

  plan = Plan { entry: :uniform(0.0, 9.0), end: :after(1.0), dropout }
  expect Study(cohort_of(history: exposed, count: 200), plan).records
    .all(record => record.outcome is :outlasted(_))
}

test "a subject that's sent away by a change in a trait leaves no earlier than the change" {
  dropout = Dropout { rate: 1e-30, effects: [Effect { trait: "x", ratio: 1e300 }] }
  plan = Plan { entry: :uniform(0.0, 0.7), end: :after(1.0), dropout }
  expect Study(cohort_of(history: becomes(1.0, age: 0.7), count: 200), plan).records
    .all(record => 0.7 <= record.outcome.lower() < 0.7 + 1e-15)
}

test "tuning with effects reaches what any rate can, and refuses the rest with that range" {
  inspections: Inspections? = each(none, Inspections { period: 0.5, missed: 0.2 })
  plan = on_curve(Plan { ..staggered, inspections }, each_curve())
  hideable = expect_tunable(patients.draw(50, seed: 3), plan)
  expect hideable > 0
}

test "tuning allows for the largest and smallest effects" {
  // The risk at a rate of 1 overflows, or else the rate that's needed nearly does.
  (value, curve) = each((704.9, 1e4), (-704.9, 0.01))
  model = Model { ..arms, causes: [Cause { name: "death", hazard: :constant(1.0) }] }
  effect = Effect { trait: "arm", ratio: value.exp() }
  dropout = Dropout { curve: :constant(curve), effects: [effect] }
  hideable = expect_tunable(model.draw(50, seed: each(0..4)), Plan { end: :after(3.0), dropout })
  expect hideable > 0
}
