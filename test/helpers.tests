// What the tests of the whole package share.

import lifetimes {
  Cause, Change, Cohort, Dropout, Effect, Finite, Hazard, History, Model, Plan, Point, Precision,
  Study, Trait,
}

// By default the step is so high that it strikes just after this age, whatever the seed.
pub fn step_at(age: F64, before: F64 = 0.0, after: F64 = 1e9) -> Hazard {
  :steps([Point { age: 0.0, rate: before }, Point { age, rate: after }])
}

// The history of a trait that's 0 until this age.
pub fn becomes(value: Finite, age: F64) -> History {
  History { initial: 0.0, changes: [Change { age, value }] }
}

// The history of a trait that's 1 all its life.
pub const exposed = History { initial: 1.0 }

// Draws subjects with one cause, which by default never strikes. If there's a history, they all
// have it as their one trait.
pub fn cohort_of(
  hazard: Hazard = :constant(0.0),
  history: History? = none,
  effects: [Effect] = [],
  count: Size = 1,
  cause: Str = "a",
  trait: Str = "x",
) -> Cohort {
  var model = Model { causes: [Cause { name: cause, hazard, effects }] }
  if history is some(own) {
    model.traits.push(Trait { name: trait, source: :given(List.filled(count, own)) })
  }

  model.draw(count, seed: 1)
}

pub fn with_effects(plan: Plan, take effects: List<Effect>) -> Plan {
  Plan { ..plan, dropout: Dropout { ..plan.dropout, effects } }
}

// Returns the only row of the observed table.
pub fn row_of(study: Study, ages: Precision = :all_digits) -> Text {
  [header, row] = lifetimes.observed_csv(study, ages).lines() else panic("there's one row")
  expect header == (["id,entry,lower,upper,outcome,cause"] + study.trait_names).join(",")
  row
}

pub fn number(cell: Str) -> F64 {
  if cell == "Inf" { F64.infinity() } else { cell.to_float() else panic("{cell} isn't a number") }
}

pub fn lives(cohort: Cohort) -> List<F64> { cohort.subjects.map(subject => subject.lifetime()) }

pub fn expect_lives(cohort: Cohort, ages: [F64]) {
  for id, life in lives(cohort) { expect life.is_near(ages[id], 5e-7) }
}

// Expects tuning to reach each count that a rate up to the highest can, and to refuse the rest with
// that range. Returns how many failures dropout can hide.
pub fn expect_tunable(cohort: Cohort, plan: Plan, highest_rate: F64 = F64.max_value()) -> Int {
  full = Study(cohort, Plan { ..plan, dropout: Dropout {} })
  size = F64(full.records.size)
  fewest = full.unfinished()
  highest = Dropout { ..plan.dropout, rate: highest_rate }
  most = Study(cohort, Plan { ..plan, dropout: highest }).unfinished()

  for count in 0..=full.records.size {
    study = Study.tuned(cohort, plan, F64(count) / size) catch problem {
      expect not (fewest <= count <= most)
      expect problem == :share_out_of_reach(F64(fewest) / size, F64(most) / size)
      continue
    }

    expect fewest <= count <= most
    expect study.unfinished() == count and study == Study(cohort, study.plan)
    expect study.plan
      == Plan { ..plan, dropout: Dropout { ..plan.dropout, rate: study.plan.dropout.rate } }
  }

  most - fewest
}
