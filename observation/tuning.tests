import ../common/statistics { is_share_near }
import ../test/helpers { expect_tunable, step_at }
import ../truth/cause { Cause }
import ../truth/cohort { Model }
import ../truth/hazard { Hazard }
import ../truth/points { Point }
import ../truth/traits { Trait }
import ./any_plan { versions }
import ./plan { Dropout, Plan }
import ./schedule { Inspections }
import ./study { Study }

const lamps = Model { causes: [Cause { name: "burnout", hazard: :constant(1.0) }] }

test "every count within reach is met exactly" {
  curve = each(Hazard.constant(1.0), :weibull(shape: 3.0, scale: 2.0), :log_normal(1.0, 0.5))
  inspections: Inspections? = each(none, Inspections { period: 0.4, jitter: 0.1, missed: 0.2 })
  plan = Plan {
    entry: :uniform(0.0, 1.0),
    end: :after(2.0),
    dropout: Dropout { curve },
    inspections,
    replicate: each(0, 7),
  }

  cohort = lamps.draw(80, seed: 1)
  full = Study(cohort, plan)
  for count in full.unfinished()..=full.records.size {
    study = Study.tuned(cohort, plan, F64(count) / F64(full.records.size))
    expect study.unfinished() == count and study.left_out == full.left_out
    expect study.plan == Plan { ..plan, dropout: Dropout { rate: study.plan.dropout.rate, curve } }
    expect Study(cohort, study.plan).records == study.records
  }
}

test "the tuned rate is the theory's, and carries over to another cohort" {
  // With constant risks, the share that drops out is rate / (rate + 1).
  plan = Plan { end: :after(100.0), dropout: Dropout { rate: 50.0 } }
  tuned = Study.tuned(lamps.draw(40_000, seed: 2), plan, 0.2).plan
  expect tuned.dropout.rate.is_near(0.25, 0.01)
  expect is_share_near(Study(lamps.draw(4000, seed: 3), tuned).unfinished(), 4000, 0.2)
}

test "a share is rounded to the nearest whole subject" {
  cohort = lamps.draw(10, seed: 4)
  plan = Plan { end: :after(100.0) }
  expect Study.tuned(cohort, plan, 0.04).unfinished() == 0
  expect Study.tuned(cohort, plan, 0.34).unfinished() == 3
  expect Study.tuned(cohort, plan, 0.36).unfinished() == 4
  expect Study.tuned(cohort, plan, 0.25).unfinished() == 3
  expect Study.tuned(cohort, plan, 0.75).unfinished() == 8
}

test "the rate that the plan came with makes no difference" {
  cohort = lamps.draw(50, seed: 8)
  plan = Plan { end: :after(100.0) }
  share = each(0.0, 0.3)
  expect Study.tuned(cohort, Plan { ..plan, dropout: Dropout { rate: 9.0 } }, share).plan
    == Study.tuned(cohort, plan, share).plan
}

test "a share out of reach is refused, with the range that's possible" {
  // Nobody can drop out in the first 0.5, so the failures before then can't be hidden.
  curve = step_at(0.5, after: 1.0)
  plan = Plan { end: :after(1.0), dropout: Dropout { curve } }
  cohort = lamps.draw(100, seed: 5)
  _ = Study.tuned(cohort, plan, each(0.1, 0.9)) catch :share_out_of_reach(lowest, highest) {
    expect lowest == F64(cohort.subjects.count(subject => subject.lifetime() > 1.0)) / 100.0
    expect highest == F64(cohort.subjects.count(subject => subject.lifetime() > 0.5)) / 100.0
    return
  }

  panic("the share was accepted")
}

test "a failure that's found just as dropout begins can't be hidden" {
  // Nobody drops out in the first year, so everyone is there for the first yearly inspection.
  curve = step_at(1.0, after: 1.0)
  plan = Plan {
    entry: :uniform(0.0, 3.0),
    end: :after(5.0),
    dropout: Dropout { curve },
    inspections: Inspections { period: 1.0 },
  }

  cohort = lamps.draw(1000, seed: 1)
  records = Study(cohort, plan).records
  later = records.count(record => record.outcome.upper() > record.entry + 1.5)
  _ = Study.tuned(cohort, plan, 0.99) catch :share_out_of_reach(_, highest) {
    expect highest == F64(later) / F64(records.size)
    expect Study.tuned(cohort, plan, highest).unfinished() == later
    return
  }

  panic("the share was accepted")
}

// Times are a few tenths, so that they often coincide, and their sums have to be rounded.
type Tenths = Int where 1 <= it <= 9

fn time_of(tenths: Int) -> F64 { F64(tenths) / 10.0 }

test "tuning reaches what any rate can, and refuses the rest with that range" (
  entry: Tenths,
  period: Tenths,
  length: Tenths,
  seed: Int,
) {
  // Dropout begins at an inspection, or at the study's end.
  begins = time_of(each(period, 3 * period, length))
  calm = Point { age: 0.0, rate: 0.0 }
  curve = each(
    step_at(begins, after: 1.0),
    :lines([calm, Point { age: begins, rate: 0.0 }, Point { age: 9.0, rate: 1.0 }]),
  )

  plan = Plan {
    entry: each(:at(time_of(entry)), :uniform(0.0, time_of(entry))),
    end: each(:after(time_of(length)), :at_age(time_of(entry + length))),
    dropout: Dropout { curve },
    inspections: Inspections { period: time_of(period) },
  }

  cohort = lamps.draw(20, seed)
  if Study(cohort, plan).records.is_empty() { return }
  _ = expect_tunable(cohort, plan, highest_rate: 1e300)
}

test "an empty table has no share" {
  plan = Plan { entry: :at(1000.0), end: :after(1.0) }
  expect Study.tuned(lamps.draw(each(0, 10), seed: 6), plan, 0.5) fails :nobody_entered
}

test "a curve too steep to tune is refused" {
  // The accumulated risk overflows for almost everyone, so that any rate hides them all.
  plan = Plan { end: :after(100.0), dropout: Dropout { curve: :gompertz(rate: 1.0, growth: 1e6) } }
  expect Study.tuned(lamps.draw(10, seed: 7), plan, 0.5) fails :dropout_too_abrupt
}

test "any plan is tuned or refused, with no panic" (drawn: Plan, share: Probability, seed: Int) {
  model = Model { ..lamps, traits: [Trait { name: "dim", source: :switches_on(:constant(1.0)) }] }
  plan = each(versions(drawn, ["dim"]))
  study = Study.tuned(model.draw(10, seed), plan, share) catch _ { return }
  expect F64(study.unfinished()).is_near(share * F64(study.records.size), 0.5)
}
