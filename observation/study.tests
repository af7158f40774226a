import ../common/statistics { fits, is_share_near }
import ../truth/cause { Cause }
import ../truth/cohort { Model }
import ../truth/traits { Trait }
import ./any_plan { versions }
import ./plan { Dropout }
import ./schedule { Inspections }

const pumps = Model {
  causes: [
    Cause { name: "wear", hazard: :weibull(shape: 2.0, scale: 6.0) },
    Cause { name: "shock", hazard: :constant(0.05) },
  ],
  traits: [Trait { name: "serviced", source: :switches_on(:constant(0.3)) }],
}

const immortals = Model { causes: [Cause { name: "nothing", hazard: :constant(0.0) }] }

fn survival(age: F64) -> F64 { (-age * age / 36.0 - 0.05 * age).exp() }

test "with nothing to mask them, the true lifetimes are seen" {
  cohort = pumps.draw(500, seed: 1)
  study = Study(cohort, Plan { end: :at_age(1000.0) })
  expect study.left_out == 0 and study.unfinished() == 0
  for id, subject in cohort.subjects {
    failure = subject.failure else panic("every pump wears out")
    expect study.records[id].outcome == :failed_at(failure.age, failure.cause)
  }
}

test "those who fail before entry are left out and counted" {
  cohort = pumps.draw(5000, seed: 2)
  study = Study(cohort, Plan { entry: :at(3.0), end: :after(2.0) })
  expect study.left_out == cohort.subjects.count(subject => subject.lifetime() <= 3.0)
  expect is_share_near(study.left_out, 5000, 1.0 - survival(3.0))
  expect study.records.all(record => cohort.subjects[record.id].lifetime() > 3.0)
  expect study.unfinished() == cohort.subjects.count(subject => subject.lifetime() > 5.0)
}

test "a failure at the very age of entry is left out, and one at the very end is seen" {
  cohort = pumps.draw(1, seed: 3)
  failure = cohort.subjects[0].failure else panic("every pump wears out")
  expect Study(cohort, Plan { entry: :at(failure.age), end: :after(1.0) }).left_out == 1
  expect Study(cohort, Plan { end: :at_age(failure.age) }).unfinished() == 0
}

test "entry is uniform, and dropout follows its curve from entry" {
  dropout = Dropout { rate: 0.5, curve: :weibull(shape: 2.0, scale: 1.0) }
  plan = Plan { entry: :uniform(2.0, 6.0), end: :after(100.0), dropout }
  records = Study(immortals.draw(10_000, seed: 4), plan).records
  expect fits(records.map(record => record.entry), age => (age - 2.0) / 4.0)
  expect records.all(record => record.outcome is :dropped_out(_))

  stays = records.map(record => record.outcome.lower() - record.entry)
  expect fits(stays, time => 1.0 - (-0.5 * time * time).exp())
}

test "a record doesn't show a trait's future" {
  cohort = pumps.draw(500, seed: 5)
  for record in Study(cohort, Plan { end: :after(4.0), dropout: Dropout { rate: 0.2 } }).records {
    changes = cohort.subjects[record.id].traits[0].changes
    expect record.traits[0].changes
      == changes.filter(change => change.age <= record.outcome.lower())
  }
}

test "a plan's draws repeat, and only a new replicate changes its entries" {
  cohort = immortals.draw(20, seed: 6)
  plan = Plan { entry: :uniform(0.0, 1.0), end: :after(9.0), dropout: Dropout { rate: 0.2 } }
  records = Study(cohort, plan).records
  expect Study(cohort, plan).records == records

  entries = records.map(record => record.entry)
  expect Study(cohort, Plan { ..plan, dropout: Dropout {} }).records.map(r => r.entry) == entries
  expect Study(cohort, Plan { ..plan, replicate: 1 }).records.map(r => r.entry) != entries
}

const masking = Plan {
  entry: :uniform(0.0, 4.0),
  end: :after(3.0),
  dropout: Dropout { rate: 0.3 },
  inspections: Inspections { period: 0.7, jitter: 0.2, missed: 0.3 },
}

test "a record's traits run to the end of its interval, wherever in it the failure was" {
  cohort = pumps.draw(1000, seed: 10)
  var changes_after_failure = 0
  for record in Study(cohort, masking).records {
    last_age = if record.outcome is :failed_between(_, by, _) { by } else { record.outcome.lower() }
    subject = cohort.subjects[record.id]
    changes = subject.traits[0].changes.filter(change => change.age <= last_age)
    expect record.traits[0].changes == changes
    changes_after_failure += changes.count(change => change.age > subject.lifetime())
  }

  expect changes_after_failure > 0
}

test "a larger cohort's study starts with the same records" (seed: Int) {
  records = Study(pumps.draw(30, seed), masking).records
  expect records.filter(record => record.id < 10) == Study(pumps.draw(10, seed), masking).records
}

// Otherwise the way that a record ends would hint at a failure that the study didn't see.
test "an unfinished record is what a subject that never fails would get" (seed: Int) {
  plan = Plan { ..masking, inspections: each(masking.inspections, none) }
  unfailing = Study(immortals.draw(30, seed), plan).records
  for record in Study(pumps.draw(30, seed), plan).records {
    expect record.entry == unfailing[record.id].entry
    if record.outcome.is_unfinished() {
      expect record.outcome == unfailing[record.id].outcome
    } else {
      expect record.outcome.upper() <= unfailing[record.id].outcome.lower()
    }
  }
}

// Returns how long each of twenty subjects that never fail was seen for.
fn times_seen(plan: Plan) -> List<F64> {
  Study(immortals.draw(20, seed: 8), plan).records
    .map(record => record.outcome.lower() - record.entry)
}

test "changing one part of a plan leaves the other parts' draws alone" {
  seen = times_seen(masking)
  from_birth = times_seen(Plan { ..masking, entry: :at(0.0) })
  longer = times_seen(Plan { ..masking, end: :after(9.0) })
  watched = times_seen(Plan { ..masking, inspections: none })
  closely = times_seen(Plan { ..masking, inspections: Inspections { period: 1e-9 } })
  for id in 0..20 {
    expect from_birth[id].is_near(seen[id], 1e-12)
    expect closely[id].is_near(watched[id], 2e-9)
    if watched[id] < 2.99 { expect longer[id] == seen[id] }
  }

  // Dropout can hide a failure, but doesn't move the inspections around one that's seen.
  cohort = pumps.draw(200, seed: 9)
  staying = Study(cohort, Plan { ..masking, dropout: Dropout {} }).records
  for at, record in Study(cohort, masking).records {
    if record.outcome is not :dropped_out(_) { expect record == staying[at] }
  }
}

test "any plan tells the truth or is refused, and leaves the cohort alone" (
  drawn: Plan,
  seed: Int,
) {
  cohort = pumps.draw(10, seed)
  plan = each(versions(drawn, cohort.trait_names))
  study = Study(cohort, plan) catch _ { return }
  expect cohort.subjects == pumps.draw(10, seed).subjects
  for record in study.records {
    lifetime = cohort.subjects[record.id].lifetime()
    expect record.entry <= record.outcome.lower() <= lifetime <= record.outcome.upper()
    expect study.chance_of_staying(record.id, F64.infinity())
      <= study.chance_of_staying(record.id, record.outcome.last_age())
  }
}

test "a study ends a set time after each entry, or at a set age" {
  cohort = immortals.draw(20, seed: 11)
  plan = Plan { ..masking, dropout: Dropout {}, inspections: each(masking.inspections, none) }
  expect Study(cohort, plan).records.all(record => record.outcome == :outlasted(record.entry + 3.0))
  expect Study(cohort, Plan { ..plan, end: :at_age(4.0) }).records
    .all(record => record.outcome == :outlasted(4.0))
}

test "a study may end at the very age of entry" {
  plan = Plan { entry: :at(4.0), end: :at_age(4.0), inspections: each(masking.inspections, none) }
  expect Study(immortals.draw(1, seed: 12), plan).records[0].outcome == :outlasted(4.0)
}

test "a plan that makes no sense is refused" {
  cohort = pumps.draw(0, seed: 7)
  expect Study(cohort, Plan { entry: :uniform(2.0, 1.0), end: :after(1.0) }) fails :empty_range(
    "entry ages"
  )
  expect Study(cohort, Plan {
    entry: :uniform(1.0, 5.0),
    end: :at_age(4.0),
  }) fails :ends_before_entry

  expect Study(cohort, Plan { entry: :at(1e308), end: :after(1e308) }) fails :too_large(_)

  inspections = Inspections { period: 1.0, jitter: 0.6 }
  expect Study(cohort, Plan { end: :after(1.0), inspections }) fails :too_much_jitter
}
