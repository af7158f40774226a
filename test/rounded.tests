// The observed tables with their ages to a few decimals.

import csv
import lifetimes {
  Cause, Change, Decimals, Dropout, History, Inspections, Model, Plan, Study, Trait,
  observed_changes_csv, observed_csv,
}
import sim
import tasks
import ./helpers { cohort_of, number, row_of, step_at }

// Rounding has to leave this trait's value alone.
const load = History { initial: 0.123456 }

// One subject, which fails just after 4.5.
const worn = cohort_of(step_at(4.5), load)

const yearly = Plan {
  entry: :at(1.0),
  end: :at_age(10.0),
  inspections: Inspections { period: 1.0 },
}

const watched = Plan { entry: :at(1.2341), end: :at_age(10.0) }

test "round ages are written with just the decimals that were asked for" {
  study = Study(worn, yearly)
  expect row_of(study, :decimals(2)) == "0,1.00,4.00,5.00,failed_between,a,0.123456"
  expect row_of(study, :decimals(0)) == "0,1,4,5,failed_between,a,0.123456"
}

test "long ages are rounded" {
  study = Study(worn, Plan { ..watched, inspections: Inspections { period: 1.6669 } })
  expect row_of(study, :decimals(2)) == "0,1.23,2.90,4.57,failed_between,a,0.123456"
  expect row_of(study, :decimals(1)) == "0,1.2,2.9,4.6,failed_between,a,0.123456"
}

test "an unfinished case still has an upper of Inf" {
  expect row_of(Study(worn, Plan { ..watched, end: :at_age(3.14159) }), :decimals(2))
    == "0,1.23,3.14,Inf,outlasted,,0.123456"

  dropout = Dropout { rate: 1.0, curve: step_at(2.0) }
  expect row_of(Study(worn, Plan { ..watched, dropout }), :decimals(2))
    == "0,1.23,3.23,Inf,dropped_out,,0.123456"
}

test "small and large ages have no exponent" {
  study = Study(cohort_of(:constant(0.0), load), Plan { entry: :at(1e-7), end: :at_age(1e21) })
  expect row_of(study, :decimals(3)) == "0,0.000,1000000000000000000000.000,Inf,outlasted,,0.123456"
  expect row_of(study, :decimals(9)).starts_with("0,0.000000100,")
}

test "an interval keeps a lifetime that rounding to the nearest would leave out" {
  expect row_of(
    Study(cohort_of(step_at(3.7), load), Plan { ..yearly, entry: :at(1.6) }),
    :decimals(0),
  ) == "0,1,3,5,failed_between,a,0.123456"
  expect row_of(
    Study(cohort_of(step_at(4.2), load), Plan { ..yearly, entry: :at(1.4) }),
    :decimals(0),
  ) == "0,1,3,5,failed_between,a,0.123456"
  expect row_of(
    Study(cohort_of(step_at(4.9), load), Plan { ..watched, end: :at_age(4.8) }),
    :decimals(0),
  ) == "0,1,4,Inf,outlasted,,0.123456"
}

// One subject, which fails at the first float after 0.3.
const just_past = cohort_of(step_at(0.3, after: 1e300), load)

test "an inspection on paper is exactly at its round age, and so before a failure a float later" {
  expect just_past.subjects[0].lifetime() == 0.30000000000000004
  plan = Plan { end: :at_age(1.0), inspections: Inspections { period: 0.1 } }
  expect row_of(Study(just_past, plan), :decimals(1)) == "0,0.0,0.3,0.4,failed_between,a,0.123456"
}

test "an inspection that's a float past a round age is rounded up, as a lifetime may be there" {
  // This plan's ages aren't added on paper.
  plan = Plan { end: :at_age(2.0 / 3.0), inspections: Inspections { period: 0.1 } }
  expect row_of(Study(just_past, plan), :decimals(1)) == "0,0.0,0.2,0.4,failed_between,a,0.123456"
}

test "an exact failure lies between lower and upper, which are equal only if it's round" {
  expect row_of(Study(worn, watched), :decimals(2)) == "0,1.23,4.50,4.51,failed_at,a,0.123456"

  at_the_very_age = cohort_of(step_at(4.5.nextafter(0.0), after: 1e300), load)
  expect row_of(Study(at_the_very_age, watched), :decimals(2))
    == "0,1.23,4.50,4.50,failed_at,a,0.123456"
}

test "rounding can leave no time at risk" {
  study = Study(cohort_of(step_at(1.5)), Plan { entry: :at(1.2), end: :after(5.0) })
  expect row_of(study, :decimals(0)) == "0,1,1,2,failed_at,a"
}

test "a whole study whose ages need no more decimals keeps every value" {
  model = Model { causes: [Cause { name: "wear", hazard: :weibull(shape: 3.0, scale: 8.0) }] }
  study = Study(model.draw(100_000, seed: 1), Plan {
    entry: :at(2.0),
    end: :at_age(10.0),
    dropout: Dropout { rate: 0.1 },
    inspections: Inspections { period: 0.25 },
  })

  full = csv.rows(observed_csv(study), ',')
  rounded = csv.rows(observed_csv(study, :decimals(2)), ',')
  expect rounded.size == full.size > 95_000 and rounded[0] == full[0]
  for at in 1..full.size {
    expect rounded[at][0] == full[at][0] and rounded[at][4..] == full[at][4..]
    for column in 1..=3 {
      expect number(rounded[at][column]) == number(full[at][column])
    }
  }
}

test "neither table can be had with -1 or 10 decimals" {
  study = Study(worn, yearly)
  count = each(-1..=10)
  expect (Decimals.of(count) is none) == (count == -1 or count == 10)
  if count == -1 or count == 10 {
    sim.allow_panics(2)
    expect tasks.isolated(() => observed_csv(study, :decimals(count))) fails tasks.StopReport { .. }
    expect tasks.isolated(
      () => observed_changes_csv(study, :decimals(count))
    ) fails tasks.StopReport { .. }
  }
}

test "a rounded table refuses the names that an unrounded one does" {
  clash = cohort_of(step_at(4.5), load, trait: "entry")
  expect observed_csv(Study(clash, yearly), :decimals(2)) fails :column_taken("entry")

  unnamed = cohort_of(step_at(4.5), load, cause: "")
  expect observed_csv(Study(unnamed, yearly), :decimals(2)) fails :unnamed_cause
}

// Returns a cohort and a study with every kind of random age, in this unit of time.
fn messy_study(unit: F64, is_inspected: Bool) -> (lifetimes.Cohort, Study) {
  model = Model {
    causes: [Cause { name: "wear", hazard: :weibull(shape: 2.0, scale: 4.0 * unit) }],
    traits: [
      Trait { name: "size", source: :normal(0.0, 1.0) },
      Trait { name: "leaking", source: :switches_on(:constant(0.3 / unit)) },
      Trait { name: "noisy", source: :switches_on(:constant(0.3 / unit)) },
    ],
  }

  inspections = Inspections { period: 0.7 * unit, jitter: 0.2 * unit, missed: 0.2 }
  plan = Plan {
    entry: :uniform(0.0, 3.0 * unit),
    end: :after(3.0 * unit),
    dropout: Dropout { rate: 0.2 / unit },
    inspections: if is_inspected { inspections } else { none },
    measured: if is_inspected { ["noisy"] } else { [] },
  }

  cohort = model.draw(150, seed: 1)
  (cohort, Study(cohort, plan))
}

// Checks the cell's form, and that it's under one in its last place from the unrounded cell. That's
// worked out in whole numbers, since floats can't tell at the ninth decimal of a large age.
fn expect_close(cell: Str, full: Str, decimals: Decimals) {
  if full == "Inf" {
    expect cell == "Inf"
    return
  }

  (whole, fraction) = cell.cut('.')
  expect whole.size > 0
    and fraction.map(digits => digits.size) == if decimals > 0 { decimals } else { none }
  last_places = cell.replace(".", "").parse_digits(10) else panic("{cell} isn't just digits")

  (full_whole, full_fraction) = number(full).without_exponent().cut('.')
  places = (full_fraction else "").pad_end(decimals, '0')
  below = "{full_whole}{places[..decimals]}".parse_digits(10) else panic("{full} is too large")
  expect last_places == below or last_places == below + 1 and places.size > decimals
}

test "a rounded row has close ages from its entry on, and its interval has the true lifetime" {
  (cohort, study) = messy_study(unit: each(1e-7, 1.0, 1e8), is_inspected: each(true, false))
  full = csv.rows(observed_csv(study), ',')
  for decimals in 0..=9 {
    rounded = csv.rows(observed_csv(study, :decimals(decimals)), ',')
    expect rounded.size == full.size > 100 and rounded[0] == full[0]
    for at, record in study.records {
      row = rounded[at + 1]
      expect row[0] == full[at + 1][0] and row[4..] == full[at + 1][4..]
      for column in 1..=3 { expect_close(row[column], full[at + 1][column], decimals) }

      (entry, lower, upper) = (number(row[1]), number(row[2]), number(row[3]))
      lifetime = cohort.subjects[record.id].lifetime()
      expect entry <= lower and entry < lifetime
      expect lower < lifetime <= upper or row[4] == "failed_at" and lower == lifetime == upper
    }
  }
}

test "changes that come to have the same age both stay, and the true table isn't rounded" {
  changes = [
    Change { age: 2.0012, value: 2.0 },
    Change { age: 2.0034, value: 3.0 },
    Change { age: 3.1, value: 0.987654 },
  ]

  cohort = cohort_of(step_at(4.5), History { ..load, changes })
  header = "id,trait,age,value\n"
  expect observed_changes_csv(Study(cohort, yearly), :decimals(2))
    == header + "0,x,2.00,2\n0,x,2.00,3\n0,x,3.10,0.987654\n"
  expect observed_changes_csv(Study(cohort, Plan { ..yearly, measured: ["x"] }), :decimals(2))
    == header + "0,x,3.00,3\n0,x,4.00,0.987654\n"
  expect lifetimes.true_changes_csv(cohort)
    == header + "0,x,2.0012,2\n0,x,2.0034,3\n0,x,3.1,0.987654\n"
}

test "a change just after entry or just before the end stays within its subject's row" {
  changes = [
    Change { age: 1.2361, value: 1.0 },
    Change { age: 1.2371, value: 2.0 },
    Change { age: 3.148, value: 3.0 },
  ]

  study = Study(cohort_of(step_at(4.5), History { ..load, changes }), Plan {
    entry: :at(1.237),
    end: :at_age(3.149),
  })

  expect row_of(study, :decimals(2)) == "0,1.23,3.14,Inf,outlasted,,1"
  expect observed_changes_csv(study, :decimals(2)) == "id,trait,age,value\n0,x,1.23,2\n0,x,3.14,3\n"
}

test "a rounded change has a close age, from its subject's entry to its last age" {
  (_, study) = messy_study(unit: each(1e-7, 1.0, 1e8), is_inspected: each(true, false))
  full = csv.rows(observed_changes_csv(study), ',')
  for decimals in 0..=9 {
    subjects = csv.rows(observed_csv(study, :decimals(decimals)), ',')
    rounded = csv.rows(observed_changes_csv(study, :decimals(decimals)), ',')
    expect rounded.size == full.size > 20 and rounded[0] == full[0]
    for at in 1..full.size {
      [id, trait, age, value] = rounded[at] else panic("a row has four cells")
      expect [id, trait, full[at][2], value] == full[at]
      expect_close(age, full[at][2], decimals)

      // A reading is only taken of a subject that's found working.
      row = subjects.first_where(other => other[0] == id) else panic("{id} has no row")
      is_reading = study.plan.measured.has(trait)
      last_age = if is_reading or row[3] == "Inf" { row[2] } else { row[3] }
      expect number(row[1]) <= number(age) <= number(last_age)
    }
  }
}
