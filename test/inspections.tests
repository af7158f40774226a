// When inspections are made and when the study ends: the ages on paper, and the closing inspection.

import lifetimes {
  BelowOne, Change, Decimals, Dropout, Effect, History, Inspections, Outcome, Plan, Study,
}
import ./helpers { becomes, cohort_of, exposed, row_of, step_at }

fn inspected(period: F64, entry: F64 = 0.0) -> Plan {
  Plan { entry: :at(entry), end: :after(5.0), inspections: Inspections { period } }
}

test "a failure lies between the inspections that were due, rounded or not" {
  (hazard, plan, ages) = each(
    (step_at(0.25), inspected(0.1), "0.2,0.3"),
    (step_at(1.0), inspected(0.3), "0.9,1.2"),
    (step_at(1.25), inspected(0.1, entry: 1.1), "1.2,1.3"),
    (step_at(0.3, after: 1e300), inspected(0.1), "0.3,0.4"),
  )

  row = row_of(Study(cohort_of(hazard), plan), each(:all_digits, :decimals(1)))
  expect row.ends_with(",{ages},failed_between,a")
}

test "a period with more decimals is added in floats" {
  expect row_of(Study(cohort_of(step_at(0.9)), inspected(1.0 / 3.0)))
    == "0,0,0.6666666666666666,1,failed_between,a"
}

test "a survivor outlasts the study at the age when it was due to end" {
  study = Study(cohort_of(), Plan { entry: :at(1.0), end: :after(0.36) })
  expect row_of(study) == "0,1,1.36,Inf,outlasted,"
  expect row_of(study, :decimals(2)) == "0,1.00,1.36,Inf,outlasted,"
}

test "a change at the very age of an inspection is read there" {
  history = becomes(1.0, age: 0.9)
  study = Study(cohort_of(history: history), Plan { ..inspected(0.3), measured: ["x"] })
  expect study.records[0].traits == [history]
}

// Observes a subject whose trait changes at each of these ages, and is measured.
fn expect_read_at(ages: [F64], plan: Plan) {
  changes = List.filled_by(ages.size, at => Change { age: ages[at], value: F64(at + 1) })
  history = History { initial: 0.0, changes }
  record = Study(cohort_of(history: history), Plan { ..plan, measured: ["x"] }).records[0]
  expect record.traits == [history] and record.outcome == :outlasted(ages[ages.size - 1])
}

// Times are whole numbers of their last decimal place, so that adding them is exact.
type Places = Int where 1 <= it <= 9999
type Count = Int where 1 <= it <= 20

test "each inspection and the end are at the sum on paper, at any age under a million" (
  decimals: Decimals,
  early: Places,
  period: Places,
  count: Count,
) {
  // The end is at an inspection, or just one last place after it.
  length = count * period + each(0, 1)
  entry = each(0, early, 1_000_000 * 10.pow(decimals) - length - early)
  due = List.filled_by((length - 1) / period, at => entry + (at + 1) * period) + [entry + length]
  ages = due.map(places => F64.from_decimal(places, -decimals))

  expect_read_at(ages, Plan {
    entry: :at(F64.from_decimal(entry, -decimals)),
    end: each(:after(F64.from_decimal(length, -decimals)), :at_age(ages[ages.size - 1])),
    inspections: Inspections { period: F64.from_decimal(period, -decimals) },
  })
}

test "a study that ends at a million or later is on paper until then" {
  study = Study(cohort_of(step_at(0.25)), Plan {
    ..inspected(0.1),
    end: :after(each(1e6, 1e12, 1e6 + 0.1)),
  })

  expect study.records[0].outcome == :failed_between(0.2, 0.3, 0)
}

test "any other plan's ages are added in floats" {
  (entry, period, length) = each(
    (1e-10, 0.1, 0.7),
    (0.1, 0.1000000001, 0.75),
    (0.1, 0.1, 0.7000000001),
    (1e6 + 0.1, 0.1, 0.7),
  )

  due = List.filled_by(9, at => entry + period * F64(at + 1))
  end = entry + length
  ages = due.filter(age => age < end - 1e-15 * end) + [end]
  plan = Plan { entry: :at(entry), end: :after(length), inspections: Inspections { period } }
  expect_read_at(ages, plan)
}

test "a plan is on paper as a whole or not at all, and only :at is a fixed entry" {
  plan = each(
    Plan { entry: :at(1.0), end: :after(0.36), inspections: Inspections { period: 1.0 / 3.0 } },
    Plan { entry: :uniform(1.0, 1.0), end: :after(0.36) },
  )

  expect row_of(Study(cohort_of(), plan)) == "0,1,1.3599999999999999,Inf,outlasted,"
}

test "a reading and an effect on dropout go by the same ages on paper" {
  dropout = Dropout { rate: 0.01, effects: [Effect { trait: "x", ratio: 3.0 }] }
  plan = Plan { ..inspected(0.1, entry: 1.1), end: :after(0.6), dropout, measured: ["x"] }
  study = Study(cohort_of(history: becomes(1.0, age: 1.4)), plan)
  expect row_of(study) == "0,1.1,1.7,Inf,outlasted,,0"
  expect lifetimes.observed_changes_csv(study) == "id,trait,age,value\n0,x,1.4,1\n"
  for (age, risk) in [(1.4, 0.003), (1.7, 0.012), (9.0, 0.012)] {
    expect study.chance_of_staying(0, age).is_near((-risk).exp(), 1e-15)
  }
}

test "a random age of entry isn't on paper" {
  expect_read_at([0.1, 0.2, 0.1 + 0.2, 0.35], Plan {
    ..inspected(0.1),
    entry: :uniform(0.0, 1e-300),
    end: :after(0.35),
  })
}

// Adding in floats for dropout alone would send some away just before that inspection.
test "dropout that begins at an inspection or at the end comes after it" (
  entry: Places,
  period: Places,
  count: Count,
) {
  begins = F64.from_decimal(count * period, -2)
  age = F64.from_decimal(entry + count * period, -2)
  dropout = each(
    Dropout { rate: 1.0, curve: step_at(begins, after: 1e300) },
    Dropout { rate: 1e-100, effects: [Effect { trait: "x", ratio: 1e300, from: begins }] },
  )

  inspections = Inspections { period: F64.from_decimal(period, -2) }
  plan = Plan { entry: :at(F64.from_decimal(entry, -2)), end: :after(begins), dropout, inspections }
  cohort = cohort_of(history: exposed)
  expect Study(cohort, plan).records[0].outcome == :outlasted(age)

  longer = Study(cohort, Plan { ..plan, end: :after(9999.0) })
  expect longer.records[0].outcome == :dropped_out(age)
  expect longer.chance_of_staying(0, age) == 1.0

  // An effect that's never in force during the study can't be too large.
  late = Effect { trait: "x", ratio: 1e308, from: begins }
  expect Study(cohort, Plan { ..plan, dropout: Dropout { effects: [late] } }) succeeds
}

// Returns what's seen of subjects that all fail just after this age.
fn outcomes(age: F64, plan: Plan, count: Size) -> List<Outcome> {
  Study(cohort_of(step_at(age), count: count), plan).records.map(record => record.outcome)
}

test "a failure just before the end is found by the closing inspection" {
  (age, period, jitter, end, earliest, latest) =
    each((4.99, 1.0, 0.1, 5.0, 3.9, 4.1), (0.299, 0.1, 0.01, 0.3, 0.19, 0.21))

  plan = Plan { end: :after(end), inspections: Inspections { period, jitter } }
  expect outcomes(age, plan, 10_000)
    .all(outcome => earliest <= outcome.lower() <= latest and outcome.upper() == end)
}

type Few = Int where 1 <= it <= 99

test "an inspection that's due at the end is made once and on time, whatever the plan" (
  entry: Few,
  period: Few,
  count: Few,
) {
  // Tenths are added on paper. Months and days of a year have to be rounded, up or down.
  unit = each(10.0, 12.0, 365.25)
  (start, gap, end) = (F64(entry) / unit, F64(period) / unit, F64(entry + count * period) / unit)
  jitter = gap * each(1e-3, 0.5)
  plan = Plan {
    entry: each(:at(start), :uniform(start, start)),
    end: each(:after(F64(count * period) / unit), :at_age(end)),
    inspections: Inspections { period: gap, jitter, missed: each(0.0, 0.3) },
  }

  for outcome in outcomes(end - jitter / 100.0, plan, 20) {
    expect outcome.lower() <= end - gap + jitter + 1e-12 and outcome.upper().is_near(end, 1e-12)
  }
}

test "an inspection that's due just before or after the end still has its jitter" {
  (entry, end) = each((0.0, 5.05), (0.0, 4.95), (0.0, 5.000000001), (999_990.0, 4.999999999))
  inspections = Inspections { period: 1.0, jitter: 0.1 }
  plan = Plan { entry: :at(entry), end: :after(end), inspections }
  ended = outcomes(entry + 4.94, plan, 200)
  expect ended.any(outcome => outcome.lower() > entry + 4.9)
  for id, outcome in outcomes(entry + 4.94, Plan { ..plan, end: :after(9.0) }, 200) {
    expect ended[id].lower() == outcome.lower()
    expect ended[id].upper().is_near(min(outcome.upper(), entry + end), 1e-9)
  }
}

test "a chance of missing an inspection can be checked before it's used" (number: F64) {
  chance = each(number, 0.0, 1.0)
  expect BelowOne.of(chance).map(missed => F64(Inspections { period: 1.0, missed }.missed))
    == if 0.0 <= chance < 1.0 { chance } else { none }
}
