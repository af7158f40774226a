// The inspection at the study's end.

import lifetimes { Cause, Hazard, Inspections, Model, Outcome, Plan, Point, Study }
import ./helpers { cohort_of, step_at }

// Returns what's seen of subjects that all fail just after this age.
fn outcomes(age: F64, plan: Plan, count: Size) -> List<Outcome> {
  Study(cohort_of(step_at(age), count: count), plan).records.map(record => record.outcome)
}

test "a failure just before the end is found by the closing inspection" {
  (age, period, jitter, end, earliest, latest) =
    each((4.99, 1.0, 0.1, 5.0, 3.9, 4.1), (0.299, 0.1, 0.01, 0.3, 0.19, 0.21))

  plan = Plan { end: :after(end), inspections: Inspections { period, jitter } }
  expect outcomes(age, plan, 10_000)
    .all(outcome => earliest <= outcome.lower() <= latest and outcome.upper() == end)
}

type Few = Int where 1 <= it <= 99

test "an inspection that's due at the end is made once and on time, whatever the plan" (
  entry: Few,
  period: Few,
  count: Few,
) {
  // Tenths are added on paper. Months and days of a year have to be rounded, up or down.
  unit = each(10.0, 12.0, 365.25)
  (start, gap, end) = (F64(entry) / unit, F64(period) / unit, F64(entry + count * period) / unit)
  jitter = gap * each(1e-3, 0.5)
  plan = Plan {
    entry: each(:at(start), :uniform(start, start)),
    end: each(:after(F64(count * period) / unit), :at_age(end)),
    inspections: Inspections { period: gap, jitter, missed: each(0.0, 0.3) },
  }

  for outcome in outcomes(end - jitter / 100.0, plan, 20) {
    expect outcome.lower() <= end - gap + jitter + 1e-12 and outcome.upper().is_near(end, 1e-12)
  }
}

test "an inspection that's due just before or after the end still has its jitter" {
  (entry, end) = each((0.0, 5.05), (0.0, 4.95), (0.0, 5.000000001), (999_990.0, 4.999999999))
  inspections = Inspections { period: 1.0, jitter: 0.1 }
  plan = Plan { entry: :at(entry), end: :after(end), inspections }
  ended = outcomes(entry + 4.94, plan, 200)
  expect ended.any(outcome => outcome.lower() > entry + 4.9)
  for id, outcome in outcomes(entry + 4.94, Plan { ..plan, end: :after(9.0) }, 200) {
    expect ended[id].lower() == outcome.lower()
    expect ended[id].upper().is_near(min(outcome.upper(), entry + end), 1e-9)
  }
}
