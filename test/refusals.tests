// The plans that are refused for how they use a trait, and the nearest that are accepted.

import lifetimes { Change, Dropout, Effect, History, Inspections, Plan, Problem, Study }
import ./helpers { becomes, cohort_of, exposed, step_at, with_effects }

// One subject, which fails just after 4.5. Its score rises from 6 to 7 at 4.2.
const scored =
  cohort_of(step_at(4.5), History { ..becomes(7.0, age: 4.2), initial: 6.0 }, trait: "score")

const yearly = Plan {
  entry: :at(1.0),
  end: :at_age(10.0),
  inspections: Inspections { period: 1.0 },
  measured: ["score"],
}

const too_strong = with_effects(yearly, [Effect { trait: "score", ratio: 1e50 }])

test "a plan that misuses a trait is refused, by tuning too" {
  (plan, problem): (Plan, Problem) = each(
    (with_effects(yearly, [Effect { trait: "scar", ratio: 2.0 }]), :unknown_trait("scar")),
    (Plan { ..yearly, hidden: ["scar"] }, :unknown_listed_trait("scar")),
    (Plan { ..yearly, measured: ["scar"] }, :unknown_listed_trait("scar")),
    (
      with_effects(yearly, [Effect { trait: "score", ratio: 2.0, from: 3.0, until: 2.0 }]),
      :empty_range("the effect of score on dropout"),
    ),
    (Plan { ..yearly, hidden: ["score"] }, :listed_twice("score")),
    (Plan { ..yearly, measured: ["score", "score"] }, :listed_twice("score")),
    (Plan { ..yearly, inspections: none }, :never_inspected("score")),
    (too_strong, :too_large("the effect of the traits on dropout")),
  )

  is_tuned = each(false, true)
  _ = (if is_tuned { Study.tuned(scored, plan, 0.0) } else { Study(scored, plan) }) catch e {
    expect e == problem
    return
  }

  panic("the plan was accepted")
}

test "an effect that's only too large after the study's end is accepted" {
  plan = Plan { ..too_strong, end: :at_age(4.0) }
  expect Study(scored, plan) succeeds
  expect Study.tuned(scored, plan, 1.0) succeeds
}

test "an effect that makes no sense is refused, even with no subjects and no dropout" {
  cohort = cohort_of(history: exposed, count: 0, trait: "arm")
  plan = Plan { end: :after(1.0) }
  misspelled = Effect { trait: "ram", ratio: 2.0 }
  backward = Effect { trait: "arm", ratio: 2.0, from: 3.0, until: each(2.0, F64.nan()) }
  expect Study(cohort, with_effects(plan, [misspelled])) fails :unknown_trait("ram")
  expect Study(cohort, with_effects(plan, [backward])) fails :empty_range(
    "the effect of arm on dropout"
  )
}

test "a trait can only be hidden once, and if the cohort has it" {
  cohort = cohort_of(history: exposed, count: 0, trait: "frail")
  plan = Plan {
    end: :after(5.0),
    dropout: Dropout { rate: 0.1, effects: [Effect { trait: "frail", ratio: 5.0 }] },
  }

  expect Study(cohort, Plan { ..plan, hidden: ["fail"] }) fails :unknown_listed_trait("fail")
  expect Study(cohort, Plan { ..plan, hidden: ["frail", "frail"] }) fails :listed_twice("frail")
}

test "effects may scale dropout by up to exp(705), either way, whatever the rate" {
  sign = each(1.0, -1.0)
  effect = Effect { trait: "x", ratio: 1.0.exp() }
  plan = Plan { end: :after(2.0), dropout: Dropout { rate: each(0.0, 1e300), effects: [effect] } }
  expect Study(cohort_of(history: becomes(sign * 704.9, age: 1.0)), plan) succeeds
  expect Study(cohort_of(history: becomes(sign * 705.1, age: 1.0)), plan) fails :too_large(
    "the effect of the traits on dropout"
  )
}

test "an effect isn't too large before entry, from the study's end on, or while it's not in force" {
  huge = Effect { trait: "x", ratio: 1e300 }
  plan = Plan { entry: :uniform(1.0, 2.0), end: :at_age(7.3) }
  outside = History {
    initial: 9.0,
    changes: [Change { age: 1.0, value: 0.0 }, Change { age: 7.3, value: 9.0 }],
  }

  expect Study(cohort_of(history: outside, count: 100), with_effects(plan, [huge])) succeeds
  expect Study(
    cohort_of(history: outside),
    with_effects(Plan { ..plan, entry: :at(1.0) }, [huge]),
  ) succeeds

  effects: List<Effect> = each(
    [Effect { ..huge, from: 3.2 }],
    [Effect { ..huge, from: 1.0, until: 1.0 }],
    [huge, Effect { ..huge, ratio: 1e-300 }],
  )

  cohort = cohort_of(history: History { initial: 9.0 }, count: 100)
  expect Study(cohort, with_effects(Plan { ..plan, end: :after(3.2) }, effects)) succeeds
}

test "only the effects on a subject that enters can be too large" {
  cohort = cohort_of(step_at(1.0), becomes(9.0, age: 3.0))
  plan = with_effects(Plan { end: :after(5.0) }, [Effect { trait: "x", ratio: 1e300 }])
  expect Study(cohort, plan) fails :too_large(_)
  expect Study(cohort, Plan { ..plan, entry: :at(2.0) }).left_out == 1
}
