# lifetimes
Test data for survival analysis, whose truth you know. You describe each cause of failure by a hazard
curve and the traits that scale it. This Stet package draws true lifetimes from that, and then masks
them as a study would, by late entry, dropout and periodic inspection.

Add it to your program with `stet add PATH-TO-THIS-FOLDER local/lifetimes`.

```stet
import local/lifetimes { Cause, Effect, Inspections, Model, Plan, Study, Trait }

fn main() {
  model = Model {
    traits: [Trait { name: "coated", source: :chance(0.5) }],
    causes: [
      Cause {
        name: "wear",
        hazard: :weibull(shape: 3.0, scale: 8.0),
        effects: [Effect { trait: "coated", ratio: 0.5 }],
      },
      Cause { name: "shock", hazard: :constant(0.04) },
    ],
  }

  plan = Plan {
    entry: :uniform(low: 0.0, high: 5.0),
    end: :after(7.0),
    inspections: Inspections { period: 0.5 },
  }

  cohort = model.draw(1000, seed: 1)                        // the truth
  study = Study.tuned(cohort, plan, unfinished_share: 0.4)  // what's observed
  Log.line("{study.left_out} failed before they could enter")
  Console.print(lifetimes.observed_csv(study).trim_end())
}
```
[demo/main.stet](demo/main.stet) is a longer example, which prints records beside their truth.

## The truth
`model.draw(count, seed)` returns a Cohort. Each of its `subjects` has its `traits`, and a `failure`
with an age and a cause, or none if its risks fade and it never fails. A subject's id is its position.
Use any unit of time, as long as it's the same throughout.

| A cause's `hazard` | The risk at age t |
|-|-|
| `:constant(rate)` | rate |
| `:weibull(shape, scale)` | shape / scale × (t / scale)^(shape − 1) |
| `:gompertz(rate, growth)` | rate × exp(growth × t). With negative growth, some never fail |
| `:log_logistic(shape, median)` | that of survival 1 / (1 + (t / median)^shape) |
| `:log_normal(median, sigma)` | that of a lifetime whose log is normal |
| `:steps(points)` | the rate of the last `Point { age, rate }` passed, as in a life table |
| `:lines(points)` | straight lines through the points, and flat after the last. Use it for any other curve |
| `:sum(hazards)` | their sum, as for a bathtub curve |

Points start at age 0. `hazard.accumulated(t)` is the true cumulative hazard, to compare your estimate
with, and `hazard.age_at(risk)` is its inverse.

| A trait's `source` | Each subject's value |
|-|-|
| `:chance(p)` | 1 with probability p, or else 0 |
| `:uniform(low, high)`, `:normal(mean, sd)` | drawn once |
| `:switches_on(hazard)` | 0, and then 1 from a random age |
| `:given(histories)` | your own `History { initial, changes }`, one for each subject |

`Effect { trait, ratio }` multiplies a cause's hazard by `ratio` for each unit of the trait's current
value. Add `from` or `until` to limit it to some ages, and list several for an effect that changes.

## What's observed
`Study(cohort, plan)` returns `records` for those who entered, and counts the rest in `left_out`. You
can observe one cohort by any number of plans.

| In a Plan | Choices | Default |
|-|-|-|
| `entry` | `:at(age)` or `:uniform(low, high)` | birth |
| `end` | `:after(time)` from entry, or `:at_age(age)` | required |
| `dropout` | `Dropout { rate, curve }`: the risk is rate × curve, by time since entry | a rate of 0, on a flat curve |
| `inspections` | `Inspections { period, jitter, missed }`: each is up to `jitter` early or late, and skipped with the chance `missed`. There's always one at entry and one at the end | none, so failures are seen exactly |
| `replicate` | another number gives other entries, dropouts and inspections | 0 |

Each record has an `id`, an `entry` age, `traits`, and one of these as its `outcome`:

| Outcome | The true lifetime T | Unfinished |
|-|-|-|
| `:failed_at(age, cause)` | T = age | no |
| `:failed_between(after, by, cause)` | after < T ≤ by | no |
| `:dropped_out(last_seen)` | last_seen < T | yes |
| `:outlasted(end)` | end < T | yes |

`lower()`, `upper()` and `cause()` read any of them. A cause is a position in `cause_names`. Entry,
dropout and inspections are independent of the lifetimes and the traits.

`Study.tuned(cohort, plan, share)` picks the dropout rate that leaves that share of the records
unfinished, to the nearest record. If dropout can't do that, say because more than that outlast the
study, it fails with the range that's possible. The rate is fitted to this cohort. For a simulation
with many cohorts, tune once on a large one, and reuse that study's `plan`.

## Tables
| Function | Its CSV columns |
|-|-|
| `true_csv(cohort)` | id, lifetime, cause, and each trait at birth |
| `observed_csv(study)` | id, entry, lower, upper, outcome, cause, and each trait at entry |
| `true_changes_csv(cohort)`, `observed_changes_csv(study)` | id, trait, age and value, for each later change |

Infinity is written `Inf`, and a cause that isn't known is empty. So the first two tables refuse a cause
whose name is empty, as they do a trait that has the name of another column.

## Mistakes, seeds and speed
A number's range is in its type, so a negative rate doesn't compile, or panics if it's computed. Check
one from outside with `Positive.of(x)`, `Points.of(list)` and the like, and the chance of a missed
inspection with `BelowOne.of(x)`. Other mistakes, such as an effect of an unknown trait, fail with a
`Problem` that says what's wrong.

A seed repeats its data, and a larger cohort starts with the same subjects. Each cause, trait and part
of a plan has its own random numbers, so changing one leaves the others' alone.

With two causes, a million subjects take about a second to draw, and one or two more to tune and
observe. A log-normal or summed hazard is inverted by search, and then drawing takes about ten. The time
also grows with the square of a cause's number of age-limited effects, to about a minute for a hundred.

## What's proved, and what's tested
Proved, of every cohort and study that's returned:
- Every observed interval contains the true failure time, and any cause in a record is the true one.
  `lower()`, `upper()` and `cause()` give just what the outcome holds.
- Each failure has exactly one cause, which is one of the model's. Causes and traits keep their names
  and their order from the model to the study.
- The table has each subject that was still working at its entry age, once, and `left_out` counts the
  rest.
- No outcome has an age before the subject's entry, or after its dropout or the study's end. A failure
  during the study is always reported if the subject stays to the end.
- A subject is only said to have dropped out if it left before the end, and to have outlasted the study
  if it stayed to the end. With a dropout rate of 0, nobody drops out.
- With no inspections, failures and dropouts have their exact ages. With inspections, a failure is
  always reported as an interval.
- A record has its subject's true traits up to the last age in its outcome, and nothing later.
- A fixed entry age and the study's end are as the plan says.
- Tuning changes nothing in a plan but its dropout rate, and all of the above holds of a tuned study.

It's also proved that `Study(cohort, plan)` refuses a plan whose entry ages are out of order, whose end
is before an entry or infinite, or whose jitter is over half the period. It refuses no other, except
that it may refuse inspections as too many. Where that limit lies is only tested.

A plan can't change the true lifetimes, since `draw` isn't given one, and a study can only read its
cohort.

The proofs stop at the records, and take each subject's random ages as they come. So they say nothing
about distributions or the CSV text, and they don't rule out a panic.

Checked on every call:
- That a tuned study has the share you asked for. If not, tuning fails.
- That a lifetime is over 0, and that neither dropout nor the end comes before entry. If not, it's a
  bug in this package, and the call panics.

Only tested:
- That lifetimes, causes and traits follow the model. The tests compare them with numerical
  integration and with known distributions, and try the curves in very large and small units of time,
  and with effects that scale a faded curve back up.
- That random ages of entry, dropout and inspection follow the plan, that an interval is between
  neighboring inspections, and that a dropout is last seen at its last inspection. A likelihood analysis
  of a masked study is tested to peak near the true parameters.
- That each cause, trait, part of a plan and subject has its own random numbers, and that a new seed
  renews them all, and a new replicate all of the plan's. These are compared in pairs, by tests that pin
  no numbers.
- That an unfinished record's outcome doesn't hint at a failure that wasn't seen.
- That the CSV tables hold the records with all their digits, and join by id.
- That tuning finds a rate when there is one, and otherwise gives the range that's possible.
- Which models are refused, and that seeds repeat. Only the demo's test pins what a seed draws.
