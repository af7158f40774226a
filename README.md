# lifetimes
This Stet package makes test data for survival analysis, whose truth you know. You describe each cause
of failure by a hazard curve, which is its risk at each age, and by the traits that scale it. The package
draws true lifetimes from that. It then masks them as a real study would, by late entry, dropout and
periodic inspection. You can run your analysis on the masked data, and see whether it finds the truth.

## From an empty folder to a CSV file
In an empty folder, create a program, and add this package to it:
```sh
stet new . tool empty
stet add PATH-TO-THIS-PACKAGE local/lifetimes
```
Replace src/main.stet with the program below. It draws 1,000 pumps that wear out or suffer a shock, and
inspects each twice a year for seven years. It tunes dropout so that 40% of the records are unfinished,
which means that they end without a failure.
```stet
import local/lifetimes { Cause, Effect, Inspections, Model, Plan, Study, Trait }

fn main() {
  model = Model {
    traits: [Trait { name: "coated", source: :chance(0.5) }],
    causes: [
      Cause {
        name: "wear",
        hazard: :weibull(shape: 3.0, scale: 8.0),
        effects: [Effect { trait: "coated", ratio: 0.5 }],
      },
      Cause { name: "shock", hazard: :constant(0.04) },
    ],
  }

  plan = Plan {
    entry: :uniform(low: 0.0, high: 5.0),
    end: :after(7.0),
    inspections: Inspections { period: 0.5 },
  }

  cohort = model.draw(1000, seed: 1)                        // the truth
  study = Study.tuned(cohort, plan, unfinished_share: 0.4)  // what's observed
  Log.line("{study.left_out} failed before they could enter")
  Console.print(lifetimes.observed_csv(study).trim_end())
}
```
Then run it:
```sh
stet run > observed.csv
```
It tells you that 120 failed before they could enter, and observed.csv begins with these lines:
```text
id,entry,lower,upper,outcome,cause,coated
0,0.31940593367825065,7.319405933678251,Inf,outlasted,,1
1,1.490424910812651,2.490424910812651,Inf,dropped_out,,0
2,1.0087705004415985,3.0087705004415985,3.5087705004415985,failed_between,shock,1
```
Each row is a pump that entered the study, and its true lifetime is over `lower` and at most `upper`.
Pump 2 was working at 3.01, and had failed of a shock by 3.51. To get the true lifetimes, print
`lifetimes.true_csv(cohort)` instead.

[demo/main.stet](demo/main.stet) is a longer example, which prints records beside their truth. Before you
hand a table to an analyst, read the [limits](#limits).

## The truth
`model.draw(count, seed)` returns a Cohort. Each of its `subjects` has its `traits`, and a `failure`
with an age and a cause, or none if its risks fade and it never fails. A subject's id is its position.
Use any unit of time, as long as it's the same throughout.

| A cause's `hazard` | The risk at age t |
|-|-|
| `:constant(rate)` | rate |
| `:weibull(shape, scale)` | shape / scale × (t / scale)^(shape − 1) |
| `:gompertz(rate, growth)` | rate × exp(growth × t). With negative growth, some never fail |
| `:log_logistic(shape, median)` | that of survival 1 / (1 + (t / median)^shape) |
| `:log_normal(median, sigma)` | that of a lifetime whose log is normal |
| `:steps(points)` | the rate of the last `Point { age, rate }` passed, as in a life table |
| `:lines(points)` | straight lines through the points, and flat after the last. Use it for any other curve |
| `:sum(hazards)` | their sum, as for a bathtub curve |

Points start at age 0. `hazard.accumulated(t)` is the true cumulative hazard, to compare your estimate
with, and `hazard.age_at(risk)` is its inverse.

| A trait's `source` | Each subject's value |
|-|-|
| `:chance(p)` | 1 with probability p, or else 0 |
| `:uniform(low, high)`, `:normal(mean, sd)` | drawn once |
| `:switches_on(hazard)` | 0, and then 1 from a random age |
| `:given(histories)` | your own `History { initial, changes }`, one for each subject |

`Effect { trait, ratio }` multiplies a cause's hazard by `ratio` for each unit of the trait's current
value. Add `from` or `until` to limit it to some ages, and list several for an effect that changes.

## What's observed
`Study(cohort, plan)` returns `records` for those who entered, and counts the rest in `left_out`. You
can observe one cohort by any number of plans.

| In a Plan | Choices | Default |
|-|-|-|
| `entry` | `:at(age)` or `:uniform(low, high)` | birth |
| `end` | `:after(time)` from entry, or `:at_age(age)` | required |
| `dropout` | `Dropout { rate, curve, effects }`: the risk is rate × curve × each effect in force, by time since entry | a rate of 0, on a flat curve, with no effects |
| `inspections` | `Inspections { period, jitter, missed }`: each is up to `jitter` early or late, and skipped with the chance `missed`. There's always one at entry and one at the end, on time. One that's due at the end is that one | none, so failures are seen exactly |
| `hidden` | names of traits that the study has nothing of | none |
| `measured` | names of traits that are only read at inspections | none |
| `replicate` | another number gives other entries, dropouts and inspections | 0 |

Each record has an `id`, an `entry` age, `traits`, and one of these as its `outcome`:

| Outcome | The true lifetime T | Unfinished |
|-|-|-|
| `:failed_at(age, cause)` | T = age | no |
| `:failed_between(after, by, cause)` | after < T ≤ by | no |
| `:dropped_out(last_seen)` | last_seen < T | yes |
| `:outlasted(end)` | end < T | yes |

`lower()`, `upper()`, `last_age()` and `cause()` read any of them. A cause is a position in
`cause_names`. Entry and inspections are independent of the lifetimes and the traits, and so is dropout
that has no effects.

`Study.tuned(cohort, plan, share)` picks the dropout rate that leaves that share of the records
unfinished, to the nearest record. If dropout can't do that, say because more than that outlast the
study, it fails with the range that's possible. The rate is fitted to this cohort. For a simulation
with many cohorts, tune once on a large one, and reuse that study's `plan`.

## Dropout by traits, and traits that are poorly seen
In this trial, the frail both die and leave sooner. The study never learns who's frail, and only learns
of a relapse at a visit. The program weights each death that's seen, to make up for those that aren't.
You can run it in place of the one above.
```stet
import local/lifetimes { Cause, Dropout, Effect, Inspections, Model, Plan, Study, Trait }

fn main() {
  model = Model {
    traits: [
      Trait { name: "frail", source: :chance(0.5) },
      Trait { name: "relapsed", source: :switches_on(:constant(0.2)) },
    ],
    causes: [
      Cause {
        name: "death",
        hazard: :constant(0.1),
        effects: [Effect { trait: "frail", ratio: 4.0 }, Effect { trait: "relapsed", ratio: 2.0 }],
      },
    ],
  }

  plan = Plan {
    end: :after(5.0),
    dropout: Dropout { rate: 0.1, effects: [Effect { trait: "frail", ratio: 5.0 }] },
    inspections: Inspections { period: 0.5 },
    hidden: ["frail"],
    measured: ["relapsed"],
  }

  study = Study(model.draw(1000, seed: 1), plan)
  for record in study.records {
    if record.outcome.is_unfinished() { continue }
    weight = 1.0 / study.chance_of_staying(record.id, record.outcome.last_age())
    Console.print("the death of {record.id} stands for {weight.to_fixed(2)} deaths")
  }
}
```
Its output begins with these lines:
```text
the death of 5 stands for 1.28 deaths
the death of 9 stands for 2.12 deaths
```
[demo/weights.stet](demo/weights.stet) adds up such weights, and compares them with the truth.

A dropout effect is written as a cause's is, but its `from` and `until` count time since entry. It uses
the trait's true value at the subject's current age, whatever the study sees of that trait.

**Dropout is no longer independent of the lifetimes** once it has an effect of a trait that also acts on
a cause, or that you've `:given` so that it's correlated with one that does. It's still independent
given the entry age and the true traits. So an analysis can allow for it if the study sees those traits
exactly, but in general not from the records alone if one is hidden or measured.

| A trait that's | What a record has of it |
|-|-|
| not listed | its true history, from birth to the last age in the outcome |
| `measured` | its value at entry, and then each reading that differs from the one before, as a change at that inspection's age |
| `hidden` | nothing, and it isn't in the study's `trait_names`. It still acts on causes and dropout, and stays in the true tables |

Each inspection that's made, and finds the subject present and working, takes a reading. That includes
the closing one, but not one that finds a failure. A record's `traits` are in the order of the study's
`trait_names`, so hiding one moves those after it. Otherwise, hiding or measuring changes nothing else.

`study.chance_of_staying(id, age)` is the true chance that a subject hasn't dropped out before that age,
given its entry age and true traits, whatever its lifetime. It's 1 up to entry, and stays level after
the study's end. It fails for a subject with no record. It's truth, to check your own weights against,
so it's in no record or observed table.

## Tables
Each of these functions returns a table as CSV text.

| Function | Its CSV columns |
|-|-|
| `true_csv(cohort)` | id, lifetime, cause, and each trait at birth |
| `observed_csv(study)` | id, entry, lower, upper, outcome, cause, and each of the study's traits at entry |
| `true_changes_csv(cohort)`, `observed_changes_csv(study)` | id, trait, age and value, for each later change |
| `staying_csv(study)` | id, and staying: each record's true chance of staying to the last age in its outcome |

Infinity is written `Inf`, and a cause that isn't known is empty.

### Ages to a few decimals
Numbers are written with all their digits. To make the two observed tables look like a register's, ask
for 0 to 9 decimals:
```stet
records = lifetimes.observed_csv(study, ages: :decimals(2))  // 0,1.23,2.90,4.57,failed_between,…
changes = lifetimes.observed_changes_csv(study, ages: :decimals(2))
```
Each age then has exactly that many, with no exponent, and with no point for 0. Infinity is still `Inf`.
The rows and the other cells stay as they are, even where two changes come to have the same age.

**`upper` is rounded up, and every other age down,** so that each interval still contains the true
lifetime. An age moves by less than one in its last place, and not at all if it needs no more decimals.
A `failed_at` row keeps its outcome, but a failure at 4.567 has a `lower` of 4.56 and an `upper` of 4.57.
Read it as that interval. Rounding can bias an analysis with late entry, as the [limits](#limits) say.

## Mistakes, seeds and speed
A number's range is in its type, so a negative rate doesn't compile, or panics if it's computed. Check
one from outside with `Positive.of(x)`, `Points.of(list)` and the like, the chance of a missed
inspection with `BelowOne.of(x)`, and a number of decimals with `Decimals.of(n)`. Other mistakes, such
as an effect of an unknown trait, fail with a `Problem` that says what's wrong. The plans that are
refused are listed under [what's proved](#whats-proved-and-whats-tested), and they're refused even at a
dropout rate of 0.

A seed repeats its data, and a larger cohort starts with the same subjects. Each cause, trait and part
of a plan has its own random numbers, so changing one leaves the others' alone.

With two causes, a million subjects take about a second to draw, and one or two more to tune and
observe. A log-normal or summed hazard is inverted by search, and then drawing takes a few seconds. A
subject's time hardly depends on the number of points in a curve, and grows about in proportion to the
number of effects and of their traits' changes. The same goes for dropout, in each study. A measured trait
takes time for each of its true changes, and hardly more for frequent inspections. But `accumulated` and
`age_at` go through a curve's points on each call.

## Limits
These can mislead an analysis, and the first matters most.
- **Taking a rounded `entry` as exact biases an analysis with late entry.** Rounding it down adds time in
  which nobody in the table could have failed. In one study, a true rate of 0.2 was estimated as 0.179
  with 0 decimals, 0.197 with 1, and 0.200 with 2.
- Rounding can leave `lower` equal to `entry`. An analysis that needs each exit to be after its entry
  would drop those rows.
- A trait goes on changing after failure, so an observed change is no sign of life unless the trait is
  measured. A record has the changes up to the end of its interval, since stopping at the failure would
  give away its age.
- A cause or a trait named `NA`, `None` or the like is written as given. By default R or pandas may read
  that name as missing, and so lose a failure's cause or a change's trait. Choose another name, or tell
  the reader that only an empty cell is missing.

These come from working in 64-bit floats, and few models will meet them.
- Ages are added as on paper if entry is `:at` an age, and that age, the end and any period all have at
  most 9 decimals. So with a period of 0.1, the third inspection is at 0.3. That goes for the study's end
  and for inspections with no jitter, at ages under a million. All other ages are added in floats.
- An age that's off by a float's error is rounded like any other, so an `upper` of 0.30000000000000004
  with one decimal is 0.4. Ages that are added on paper have no such error.
- If two causes strike at the same age, the one that's listed first wins. It also wins if their risks are
  so steep that a float can't tell the two ages apart.
- An effect counts however short it is, down to the gap between two neighboring floats, which is about
  2e-16 of the age. If it's any shorter, its `from` and `until` are the same number, so it does nothing.
- A curve's formula may go beyond what a float can hold, and the lifetime or dropout is still right. For
  example, `:gompertz(1e-10, 1.0)` scaled by exp(-700) strikes at about 723. But a lifetime that's itself
  too long for a float counts as never failing.

These are refused with a `Problem`.
- A model is refused if a subject's traits scale a cause by more than exp(705) or less than exp(-705)
  before that cause would have struck. That's so even if another cause strikes first.
- A plan is refused if its effects scale dropout that much for a subject that enters, from its entry up
  to, but not at, the study's end. That's so even if the subject fails or leaves first, or the rate is 0.
- A plan is refused if it has more than 2^53 inspections of one subject.
- `true_csv` and `observed_csv` refuse a cause whose name is empty, and a trait that has the name of
  another column.

## What's proved, and what's tested
A proof holds for every input, and a test only for those that it tries. The proofs are about the records
in a cohort or a study. They don't cover the CSV tables, rounded or not, or how the random ages are
distributed, and they don't rule out a panic.

These rules are proved of every cohort and study that's returned:
- Every observed interval contains the true failure time, and any cause in a record is the true one.
  `lower()`, `upper()`, `last_age()` and `cause()` give just what the outcome holds.
- Each failure has exactly one cause, which is one of the model's. Causes and traits keep their names
  and their order from the model to the study, which has just the traits that aren't hidden.
- Each subject that was still working at its entry age has one record, and `left_out` counts the rest.
- No outcome has an age before the subject's entry, or after its dropout or the study's end. A failure
  during the study is always reported if the subject stays to the end.
- A subject is only said to have dropped out if it left before the end, and to have outlasted the study
  if it stayed to the end. With a dropout rate of 0, nobody drops out.
- With no inspections, failures and dropouts have their exact ages. With inspections, any failure that's
  reported is an interval.
- A record has a history for each trait that isn't hidden, and no other. One that isn't measured is the
  true history up to the last age in the outcome, and nothing later.
- A measured history starts with the true value at entry. Each of its changes has the true value at its
  own age, which is after entry and no later than `lower()`. That those are the inspections' ages, and
  that no reading is lost, is only tested.
- The chance of staying is refused for just the ids that have no record, and is 1 up to entry.
- A fixed entry age and the study's end are as the plan says, with a sum on paper rounded to 9 decimals.
  Which plans are on paper, and that rounding gives the exact sum, is only tested.
- Tuning changes nothing in a plan but its dropout rate, and all of the above holds of a tuned study.

It's also proved that `Study(cohort, plan)` refuses a plan if:
- its entry ages are out of order, or its end is infinite or before the latest age of entry
- its jitter is over half the period
- it names an unknown trait, or has an effect that ends before it starts
- it lists a trait twice among the hidden and the measured, or measures one with no inspections

Any other plan is accepted, unless it has too many inspections, or its effects on dropout are too large.
Where those two limits lie is only tested.

A plan can't change the true lifetimes, since `draw` isn't given one, and a study can only read its
cohort.

In rounding, only the arithmetic that drops an age's last digits is proved. That `upper` goes up and the
other ages down, so that a rounded interval contains the true lifetime, is only tested.

These rules are checked on every call:
- A tuned study has the share you asked for, to the nearest record. If not, tuning fails.
- A lifetime is over 0, neither dropout nor the end comes before entry, and a chance of staying is from
  0 to 1. If not, it's a bug in this package, and the call panics.

These rules are only tested:
- Lifetimes, causes and traits follow the model. The tests compare them with numerical integration and
  with known distributions, and try the curves in very large and small units of time, and with effects
  that scale a faded curve back up.
- Curves whose formulas overflow or underflow give the right lifetimes, dropouts and chances of staying.
  The tests compare them with the same formulas in logarithms.
- A short effect adds just its share of risk, and so lengthens no life.
- Random ages of entry, dropout and inspection follow the plan, an interval is between neighboring
  inspections, and a dropout is last seen at its last inspection. A likelihood analysis of a masked study
  peaks near the true parameters.
- The ages on paper are those that adding in whole numbers gives, and an inspection that's due at the
  end is made once.
- A failure that an inspection finds is reported, even if the subject would have dropped out later.
- The chance of staying follows the rate, the curve and the effects, as numerical integration does. Each
  subject drops out just where that chance falls to its own random number, and raising its risk never
  makes it leave later.
- A measured trait has just what reading it at each inspection would give, and hiding or measuring
  changes nothing else in a study.
- Each cause, trait, part of a plan and subject has its own random numbers. A new seed renews them all,
  and a new replicate all of the plan's. These are compared in pairs, by tests that pin no numbers.
- An unfinished record's outcome doesn't hint at a failure that wasn't seen.
- The CSV tables hold the records with all their digits, and join by id.
- A rounded table has the decimals you asked for, with each age less than one in the last place from the
  unrounded one and none before its subject's entry. Its intervals contain the true lifetimes, and
  nothing else in it changes. The rounding is compared with doing it by hand.
- Tuning finds a rate when there is one, and otherwise gives the range that's possible.
- The time grows as is said above with the points in a curve and with the number of effects.
- The models that make no sense are refused, and seeds repeat. What a seed draws is pinned by the demos'
  tests, by the examples on this page, and by a few lifetimes in test/.

## Working on this package
To check a change, run `stet prove --thorough`, and then `stet test --thorough --scripts`.
[NOTES.md](NOTES.md) has the rules that must always hold.

truth/ draws the lifetimes, observation/ masks them, and common/ has what both use. A module's own tests
are beside it. The tests of the whole package are in test/, in a file for each subject, and share
test/helpers.tests. Its two scripts time the package and run this page's examples.
