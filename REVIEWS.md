# Reviews

## 2027-01-09, at 3385eeb
One bug, of speed. No wrong answer or panic was found, beyond the limits that README.md gives.

### What was tried
All of it went through a separate program that imports the package.
- 4,000 random models and plans of 200 subjects each, with every kind of hazard, effects on causes and
  dropout, hidden and measured traits, and four units of time. Each lifetime, cause, dropout and chance
  of staying was compared with the accumulated risk, worked out separately in Python. So were the rows
  of the observed tables, and the tuned shares. Lifetimes over 1e299 were beyond that check.
- The rounded tables of those studies, against Python's decimal module. By hand: ages of -0, 5e-324 and
  the largest float, a carry from 9.9996 to 10.000, and tables with no rows.
- Names with commas, quotes and line breaks, README.md's first example, and a million subjects tuned
  with 99% of their inspections missed.
- The time to draw, changing only the number of points in a curve.

### Bug: a curve with many points takes minutes to draw from, above all in a sum
**Input.** A life table for ages 0 to 100 in n equal steps, plus a constant risk. One cause, no traits.
```stet
life = Points.of(List.filled_by(n, i => {
  age = 100.0 * F64(i) / F64(n)
  Point { age, rate: 0.00005 * (0.09 * age).exp() }
})) else panic("the points are in order")

hazard: Hazard = :sum([:steps(life), :constant(0.001)])
cohort = Model { causes: [Cause { name: "death", hazard }] }.draw(count, seed: 1)
```
**Right answer.** Seconds. README.md says that a million subjects take about a second, or about ten with
a summed hazard, and doesn't name points among the things that add to it. It offers `:steps` for a life
table and `:lines` for any other curve, so a table by month or by day is a fair input.

**What it did,** in a program from `stet build`:

| Hazard | n | Subjects | Time |
|-|-|-|-|
| the sum | 100, by year | 1,000,000 | 9 s, as README.md says |
| the sum | 1,200, by month | 1,000,000 | 74 s |
| the sum | 36,500, by day | 100,000 | 215 s, so about 36 minutes for a million |
| `:lines(life)` alone | 36,500 | 1,000,000 | 83 s |

### For the owner to decide
These look deliberate, but could hurt a user.
1. **Should a float's error cost a whole last place?** With 1 decimal, entry at birth and a period of
   0.1, a failure at 0.25 is written as 0.2 to 0.4, which is two periods. With a period of 0.3, one at 1
   is 0.8 to 1.2, though no inspection was due at 0.8. README.md warns of this, but its advice leaves out
   the study's end: with entry at 1, a period of 0.25, `:after(0.36)` and 2 decimals, a survivor
   outlasts at 1.35.
2. **Should a rounded exact failure still read `failed_at`?** This is NOTES.md's open question. With 0
   decimals, a failure at 4.567 is `4,5,failed_at`. So a rounded table has next to no exact failures
   whose ties could be tested, and an analyst who trusts the outcome has two ages to choose from.
3. **Should README.md warn that rounding leaves rows with no time at risk?** Take a Weibull of shape 3
   and scale 8, entry from 0 to 5, `:after(7.0)`, a dropout rate of 0.1 and seed 1. With 0 decimals,
   `lower` equals `entry` in 6,753 of 94,299 rows, and unrounded in none. An analysis that needs each
   exit to be after its entry would drop those rows.
4. **Should an inspection that's due at the study's end be jittered?** With a period of 1, a jitter of
   0.1 and `:after(5.0)`, a failure at 4.99 can be seen between 4.978 and 5, so that inspection is made
   twice. A test asks for this, but NOTES.md says that one due at the end is the closing one.

Two limits that the owner has settled are as README.md says. A cause named `NA` is written as given, and
`:gompertz(1e-10, 1.0)` scaled by exp(-700) never strikes, with no warning.

## 2027-01-09, a second review, at 8968609
One more bug of speed, which is milder. No panic was found, and no wrong answer on an input that a real
user would have. The code is as it was at the review above, so that one's bug and questions still stand.

### What was tried
This looked where the review above didn't, again through a separate program that imports the package.
- The time to draw, observe, tune and write, changing one size at a time: fixed, switching and hidden
  traits, causes, parts of a sum, points in the dropout curve, and `:given` histories, from a million
  subjects with one change to ten with a million.
- Tuning at, inside and just beyond both ends of its range, in 40,000 random studies with steep, fading
  and broken dropout curves. It met every share tried that a rate up to 1e250 gives. Beyond that, in
  45 studies, the top of the range was up to 10 records out, or was refused as too steep.
- Inspections with jitter and up to 90% missed, recovered from a measured trait that changes all the
  time. Intervals, dropouts and readings all agreed with them.
- 20,000 neighboring seeds, with two replicates each: no repeats, and no correlation between seeds,
  subjects, traits or parts of a plan. `stet run` and `stet build` wrote the same five tables.
- Lifetimes from 1e298 to past the largest float, and forging or editing a cohort or a study from outside.
- What an analyst would conclude from the tables, which led to the questions below.

### Bug: many traits that switch on take minutes to draw from
**Input.** A register with n diagnoses. Each starts at a random age, and raises both risks a little.
```stet
names = List.filled_by(n, i => "diagnosis {i}")
traits = names.map(name => Trait { name, source: :switches_on(:constant(0.01)) })
effects = names.map(trait => Effect { trait, ratio: 1.01 })
causes = [
  Cause { name: "heart", hazard: :gompertz(0.00005, 0.09), effects },
  Cause { name: "accident", hazard: :constant(0.0005), effects },
]

cohort = Model { traits, causes }.draw(count, seed: 1)
```
**Right answer.** Seconds, since each trait changes just once. README.md only warns that the time grows
with the square of the number of *age-limited* effects, and none of these has a `from` or an `until`.

**What it did,** in a program from `stet build`:

| n | Subjects | Time | With no effects | With `:chance(0.5)` as the source |
|-|-|-|-|-|
| 100 | 100,000 | 11 s | 0.4 s | 0.2 s |
| 100 | 1,000,000 | 113 s | | |
| 500 | 100,000 | 161 s | 1.5 s | 0.8 s |

### For the owner to decide
These follow README.md or NOTES.md, but could hurt a user.
1. **Should README.md warn that a rounded table biases a correct analysis?** Take `:constant(0.2)`,
   200,000 subjects, seed 1, entry from 0 to 5 and `:at_age(10.0)`. Read each row as README.md says, as
   an interval with late entry. The rate's maximum likelihood estimate is 0.2000 unrounded, 0.1975 with
   1 decimal and 0.1787 with 0, with a standard error of 0.0006. Rounding `entry` down adds time in
   which nobody in the table could have failed: with the true entries put back, the last is 0.2009. An
   analyst who's handed such a table would be blamed for missing the truth.
2. **Should the observed changes have ones that come after the failure?** In demo/main.stet's study, 97
   of 1,957 do. Pump 7 fails at 4.11, is seen as failed between 3.94 and 5.09, and starts leaking at
   4.58. An analyst who takes a recorded change, such as a relapse, as a sign of life gets an interval
   without the true failure. NOTES.md gives the reason for this, but README.md never says that a trait
   goes on changing after failure. In the table of true changes, 5,534 of 10,000 rows are such changes.
3. **Should a model be refused for a trait's value long after everyone has failed?** Take 100 subjects,
   seed 1, a Weibull of shape 3 and scale 8, and a second cause of `:constant(0.1)` that's halved by
   each monthly service, in a `:given` count. With 50 years of history it's drawn, and nobody lives to
   14. With 100 years it's refused, as the effect passes exp(-705) at 85. The message names no age.
4. **Should the first cause win every tie that a float's precision makes?** Two causes have no risk
   until one age, and then rates of 1e9 and 9e9, so the first should get 10% of the failures. It does if
   that age is 4.5, but gets all 100,000 if it's 3.15e9, which is 100 years in seconds.
5. **Should the warning about `NA` cover traits?** A trait that's named `NA`, or has an empty name, is
   written so in the `trait` column of the tables of changes, as in `0,,1,2`.
