# Reviews

## 2027-01-09, at 3385eeb
One bug, of speed. No wrong answer or panic was found, beyond the limits that README.md gives.

### What was tried
All of it went through a separate program that imports the package.
- 4,000 random models and plans of 200 subjects each, with every kind of hazard, effects on causes and
  dropout, hidden and measured traits, and four units of time. Each lifetime, cause, dropout and chance
  of staying was compared with the accumulated risk, worked out separately in Python. So were the rows
  of the observed tables, and the tuned shares. Lifetimes over 1e299 were beyond that check.
- The rounded tables of those studies, against Python's decimal module. By hand: ages of -0, 5e-324 and
  the largest float, a carry from 9.9996 to 10.000, and tables with no rows.
- Names with commas, quotes and line breaks, README.md's first example, and a million subjects tuned
  with 99% of their inspections missed.
- The time to draw, changing only the number of points in a curve.

### Bug: a curve with many points takes minutes to draw from, above all in a sum
**Input.** A life table for ages 0 to 100 in n equal steps, plus a constant risk. One cause, no traits.
```stet
life = Points.of(List.filled_by(n, i => {
  age = 100.0 * F64(i) / F64(n)
  Point { age, rate: 0.00005 * (0.09 * age).exp() }
})) else panic("the points are in order")

hazard: Hazard = :sum([:steps(life), :constant(0.001)])
cohort = Model { causes: [Cause { name: "death", hazard }] }.draw(count, seed: 1)
```
**Right answer.** Seconds. README.md says that a million subjects take about a second, or about ten with
a summed hazard, and doesn't name points among the things that add to it. It offers `:steps` for a life
table and `:lines` for any other curve, so a table by month or by day is a fair input.

**What it did,** in a program from `stet build`:

| Hazard | n | Subjects | Time |
|-|-|-|-|
| the sum | 100, by year | 1,000,000 | 9 s, as README.md says |
| the sum | 1,200, by month | 1,000,000 | 74 s |
| the sum | 36,500, by day | 100,000 | 215 s, so about 36 minutes for a million |
| `:lines(life)` alone | 36,500 | 1,000,000 | 83 s |

### For the owner to decide
These look deliberate, but could hurt a user.
1. **Should a float's error cost a whole last place?** With 1 decimal, entry at birth and a period of
   0.1, a failure at 0.25 is written as 0.2 to 0.4, which is two periods. With a period of 0.3, one at 1
   is 0.8 to 1.2, though no inspection was due at 0.8. README.md warns of this, but its advice leaves out
   the study's end: with entry at 1, a period of 0.25, `:after(0.36)` and 2 decimals, a survivor
   outlasts at 1.35.
2. **Should a rounded exact failure still read `failed_at`?** This is NOTES.md's open question. With 0
   decimals, a failure at 4.567 is `4,5,failed_at`. So a rounded table has next to no exact failures
   whose ties could be tested, and an analyst who trusts the outcome has two ages to choose from.
3. **Should README.md warn that rounding leaves rows with no time at risk?** Take a Weibull of shape 3
   and scale 8, entry from 0 to 5, `:after(7.0)`, a dropout rate of 0.1 and seed 1. With 0 decimals,
   `lower` equals `entry` in 6,753 of 94,299 rows, and unrounded in none. An analysis that needs each
   exit to be after its entry would drop those rows.
4. **Should an inspection that's due at the study's end be jittered?** With a period of 1, a jitter of
   0.1 and `:after(5.0)`, a failure at 4.99 can be seen between 4.978 and 5, so that inspection is made
   twice. A test asks for this, but NOTES.md says that one due at the end is the closing one.

Two limits that the owner has settled are as README.md says. A cause named `NA` is written as given, and
`:gompertz(1e-10, 1.0)` scaled by exp(-700) never strikes, with no warning.
