# Notes

## Open questions about the spec
- A plan's ages are added on paper only if its entry, its period and its end all have at most 9
  decimals. So with a period of 1/3, even the end is added in floats, and with an end at the age of pi,
  so is each inspection. Should each sum be judged by its own terms instead?

## What must always hold
1. Every observed interval contains the true failure time, in a rounded table too.
2. Each failure has exactly one cause, and the observed table never names another.
3. Subjects that fail before entering are left out of the observed table and counted. Everyone else
   is in it once.
4. Changing the observation plan never changes the true lifetimes.
5. Lifetimes and causes follow the hazards and traits that I described.
6. The same model, plan and seed give me the same data again.
7. Tuning gives me the share of unfinished cases that I asked for, or tells me that it can't. A range
   that it gives is the one that dropout can reach.
8. A record says truly why it ends, and gives away no more about the lifetime than its outcome does.
9. Causes, traits, subjects and the parts of a plan never share random numbers. A new seed renews them
   all, and a new replicate renews all of the plan's.
10. The CSV tables say what the records say, but for any rounding that I ask for, and a subject has the
    same id in each.
11. Subjects drop out just as the chance of staying says. That chance is truth, so it's in no record
    and no observed table.
12. A subject keeps its random numbers, so raising its risk of dropout never makes it leave later,
    rounding aside.
13. A record has nothing of a hidden trait, and of a measured one only what was read.
14. Hiding or measuring a trait changes nothing else in a study.
15. Every age in a rounded table has just the decimals that I asked for, and is less than one in the last
    place from the age in the unrounded table.
16. No age in a rounded table is before that subject's entry in the observed table with the same decimals.
17. If I don't ask for decimals, I get the tables with all their digits, by the same calls as ever.
18. If a fixed age of entry, the period and the time to the end have at most 9 decimals, then the end and
    each inspection with no jitter are at the ages that I'd get on paper, at ages under a million.
19. Raising a risk never makes a life longer, rounding aside.
20. A curve that overflows never gives me a wrong lifetime or dropout without telling me.

## Other rules
- A lifetime is always over 0. One too long for a 64-bit float counts as never failing.
- If two causes strike at the same age, the one that's listed first wins.
- A failure at the very age of entry is left out. One at the very age of an inspection, of dropout or
  of the study's end counts as coming first.
- A failure isn't seen if the subject drops out before the next inspection. The record ends at the
  last inspection that the subject passed, and counts as unfinished.
- A subject that drops out before its first inspection stays in the table, last seen at entry.
- An inspection that's due at the study's end, or in floats only misses it by rounding, is the closing
  one. It's made once and on time, whatever the jitter. One that's due after the end may come before it.
- Effects of one trait whose ages overlap multiply. An effect holds from `from` up to, but not at,
  `until`.
- A dropout effect's `from` and `until` count time since entry. It uses the trait's true value at the
  subject's current age, whatever the study sees of that trait.
- Traits don't depend on failure, so a history can go on past it. A record has a trait that's neither
  hidden nor measured from birth to the last age in its outcome, with its exact ages of change.
  Stopping it at the failure would give away its place in the interval.
- A measured trait is read at entry, and at each inspection that's made and finds the subject present
  and working. A reading includes a change at that very age.
- Only `:at` is a fixed age of entry, and not a `:uniform` whose ends are equal.
- Dropout keeps its order among the ages on paper. If its risk begins at the time of an inspection or
  of the end, every subject is still there for that.
- Traits that scale a risk by more than exp(705) or less than exp(-705), before that cause would have
  struck, are refused. So are more than 2^53 inspections of one subject.
- Effects that scale dropout beyond those limits are refused for any subject that enters, from its
  entry up to, but not at, the study's end. That's so even if it fails or leaves first, or the rate is 0.
- A plan is refused if it names a trait that the cohort doesn't have, has an effect whose `until` is
  before its `from`, lists a trait twice among the hidden and the measured, or measures one with no
  inspections.
- The chance of staying to an age counts a subject that leaves at that very age as still there. Asking
  about an id with no record is refused, and an age that's NaN panics.
- The share of unfinished cases is of those who entered.
- Tuning ignores the rate that the plan came with, and rounds half a record up. That's in floating
  point, where 0.145 of 100 records is just under 14.5.
- Renaming a cause or a trait changes its random numbers. Reordering them doesn't.
- In a rounded table, `upper` is rounded up and every other age down. It's the digits in the unrounded
  table that are rounded, so 0.3 stays 0.3, and 1e23 is a 1 and 23 zeros.
- A change that's rounded to its subject's entry, or to another change's age, keeps its row.
