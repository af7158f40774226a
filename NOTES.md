# Notes

## What must always hold
1. Every observed interval contains the true failure time, in a rounded table too.
2. Each failure has exactly one cause, and the observed table never names another.
3. Subjects that fail before entering are left out of the observed table and counted. Everyone else
   is in it once.
4. Changing the observation plan never changes the true lifetimes.
5. Lifetimes and causes follow the hazards and traits that I described, and subjects drop out just as
   their chance of staying says. A curve that overflows never makes them wrong without telling me.
6. A subject keeps its random numbers. So, rounding aside, raising a risk never makes its life longer,
   and raising its risk of dropout never makes it leave later.
7. The same model, plan and seed give me the same data again. Causes, traits, subjects and the parts of
   a plan never share random numbers. A new seed renews them all, and a new replicate all of the plan's.
8. Tuning gives me the share of unfinished cases that I asked for, or tells me that it can't. A range
   that it gives is the one that dropout can reach.
9. A record says truly why it ends, and gives away no more about the lifetime than its outcome does.
   The chance of staying is truth, so it's in no record and no observed table.
10. A record has nothing of a hidden trait, and of a measured one only what was read. Hiding or
    measuring a trait changes nothing else in a study.
11. The CSV tables say what the records say, and a subject has the same id in each. If I ask for
    decimals, every age has just that many, is less than one in the last place from the unrounded age,
    and isn't before that subject's entry in the observed table with the same decimals.
12. If a plan is on paper, then its end and each inspection with no jitter are at the ages that I'd get
    on paper, at ages under a million. A plan is on paper as a whole or not at all: its entry has to be
    `:at` an age, and that age, its end and any period all have to have at most 9 decimals.

## Other rules
- A failure at the very age of entry is left out. One at the very age of an inspection, of dropout or
  of the study's end counts as coming first.
- A failure isn't seen if the subject drops out before the next inspection. The record ends at the
  last inspection that the subject passed, and counts as unfinished.
- A subject that drops out before its first inspection stays in the table, last seen at entry.
- An inspection that in floats only misses the study's end by rounding counts as due at the end. One
  that's due after the end may come before it, by its jitter.
- Effects of one trait whose ages overlap multiply. An effect holds from `from` up to, but not at,
  `until`.
- A reading of a measured trait includes a change at that very age.
- Dropout keeps its order among the ages on paper. If its risk begins at the time of an inspection or
  of the end, every subject is still there for that.
- Asking for the chance of staying to an age that's NaN panics.
- Tuning ignores the rate that the plan came with, and rounds half a record up. That's in floating
  point, where 0.145 of 100 records is just under 14.5.
- Renaming a cause or a trait changes its random numbers. Reordering them doesn't.
- It's the digits in the unrounded table that are rounded, so 0.3 stays 0.3, and 1e23 is a 1 and 23
  zeros.
