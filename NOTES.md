# Notes

## Open questions about the spec
- **Is a failure seen if the subject drops out before the next inspection?** Here it isn't. The
  record ends at the last inspection that the subject passed, and counts as unfinished.
- **Is the "share of unfinished cases" of everyone, or of those who entered?** Here it's of the
  observed table, so subjects who were left out don't count.
- **Do traits "scale it over time" because they change, or because their effect does?** Here both
  can, in steps.
- **Should a record show a trait's changes that no inspector could have seen?** Here it has their exact
  ages, even before entry, and between a failure and the inspection that finds it. So a subject may seem
  to start a treatment after it failed. The alternative is just the values at each inspection passed.
- **Should the tables refuse a cause named `NA`, `None` or the like?** Here they're written as given,
  though R or pandas would by default read one as missing. Only an empty name is refused.
- **Should a curve be refused if its formula overflows?** Here it isn't, and its lifetimes may be wrong.
  That takes a ratio of about 1e308, as when a Gompertz rate times the traits' effect is under 1e-308.

## What must always hold
1. Every observed interval contains the true failure time.
2. Each failure has exactly one cause, and the observed table never names another.
3. Subjects that fail before entering are left out of the observed table and counted. Everyone else
   is in it once.
4. Changing the observation plan never changes the true lifetimes.
5. Lifetimes and causes follow the hazards and traits that I described.
6. The same model, plan and seed give me the same data again.
7. Tuning gives me the share of unfinished cases that I asked for, or tells me that it can't. A range
   that it gives is the one that dropout can reach.
8. A record says truly why it ends, and gives away no more about the lifetime than its outcome does.
9. Causes, traits, subjects and the parts of a plan never share random numbers. A new seed renews them
   all, and a new replicate renews all of the plan's.
10. The CSV tables say what the records say, and a subject has the same id in each.

## Other rules
- A lifetime is always over 0. One too long for a 64-bit float counts as never failing.
- If two causes strike at the same age, the one that's listed first wins.
- A failure at the very age of entry is left out. One at the very age of an inspection, of dropout or
  of the study's end counts as coming first.
- A subject that drops out before its first inspection stays in the table, last seen at entry.
- An inspection that's due at the study's end, but for rounding, is the closing one.
- Effects of one trait whose ages overlap multiply. An effect holds from `from` up to, but not at,
  `until`.
- Traits don't depend on failure, so a history can go on past it. A record's histories run to the
  last age in its outcome, with their exact ages of change. Stopping them at the failure would give
  away its place in the interval.
- Traits that scale a risk by more than exp(705) or less than exp(-705), before that cause would have
  struck, are refused. So are more than 2^53 inspections of one subject.
- Tuning ignores the rate that the plan came with, and rounds half a record up. That's in floating
  point, where 0.145 of 100 records is just under 14.5.
- Renaming a cause or a trait changes its random numbers. Reordering them doesn't.
