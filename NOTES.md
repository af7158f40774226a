# Notes

## Open questions about the spec
- **Is a failure seen if the subject drops out before the next inspection?** Here it isn't. The
  record ends at the last inspection that the subject passed, and counts as unfinished.
- **Is the "share of unfinished cases" of everyone, or of those who entered?** Here it's of the
  observed table, so subjects who were left out don't count.
- **Do traits "scale it over time" because they change, or because their effect does?** Here both
  can, in steps.

## What must always hold
1. Every observed interval contains the true failure time.
2. Each failure has exactly one cause, and the observed table never names another.
3. Subjects that fail before entering are left out of the observed table and counted. Everyone else
   is in it once.
4. Changing the observation plan never changes the true lifetimes.
5. Lifetimes and causes follow the hazards and traits that I described.
6. The same model, plan and seed give me the same data again.
7. Tuning gives me the share of unfinished cases that I asked for, or tells me that it can't.
