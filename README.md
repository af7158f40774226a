# lifetimes
Draws lifetimes from age-dependent risks with competing causes, and masks them as a study would.
