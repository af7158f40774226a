// Draws lifetimes from age-dependent risks with competing causes.

pub module

import ./common/numbers
import ./truth/hazard

// Ranges of numbers. To check one that comes from outside, write `Positive.of(x)`.
pub type Finite = numbers.Finite
pub type NonNegative = numbers.NonNegative
pub type Positive = numbers.Positive

// What's true.
pub type Hazard = hazard.Hazard
pub type Point = hazard.Point
pub type Points = hazard.Points
