// The ranges of the numbers that describe a model, a plan or a table. None of them holds a NaN.

pub type Finite = F64 where F64.min_value() <= it <= F64.max_value()
pub type NonNegative = F64 where 0.0 <= it <= F64.max_value()
pub type Positive = F64 where 0.0 < it <= F64.max_value()
pub type Probability = F64 where 0.0 <= it <= 1.0
pub type BelowOne = F64 where 0.0 <= it < 1.0

// How many digits follow the point in a rounded age.
pub type Decimals = Int where 0 <= it <= 9

// The age of something that never happens.
pub const forever = F64.infinity()
