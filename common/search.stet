// A search over ages that's exact to the last digit.

import ./numbers { forever }
import ./wide { Wide }

// This many halvings bring any two ages within a few percent. The guesses seldom all get used.
const halvings = 16
const guesses = 14

// Returns the first age after `low` that passes the test, or `high` if none before it does. It
// halves the count of floats between the two, so it needs at most 64 passes on any scale.
pub fn first_age(low: F64, high: F64, is_reached: fn(F64) -> Bool) -> F64 {
  var before = low.ordered_bits(), after = high.ordered_bits()
  while before < after and after - before > 1 {
    decreases after - before

    middle = before + (after - before) / 2
    if is_reached(F64.from_ordered_bits(middle)) { after = middle } else { before = middle }
  }

  F64.from_ordered_bits(after)
}

// Does the same for the age at which a share that never falls reaches 1, in under half the passes
// if it's smooth. Once the two ends are close, it tries where a straight line between them would.
inline fn first_age_reaching(low: F64, share_by: fn(F64) -> F64) -> F64 {
  var before = low, after = forever, short = 1.0, over = forever, was_reached = false
  for pass in 0..halvings + guesses {
    (first, last) = (before.ordered_bits(), after.ordered_bits())
    if last - first <= 1 { return after }

    is_guess = pass >= halvings and over < forever
    step = if is_guess {
      (F64(last - first) * (short / (short + over))).to_int_clamped(1, Int(last - first) - 1)
    } else {
      Int((last - first) / 2)
    }

    age = F64.from_ordered_bits(first + u64(step))
    share = share_by(age)
    is_reached = share >= 1.0

    // If the same end moves twice running, both gaps are halved. The moving end's is replaced
    // below, so only the other counts half. Without that, the guesses would all fall on one side.
    if is_guess and is_reached == was_reached { (short, over) = (short / 2.0, over / 2.0) }
    if is_reached {
      (after, over) = (age, share - 1.0)
    } else {
      (before, short) = (age, 1.0 - share)
    }

    was_reached = is_reached
  }

  first_age(before, after, age => share_by(age) >= 1.0)
}

// Inverts a curve's area by search. Returns the first age after `low` by which it has this much.
pub inline fn first_age_with_area(low: F64, area: Wide, area_by: fn(F64) -> Wide) -> F64 {
  first_age_reaching(low, age => area_by(age).over(area).float())
}
