// Turns the time since a subject's entry into its age.

import ./search { first_age }

// On paper, the start and the times that a plan adds to it have at most nine decimals, and so do
// their sums. In floats, three times 0.1 is 0.30000000000000004.
pub data Timeline { start: F64, is_on_paper: Bool = false }

// Up to this age, a float's errors in such a sum come to under half of the last decimal place.
const max_exact_age = 1e6

pub fn fits_on_paper(number: F64) -> Bool {
  number.decimal_digits() is some((_, exponent)) and exponent >= -9
}

// Whether a sum that comes to this age is the one on paper.
pub fn Timeline.is_exact_at(self, age: F64) -> Bool { @is_on_paper and age < max_exact_age }

// Returns the age after one of the plan's own times, or a multiple of one.
pub fn Timeline.due_after(self, time: F64) -> F64 {
  age = @start + time
  if @is_exact_at(age) { on_paper(age) } else { age }
}

// Returns the age after any time. It keeps its order among the ages that are due, so that what
// happens after an inspection's time isn't put before its age.
pub inline fn Timeline.age_after(self, time: F64) -> F64 {
  age = @start + time
  if not @is_exact_at(age) { return age }

  // Only a time that's within rounding of one on paper can get out of order with it.
  nearest = on_paper(time)
  if (time - nearest).abs() > max_sum_error(age) { return age }

  due = @due_after(nearest)
  if time < nearest { min(age, due) } else if time > nearest { max(age, due) } else { due }
}

// Returns the longest time that ends before this age, which is after the start. `age - start` may
// be a little over that, and so take in some risk from a curve that only begins there.
pub fn Timeline.time_before(self, age: F64) -> F64 {
  error = max_sum_error(age)
  low = max(age - @start - error, 0.0)
  high = min(age - @start + error, age)
  first_age(low, high, time => @age_after(time) >= age).nextafter(0.0)
}

// Rounds to nine decimals.
inline fn on_paper(number: F64) -> F64 { (number * 1e9).round_half_even() / 1e9 }

// Adding a time to the start is off by less than this.
fn max_sum_error(age: F64) -> F64 { 4.0 * F64.epsilon() * age }
