// Numbers from 0 up that don't overflow or underflow. A curve's area may be far beyond what a float
// can hold, and still come to an ordinary risk once it's scaled.

import ./numbers { forever }

// The number is value * exp(shift). The shift is 0 until a float would overflow or lose digits, so
// ordinary results are just those of floats. Any other is good to about 1e-12 of its size.
pub type Wide { value: F64, shift: F64 }

pub Wide is Equal

// No product of a few floats can bring a number back from beyond exp of this, either way.
const max_shift = 1e4

pub inline fn Wide.new(value: F64) -> Wide { Wide { value, shift: 0.0 } }

pub inline fn Wide.exp(power: F64) -> Wide {
  if 700.0 < power.abs() < max_shift {
    Wide { value: 1.0, shift: power }
  } else {
    Wide(power.exp())
  }
}

// Returns the nearest float, which may be zero or infinity.
pub inline fn Wide.float(self) -> F64 {
  if @shift == 0.0 { @value } else { @ln().exp() }
}

pub inline fn Wide.ln(self) -> F64 { @value.ln() + @shift }

// Returns ln(1 + self).
pub inline fn Wide.log1p(self) -> F64 {
  float = @float()
  if float < forever { float.log1p() } else { @ln() }
}

pub inline fn Wide.is_zero(self) -> Bool { @value == 0.0 }

pub inline fn Wide.is_under(self, other: Wide) -> Bool {
  if @shift == other.shift { @value < other.value } else { @ln() < other.ln() }
}

// Zero times infinity is zero here, and not NaN, as a rate of zero adds no risk in any time.
pub inline fn Wide.times(self, other: Wide) -> Wide {
  value = @value * other.value
  if is_normal(value) { return Wide { value, shift: @shift + other.shift } }
  if @is_zero() or other.is_zero() { Wide(0.0) } else { by_logs(self, other, sign: 1.0) }
}

// Zero over anything is zero, and infinity over anything is infinity.
pub inline fn Wide.over(self, other: Wide) -> Wide {
  value = @value / other.value
  if is_normal(value) { return Wide { value, shift: @shift - other.shift } }
  if @is_zero() or @value == forever { self } else { by_logs(self, other, sign: -1.0) }
}

pub inline fn Wide.plus(self, other: Wide) -> Wide {
  value = @value + other.value
  if @shift == other.shift and value < forever { return Wide { value, shift: @shift } }
  sum_by_ratio(self, other)
}

pub inline fn sum_of<T>(items: [T], number_of: fn(T) -> Wide) -> Wide {
  var sum = Wide(0.0)
  for item in items { sum = sum.plus(number_of(item)) }
  sum
}

// The other number mustn't be the larger. Infinity minus anything is infinity.
pub inline fn Wide.minus(self, other: Wide) -> Wide {
  if @value == forever { return self }
  if @shift == other.shift { return Wide { value: @value - other.value, shift: @shift } }

  // The ratio of two numbers that are nearly equal may round to over 1.
  @times(Wide(max(1.0 - other.over(self).float(), 0.0)))
}

// The power is over 0.
pub inline fn Wide.pow(self, power: F64) -> Wide {
  value = @value.pow(power)
  if @shift == 0.0 and is_normal(value) { return Wide(value) }
  log = @ln()
  if log == 0.0 { Wide(1.0) } else { Wide.exp(power * log) }
}

// Whether it's from the smallest normal float to the largest, in one comparison.
inline fn is_normal(value: F64) -> Bool {
  least = F64.smallest_normal().bits()
  value.bits() -% least <= F64.max_value().bits() - least
}

fn by_logs(first: Wide, second: Wide, sign: F64) -> Wide {
  Wide.exp(first.ln() + sign * second.ln())
}

fn sum_by_ratio(first: Wide, second: Wide) -> Wide {
  if first.value == forever or second.value == forever { return Wide(forever) }
  (small, large) = if first.is_under(second) { (first, second) } else { (second, first) }
  large.times(Wide(1.0 + small.over(large).float()))
}
