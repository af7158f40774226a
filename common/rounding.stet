// Writes a number to a few decimals. It rounds the digits that the number prints as, and not its
// binary value, which for 0.3 is a little less and would go down to 0.2.

import ./numbers { Decimals, NonNegative }

pub type Direction = down | up

// Returns the number with exactly this many decimals, no exponent, and no point if there are none.
pub fn rounded_text(number: NonNegative, decimals: Decimals, direction: Direction) -> Text {
  (digits, exponent) = number.decimal_digits() else panic("the number is finite")
  spare_places = exponent + decimals
  last_places = if spare_places >= 0 {
    "{digits}" + "0".repeat(spare_places)
  } else {
    "{drop_digits(digits, -spare_places, direction)}"
  }

  var text = last_places.pad_start(decimals + 1, '0')
  if decimals > 0 { text.insert(text.size - decimals, ".") }
  text
}

// Divides by 10^count, which may be too large for an Int.
fn drop_digits(digits: Int, count: Size, direction: Direction) -> Int {
  claim match direction {
    :down => result * ten_to(count) <= digits < (result + 1) * ten_to(count)
    :up => (result - 1) * ten_to(count) < digits <= result * ten_to(count)
  }

  var kept = digits
  for _ in 0..count {
    kept = match direction {
      :down => kept.floor_div(10)
      :up => kept.ceil_div(10)
    }
  }

  kept
}

spec fn ten_to(power: Int) -> Int {
  claim result >= 1

  if power <= 0 { 1 } else { 10 * ten_to(power - 1) }
}
