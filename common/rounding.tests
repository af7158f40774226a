test rounded_text {
  4.5679, 2, :down             => "4.56"
  4.5619, 2, :up               => "4.57"
  4.5679, 0, :down             => "4"
  9.991, 2, :up                => "10.00"
  0.999, 0, :down              => "0"
  0.30000000000000004, 1, :up  => "0.4"
  0.8999999999999999, 1, :down => "0.8"
  5e-324, 9, :down             => "0.000000000"
  5e-324, 9, :up               => "0.000000001"
  123456789.12345679, 7, :up   => "123456789.1234568"
}

test "a number that needs no more decimals keeps its value" {
  direction = each(Direction.all)

  // As floats, 0.3 is under its digits and 0.1 is over. 1e23 is under by 8,388,608.
  expect rounded_text(0.3, 1, direction) == "0.3" and rounded_text(0.1, 1, direction) == "0.1"
  expect rounded_text(1e23, 0, direction) == "1" + "0".repeat(23)
  expect rounded_text(1e-7, 9, direction) == "0.000000100"
  expect rounded_text(each(0.0, -0.0), 2, direction) == "0.00"
  expect rounded_text(F64.max_value(), 9, direction)
    == "17976931348623157" + "0".repeat(292) + ".000000000"

  // Times 100 in floats, 0.29 is under 29 and 0.07 is over 7.
  for cents in 0..1000 {
    expect rounded_text(F64(cents) / 100.0, 2, direction)
      == "{cents / 100}.{(cents % 100).zero_pad(2)}"
  }
}

// Rounds as one would on paper: cut the digits, and to go up, add one and carry.
fn by_hand(number: F64, decimals: Int, direction: Direction) -> Text {
  (whole, after_point) = number.without_exponent().cut('.')
  fraction = (after_point else "").pad_end(decimals, '0')
  kept = if decimals == 0 { "{whole}" } else { "{whole}.{fraction[..decimals]}" }
  if direction == :down or fraction.size == decimals { return kept }

  var bytes = copy kept.bytes
  for at in reverse 0..bytes.size {
    if bytes[at] == '.' { continue }
    bytes[at] = if bytes[at] == '9' { '0' } else { bytes[at] + 1 }
    if bytes[at] != '0' { return bytes.utf8_lossy() }
  }

  "1{bytes.utf8_lossy()}"
}

fn expect_rounded(number: NonNegative) {
  for decimals in 0..=9 {
    down = rounded_text(number, decimals, :down)
    up = rounded_text(number, decimals, :up)
    expect down == by_hand(number, decimals, :down) and up == by_hand(number, decimals, :up)
    expect down.to_float() is some(low) and up.to_float() is some(high) and low <= number <= high
  }
}

test "any number is rounded as by hand, and reads back on the right side" (number: NonNegative) {
  expect_rounded(number)
}

test "so are round numbers of every size, and the floats beside them" {
  for exponent in -25..=25 {
    for digits in [1, 29, 995, 123_456_789] {
      number = F64.from_decimal(digits, exponent)
      for toward in [0.0, number, F64.infinity()] { expect_rounded(number.nextafter(toward)) }
    }
  }
}
