import ./numbers { NonNegative, Positive }

test "guessing finds the very age that halving does" (low: NonNegative, center: Positive) {
  // Each share is smooth, or else has a corner, a jump or a pause at 1, or never gets there.
  kind = each(0..5)
  expect first_age_reaching(low, age => share_of(kind, age / center))
    == first_age(low, forever, age => share_of(kind, age / center) >= 1.0)
}

fn share_of(kind: Int, ratio: F64) -> F64 {
  match kind {
    0 => ratio * ratio * ratio / 7.0
    1 => ratio / 2.0 + max(ratio - 1.0, 0.0) * 1e9
    2 => if ratio < 1.0 { 0.0 } else { forever }
    3 => min(ratio, 1.0)
    else => min(ratio, 0.5)
  }
}
