// Checks that a sample fits a distribution. The tests' seeds are fixed, so a pass is repeatable.

// The Kolmogorov-Smirnov test, at a level of 0.001. An infinite value is an event that never came.
pub fn fits(sample: [F64], chance_by: fn(F64) -> F64) -> Bool {
  count = F64(sample.size)
  for rank, value in sample.sorted_by(value => value) {
    if not value.is_finite() {
      return is_share_near(rank, sample.size, chance_by(F64.max_value()))
    }

    distance = (chance_by(value) - (F64(rank) + 0.5) / count).abs()
    if not (distance <= 1.95 / count.sqrt()) { return false }
  }

  true
}

// Whether a count is within 3.5 standard errors of what this chance would give.
pub fn is_share_near(hits: Int, count: Int, chance: F64) -> Bool {
  (F64(hits) / F64(count)).is_near(chance, 3.5 * (chance * (1.0 - chance) / F64(count)).sqrt())
}

test "a sample that's a little off doesn't fit" {
  grid = List.filled_by(10_000, i => (F64(i) + 0.5) / 10_000.0)
  expect fits(grid, x => x) and not fits(grid, x => x * 0.97)
}
