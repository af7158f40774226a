// Checks of random samples. The tests' seeds are fixed, so a pass is repeatable.

// The Kolmogorov-Smirnov test, at a level of 0.001. An infinite value is an event that never came.
pub fn fits(sample: [F64], chance_by: fn(F64) -> F64) -> Bool {
  count = F64(sample.size)
  for rank, value in sample.sorted_by(value => value) {
    if not value.is_finite() {
      return is_share_near(rank, sample.size, chance_by(F64.max_value()))
    }

    distance = (chance_by(value) - (F64(rank) + 0.5) / count).abs()
    if not (distance <= 1.95 / count.sqrt()) { return false }
  }

  true
}

// Whether a count is within 3.5 standard errors of what this chance would give.
pub fn is_share_near(hits: Int, count: Int, chance: F64) -> Bool {
  (F64(hits) / F64(count)).is_near(chance, 3.5 * (chance * (1.0 - chance) / F64(count)).sqrt())
}

// Returns which quarter of the sample each value is in. Equal values are in the same one.
pub fn quarters(sample: [F64]) -> List<Int> {
  sorted = sample.sorted_by(value => value)
  sample.map(value => 4 * sorted.partition_point(other => other < value) / sample.size)
}

// The chi-squared test of two samples' quarters. Its level is 1e-7, so that it can be asked of
// hundreds of pairs. A sample that never varies fails, since it would pass beside any other.
pub fn are_independent(first: [Int], second: [Int]) -> Bool {
  require first.size == second.size

  var counts = [[0; 4]; 4], rows = [0; 4], columns = [0; 4]
  for at, row in first {
    counts[row][second[at]] += 1
    rows[row] += 1
    columns[second[at]] += 1
  }

  var statistic = 0.0
  for row in 0..4 {
    for column in 0..4 {
      expected = F64(rows[row] * columns[column]) / F64(first.size)
      if expected > 0.0 {
        statistic += (F64(counts[row][column]) - expected).powi(2) / expected
      }
    }
  }

  statistic <= 50.0 and not rows.has(first.size) and not columns.has(first.size)
}

test "samples that move together, or never move, aren't independent" {
  down = quarters(List.filled_by(1600, i => F64(i / 40)))
  across = quarters(List.filled_by(1600, i => F64(i % 40)))
  expect are_independent(down, across)
  expect not are_independent(down, quarters(List.filled_by(1600, i => F64(i % 40 + i / 160))))
  expect not are_independent(down, quarters(List.filled_by(1600, i => F64((i - 800).abs()))))
  expect not are_independent(down, quarters(List.filled(1600, 1.0)))
}

test "a sample that's a little off doesn't fit" {
  grid = List.filled_by(10_000, i => (F64(i) + 0.5) / 10_000.0)
  expect fits(grid, x => x) and not fits(grid, x => x * 0.97)
}
