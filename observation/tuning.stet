// Finds the dropout rate that hides a chosen number of a study's failures.
//
// A subject's random numbers don't depend on the rate. So each failure is seen up to some rate and
// hidden above it, and sorting those limits answers the question with no search.

import ../common/numbers { NonNegative, Probability, forever }
import ../common/problem { Problem }

// Returns the rate to use, given a limit for each failure that's seen with no dropout. A limit is
// infinite if dropout can't hide that failure.
pub fn rate_for(share: Probability, records: Size, limits: [F64]) -> NonNegative fails Problem {
  require limits.size <= records

  if records == 0 { fail :nobody_entered }
  finite = limits.filter(limit => limit < forever).sorted_by(limit => limit)
  fewest = records - limits.size
  to_hide = nearest_count(share, records) - fewest
  if not (0 <= to_hide <= finite.size) {
    fail :share_out_of_reach(F64(fewest) / F64(records), F64(fewest + finite.size) / F64(records))
  }

  if to_hide == 0 { return 0.0 }

  // A rate that's well clear of both limits is the least likely to be upset by rounding.
  low = finite[to_hide - 1]
  high = finite.get(to_hide)
  rate = if high is some(next) { low + (next - low) / 2.0 } else { min(2.0 * low, F64.max_value()) }
  NonNegative.of(rate) else fail :too_large("the dropout rate")
}

pub fn nearest_count(share: Probability, records: Size) -> Int {
  // The limit and the margin are for the prover, which takes the worst case of each rounding.
  claim if records <= 1 << 32 { (F64(result) - share * F64(records)).abs() <= 0.5001 }

  (share * F64(records)).round().to_int() else panic("a share of a size fits in an Int")
}
