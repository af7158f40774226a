// A stretch of time over which a hazard has a constant scale, so that no integration is needed.

import ../common/numbers { forever }
import ./hazard { Hazard }

// The times are on the hazard's own clock.
pub data Stretch { from: F64, until: F64, scale: F64 }

// Returns when the tolerance that's `left` runs out. If it outlasts this stretch, this takes the
// stretch's risk off it, and returns none.
pub fn Stretch.strike(self, hazard: Hazard, edit left: F64) -> F64? {
  area = hazard.accumulated_between(@from, @until)

  // Some risk is always needed, or rounding could put an event where the hazard is zero.
  needed = max(left / @scale, 0.0.nextafter(forever))

  // The inverse may round to just outside this stretch.
  if needed <= area {
    return hazard.age_after(@from, needed).clamp(@from.nextafter(forever), @until)
  }

  left -= @scale * area
  none
}
