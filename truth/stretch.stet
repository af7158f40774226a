// A stretch of time over which a hazard has a constant scale, so that no integration is needed.

import ../common/numbers { forever }
import ./hazard { Hazard, product }

// The times are on the hazard's own clock.
pub data Stretch { from: F64, until: F64, scale: F64 }

// The scale may then round to zero or infinity, which the methods below allow for.
pub fn Stretch.times(self, rate: F64) -> Stretch { Stretch { ..self, scale: @scale * rate } }

// Returns the risk that this stretch has added by a time that's after its start.
pub fn Stretch.risk_by(self, hazard: Hazard, time: F64) -> F64 {
  product(@scale, hazard.accumulated_between(@from, min(time, @until)))
}

// Returns when the tolerance that's `left` runs out. If it outlasts this stretch, this takes the
// stretch's risk off it, and returns none.
pub inline fn Stretch.strike(self, hazard: Hazard, edit left: F64) -> F64? {
  area = hazard.accumulated_between(@from, @until)

  // Some risk is always needed, or rounding could put an event where the hazard is zero. And an
  // infinite risk has no inverse.
  needed = (left / @scale).clamp(0.0.nextafter(forever), F64.max_value())

  // The inverse may round to just outside this stretch.
  if needed <= area {
    return hazard.age_after(@from, needed).clamp(@from.nextafter(forever), @until)
  }

  left -= product(@scale, area)
  none
}
