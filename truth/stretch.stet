// A stretch of time over which a hazard has a constant scale, so that no integration is needed.

import ../common/numbers { forever }
import ../common/wide { Wide }
import ./curve { Curve }

const least_risk = 0.0.nextafter(forever)

// The times are on the hazard's own clock.
pub data Stretch { from: F64, until: F64, scale: F64 }

// Returns the risk that this stretch has added by a time that's after its start.
pub inline fn Stretch.risk_by(self, curve: Curve, time: F64) -> Wide {
  curve.area_between(@from, min(time, @until)).times(Wide(@scale))
}

// Returns when the tolerance that's `left` runs out, if the risk is multiplied by `rate` too. If it
// outlasts this stretch, this takes the stretch's risk off it, and returns none.
pub inline fn Stretch.strike(self, curve: Curve, rate: F64, edit left: F64) -> F64? {
  // Some risk is always needed, or an event could come where the hazard is zero.
  left = max(left, least_risk)
  if @until < forever {
    risk = @risk_by(curve, @until).times(Wide(rate)).float()
    if risk < left {
      left -= risk
      return none
    }
  }

  // The inverse may round to just outside this stretch.
  area = Wide(left).over(Wide(@scale).times(Wide(rate)))
  curve.age_after(@from, area).clamp(@from.nextafter(forever), @until)
}
