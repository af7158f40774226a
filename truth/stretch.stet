// A stretch of time over which a hazard has a constant scale, so that no integration is needed.

import ../common/numbers { forever }
import ../common/wide { Wide }
import ./curve { Curve }

const least_risk = 0.0.nextafter(forever)

// The times are on the hazard's own clock.
pub data Stretch { from: F64, until: F64, scale: F64 }

// Returns the risk that this stretch has added by a time that's after its start.
inline fn Stretch.risk_by(self, curve: Curve, time: F64) -> Wide {
  curve.area_between(@from, min(time, @until)).times(Wide(@scale))
}

// Returns when the tolerance that's `left` runs out, if the risk is multiplied by `rate` too. If it
// outlasts this stretch, this takes the stretch's risk off it, and returns none.
internal inline fn Stretch.strike(self, curve: Curve, rate: F64, edit left: F64) -> F64? {
  // Some risk is always needed, or an event could come where the hazard is zero.
  left = max(left, least_risk)
  if @until < forever {
    risk = @risk_by(curve, @until).times(Wide(rate)).float()
    if risk < left {
      left -= risk
      return none
    }
  }

  // The inverse may round to just outside this stretch.
  area = Wide(left).over(Wide(@scale).times(Wide(rate)))
  curve.age_after(@from, area).clamp(@from.nextafter(forever), @until)
}

// Returns when the tolerance runs out, at a rate that's over 0, or infinity if it never does. Here
// and below, a curve with no stretches isn't scaled.
pub inline fn strike_time(curve: Curve, stretches: [Stretch], rate: F64, tolerance: F64) -> F64 {
  if stretches.is_empty() {
    return curve.age_after(0.0, Wide(tolerance).over(Wide(rate)))
  }

  var left = tolerance
  for stretch in stretches {
    if stretch.strike(curve, rate, edit left) is some(time) { return time }
  }

  forever
}

// Returns the risk that builds up by this time, at a rate of 1. It's the inverse of `strike_time`.
pub fn risk_by(curve: Curve, stretches: [Stretch], time: F64) -> Wide {
  if stretches.is_empty() { return curve.area_between(0.0, time) }

  var risk = Wide(0.0)
  for stretch in stretches {
    if time <= stretch.from { break }
    risk = risk.plus(stretch.risk_by(curve, time))
  }

  risk
}
