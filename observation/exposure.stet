// How a subject's true traits scale its risk of dropout, from its entry to the study's end.

import ../common/numbers { forever }
import ../common/problem { Problem }
import ../common/timeline { Timeline }
import ../common/wide { Wide }
import ../truth/curve { Curve }
import ../truth/effect { Effects }
import ../truth/stretch { Stretch }
import ../truth/traits { History }

// It's unscaled if dropout has no effects. One stretch with a scale of 1 would be slower, and isn't
// quite the same, since a stretch never strikes at its very start.
pub type Exposure = unscaled | scaled(List<Stretch>)

pub inline fn Exposure.new(
  effects: Effects,
  traits: [History],
  timeline: Timeline,
  end: F64,
) -> Exposure fails Problem {
  if effects.is_empty() { :unscaled } else { :scaled(stretches_of(effects, traits, timeline, end)) }
}

inline fn stretches_of(
  effects: Effects,
  traits: [History],
  timeline: Timeline,
  end: F64,
) -> List<Stretch> fails Problem {
  // Each clock keeps its own place, since going from one to the other and back could round across
  // a change. `age` is that of the last change in a trait.
  start = timeline.start
  var stretches = List<Stretch>(), scale = effects.scale(traits, start), from = 0.0, age = start
  while age < end and timeline.age_after(from) < end {
    log_scale = scale.log_at(age, time: from)
    change = scale.next_change()
    until = min(scale.next_bound(), change - start)
    if from < until { stretches.push(effects.stretch(from, until, log_scale)) }

    if until == change - start { age = change }
    from = until
  }

  stretches
}

// Returns when the tolerance runs out, at a rate that's over 0, or infinity if it never does.
pub inline fn Exposure.strike_time(self, curve: Curve, rate: F64, tolerance: F64) -> F64 {
  match self {
    :unscaled => curve.age_after(0.0, Wide(tolerance).over(Wide(rate)))
    :scaled(stretches) => {
      var left = tolerance
      for stretch in stretches {
        if stretch.strike(curve, rate, edit left) is some(time) { return time }
      }

      forever
    }
  }
}

// Returns the risk that builds up by this time, at a rate of 1. It's the inverse of `strike_time`.
pub fn Exposure.risk_by(self, curve: Curve, time: F64) -> Wide {
  match self {
    :unscaled => curve.area_between(0.0, time)
    :scaled(stretches) => {
      var risk = Wide(0.0)
      for stretch in stretches {
        if time <= stretch.from { break }
        risk = risk.plus(stretch.risk_by(curve, time))
      }

      risk
    }
  }
}

// A list of exposures that only counts the unscaled ones at its start, so that a study with no
// effects on dropout needs no room for them.
pub type Exposures { counted: Size = 0, pub readonly stored: List<Exposure> = [] }

pub Exposures is Equal

const unscaled = Exposure.unscaled

pub fn Exposures.new() -> Exposures { Exposures {} }

pub fn Exposures.size(self) -> Int { @counted + @stored.size }

pub inline fn Exposures.push(edit self, take exposure: Exposure) {
  if exposure is :unscaled and @stored.is_empty() { @counted += 1 } else { @stored.push(exposure) }
}

pub inline fn Exposures.get(self, at: Int) -> read Exposure {
  if at < @counted { unscaled } else { @stored[at - @counted] }
}
