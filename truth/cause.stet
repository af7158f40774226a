// One cause of failure, and the age at which it would strike a subject if nothing else did first.

import ../common/numbers { forever }
import ../common/problem { Problem }
import ./curve { Curve }
import ./effect { Effect, Effects }
import ./hazard { Hazard }
import ./stretch { Stretch }
import ./traits { History }

// A subject's risk is the hazard, which is for traits of 0, times each effect that's in force.
pub data Cause { name: Text, hazard: Hazard, effects: List<Effect> = [] }

// A cause that's been checked, and made ready for many subjects.
pub type Risk { curve: Curve, effects: Effects }

pub fn Risk.new(cause: Cause, trait_names: [Text]) -> Risk fails Problem {
  Risk { effects: Effects(cause.effects, cause.name, trait_names), curve: Curve(cause.hazard) }
}

// Returns the age at which a subject with these traits has accumulated `tolerance` of this risk, or
// infinity if it never does.
pub inline fn Risk.strike_age(self, traits: [History], tolerance: F64) -> F64 fails Problem {
  var left = tolerance

  // The loop below would give the same age, but a constant risk would take half as long again.
  if @effects.is_empty() {
    return Stretch { from: 0.0, until: forever, scale: 1.0 }.strike(@curve, rate: 1.0, edit left)
      else forever
  }

  var scale = @effects.scale(traits, age: 0.0), from = 0.0
  while from < forever {
    log_scale = scale.log_at(age: from, time: from)
    until = min(scale.next_bound(), scale.next_change())
    stretch = @effects.stretch(from, until, log_scale)
    if stretch.strike(@curve, rate: 1.0, edit left) is some(age) { return age }
    from = until
  }

  forever
}
