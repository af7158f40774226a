// One cause of failure, and the age at which it would strike a subject if nothing else did first.

import ../common/numbers { NonNegative, Positive, forever }
import ../common/problem { Problem }
import ../common/timeline { Timeline }
import ./curve { Curve }
import ./hazard { Hazard }
import ./scale { Scale, Term, Terms }
import ./stretch { Stretch }
import ./traits { History }

// A subject's risk is the hazard, which is for traits of 0, times each effect that's in force.
pub data Cause { name: Text, hazard: Hazard, effects: List<Effect> = [] }

// Multiplies the risk by `ratio` for each unit of the named trait, between two ages, or for dropout
// between two times since entry. For an effect that changes, list one for each stretch.
pub data Effect { trait: Text, ratio: Positive, from: NonNegative = 0.0, until: F64 = forever }

// A cause whose effects have been checked, and matched with their traits.
pub type Risk { name: Text, pub readonly curve: Curve, terms: Terms }

// A stretch's scale is a float, which overflows at exp(709.8).
const max_log_scale = 705.0

pub fn Risk.new(cause: Cause, trait_names: [Text]) -> Risk fails Problem {
  terms = cause.effects.map(effect => {
    trait = trait_names.find(effect.trait) else fail Problem.unknown_trait(effect.trait)
    if not (effect.from <= effect.until) {
      fail Problem.empty_range("the effect of {effect.trait} on {cause.name}")
    }

    Term { trait, log_ratio: effect.ratio.ln(), from: effect.from, until: effect.until }
  })

  Risk { name: cause.name, curve: Curve(cause.hazard), terms: Terms(terms) }
}

// Returns the age at which a subject with these traits has accumulated `tolerance` of this risk, or
// infinity if it never does.
pub fn Risk.strike_age(self, traits: [History], tolerance: F64) -> F64 fails Problem {
  var left = tolerance

  // This only saves time.
  if @terms.is_empty() {
    return Stretch { from: 0.0, until: forever, scale: 1.0 }.strike(@curve, rate: 1.0, edit left)
      else forever
  }

  var scale = Scale(@terms, traits, 0.0), from = 0.0
  while from < forever {
    log_scale = scale.log_at(age: from, time: from)
    until = min(scale.next_bound(), scale.next_change())
    stretch = @stretch(from, until, log_scale)
    if stretch.strike(@curve, rate: 1.0, edit left) is some(age) { return age }
    from = until
  }

  forever
}

// Returns the stretches up to an age, for a risk whose clock starts with this timeline. There are
// none if it has no effects.
pub fn Risk.stretches(self, traits: [History], timeline: Timeline, end: F64) -> List<Stretch>
    fails Problem {
  if @terms.is_empty() { return [] }

  // Each clock keeps its own place, since going from one to the other and back could round across
  // a change. `age` is that of the last change in a trait.
  start = timeline.start
  var stretches = List<Stretch>(), scale = Scale(@terms, traits, start), from = 0.0, age = start
  while age < end and timeline.age_after(from) < end {
    log_scale = scale.log_at(age, time: from)
    change = scale.next_change()
    until = min(scale.next_bound(), change - start)
    if from < until { stretches.push(@stretch(from, until, log_scale)) }

    if until == change - start { age = change }
    from = until
  }

  stretches
}

inline fn Risk.stretch(self, from: F64, until: F64, log_scale: F64) -> Stretch fails Problem {
  if not (log_scale.abs() <= max_log_scale) {
    fail :too_large("the effect of the traits on {@name}")
  }

  Stretch { from, until, scale: log_scale.exp() }
}
