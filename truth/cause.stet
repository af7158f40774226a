// One cause of failure, and the age at which it would strike a subject if nothing else did first.

import ../common/numbers { NonNegative, Positive, forever }
import ../common/problem { Problem }
import ./hazard { Hazard }
import ./traits { History }

// A subject's risk is the hazard, which is for traits of 0, times each effect that's in force.
pub data Cause { name: Text, hazard: Hazard, effects: List<Effect> = [] }

// Multiplies the risk by `ratio` for each unit of the named trait, between two ages. For an effect
// that changes with age, list one for each stretch.
pub data Effect { trait: Text, ratio: Positive, from: NonNegative = 0.0, until: F64 = forever }

// A cause whose effects have been checked, and matched with their traits.
pub type Risk { name: Text, hazard: Hazard, terms: List<Term> }

data Term { trait: Size, log_ratio: F64, from: F64, until: F64 }

// A float overflows at exp(709.8). This leaves room to divide a tolerance, which is under 37.
const max_log_scale = 705.0

pub fn Risk.new(cause: Cause, trait_names: [Text]) -> Risk fails Problem {
  terms = cause.effects.map(effect => {
    trait = trait_names.find(effect.trait) else fail Problem.unknown_trait(effect.trait)
    if not (effect.from <= effect.until) {
      fail Problem.empty_range("the effect of {effect.trait} on {cause.name}")
    }

    Term { trait, log_ratio: effect.ratio.ln(), from: effect.from, until: effect.until }
  })

  Risk { name: cause.name, hazard: cause.hazard, terms }
}

// Returns the age at which a subject with these traits has accumulated `tolerance` of this risk, or
// infinity if it never does. The scale is constant between changes, so no integration is needed.
pub fn Risk.strike_age(self, traits: [History], tolerance: F64) -> F64 fails Problem {
  var from = 0.0, left = tolerance
  while from < forever {
    until = @next_change(traits, from)
    scale = @scale_at(traits, from)
    area = @hazard.accumulated_between(from, until)

    // Some risk is always needed, or rounding could put a failure where the hazard is zero.
    needed = max(left / scale, 0.0.nextafter(forever))

    // The inverse may round to just outside this stretch.
    if needed <= area {
      return @hazard.age_after(from, needed).clamp(from.nextafter(forever), until)
    }

    left -= scale * area
    from = until
  }

  forever
}

fn Risk.scale_at(self, traits: [History], age: F64) -> F64 fails Problem {
  var log_scale = 0.0
  for term in @terms {
    if term.from <= age < term.until {
      log_scale += term.log_ratio * traits[term.trait].value_at(age)
    }
  }

  if not (log_scale.abs() <= max_log_scale) {
    fail :too_large("the effect of the traits on {@name}")
  }

  log_scale.exp()
}

// Returns the first age after this one at which the scale may change, or infinity.
fn Risk.next_change(self, traits: [History], age: F64) -> F64 {
  var next = forever
  for term in @terms {
    for change in [term.from, term.until, traits[term.trait].next_change(age)] {
      if age < change < next { next = change }
    }
  }

  next
}
