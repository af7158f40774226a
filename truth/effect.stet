// The effects of traits on a risk, whether that's a cause's or dropout's.

import ../common/numbers { NonNegative, Positive, forever }
import ../common/problem { Problem }
import ./scale { Scale, Term, Terms }
import ./stretch { Stretch }
import ./traits { History }

// Multiplies the risk by `ratio` for each unit of the named trait, between two ages, or for dropout
// between two times since entry. For an effect that changes, list one for each stretch.
pub data Effect { trait: Text, ratio: Positive, from: NonNegative = 0.0, until: F64 = forever }

// One risk's effects, which have been checked and matched with their traits.
pub type Effects { risk_name: Text, terms: Terms }

// A stretch's scale is a float, which overflows at exp(709.8).
const max_log_scale = 705.0

pub fn Effects.new(effects: [Effect], risk_name: Str, trait_names: [Text]) -> Effects
    fails Problem {
  terms = effects.map(effect => {
    trait = trait_names.find(effect.trait) else fail Problem.unknown_trait(effect.trait)
    if not (effect.from <= effect.until) {
      fail Problem.empty_range("the effect of {effect.trait} on {risk_name}")
    }

    Term { trait, log_ratio: effect.ratio.ln(), from: effect.from, until: effect.until }
  })

  Effects { risk_name, terms: Terms(terms) }
}

pub fn Effects.is_empty(self) -> Bool { @terms.is_empty() }

// Starts to follow a subject with these traits, whose risk's clock starts at this age.
pub inline fn Effects.scale(self, traits: [History], age: F64) -> Scale {
  Scale(@terms, traits, age)
}

pub inline fn Effects.stretch(self, from: F64, until: F64, log_scale: F64) -> Stretch
    fails Problem {
  if not (log_scale.abs() <= max_log_scale) {
    fail :too_large("the effect of the traits on {@risk_name}")
  }

  Stretch { from, until, scale: log_scale.exp() }
}
