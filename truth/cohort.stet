// The truth: each subject's traits, lifetime and cause of failure. Nothing in this folder knows how
// the subjects will be observed.

import ../common/numbers { Positive, forever }
import ../common/problem { Problem }
import ../common/seeds { Seed }
import ./cause { Cause, Risk }
import ./traits { History, Sampler, Trait }

pub data Model { causes: List<Cause>, traits: List<Trait> = [] }

// A subject's id is its position in `subjects`.
pub type Cohort {
  pub readonly seed: Int,
  pub readonly cause_names: List<Text>,
  pub readonly trait_names: List<Text>,
  pub readonly subjects: List<Subject>,
}
  // Each failure has one of the model's causes.
  claim every subject in @subjects {
    if subject.failure is some(failure) { failure.cause < @cause_names.size }
  }

  // The tables have a cell under each trait's name.
  claim every subject in @subjects { subject.traits.size == @trait_names.size }

// The traits are in the model's order. A subject whose risks all fade may never fail.
pub data Subject { traits: List<History>, failure: Failure? }

// The cause is a position in the model's causes.
pub data Failure { age: Positive, cause: Size }

// Returns the age at failure, or infinity for a subject that never fails.
pub fn Subject.lifetime(self) -> F64 {
  if @failure is some(failure) { failure.age } else { forever }
}

// Draws this many subjects. A larger cohort from the same seed starts with the same ones.
pub fn Model.draw(self, count: Size, seed: Int) -> Cohort fails Problem {
  claim if succeeds { result.subjects.size == count }
  claim if succeeds { result.cause_names == @causes.map(cause => cause.name) }
  claim if succeeds { result.trait_names == @traits.map(trait => trait.name) }

  // A plan's random numbers come from this.
  claim if succeeds { result.seed == seed }

  if @causes.is_empty() { fail :no_causes }
  cause_names = distinct(@causes.map(cause => cause.name))
  trait_names = distinct(@traits.map(trait => trait.name))
  risks = @causes.map(cause => Risk(cause, trait_names))
  samplers = @traits.map(trait => Sampler(trait))

  cause_seeds = cause_names.map(name => Seed(seed).named("cause {name}"))
  trait_seeds = trait_names.map(name => Seed(seed).named("trait {name}"))

  var subjects = List<Subject>(), strike_ages = List.filled(risks.size, forever)
  for id in 0..count {
    traits = List.filled_by(samplers.size, i => samplers[i].draw(id, trait_seeds[i].child(id)))

    // Racing an independent age for each cause gives each cause exactly its own hazard.
    for i, risk in risks {
      strike_ages[i] = risk.strike_age(traits, cause_seeds[i].child(id).tolerance())
    }

    subjects.push(Subject { traits, failure: first_to_strike(strike_ages) })
  }

  Cohort { seed, cause_names, trait_names, subjects }
}

// In a tie, the cause that's listed first wins.
fn first_to_strike(ages: [F64]) -> Failure? {
  // A NaN would pass for a cause that never strikes.
  require ages.all(age => age > 0.0)

  claim (result is none) == every age in ages { not (age < forever) }
  claim if result is some(failure) {
    failure.cause < ages.size and ages[failure.cause] == failure.age and every cause, age in ages {
      not (age < failure.age) and (cause >= failure.cause or age != failure.age)
    }
  }

  var first: Failure? = none
  for cause, age in ages {
    if age < (first?.age else forever) { first = Failure { age, cause } }
  }

  first
}

fn distinct(take names: List<Text>) -> List<Text> fails Problem {
  var seen = Set<Text>()
  for name in names {
    if seen.has(name) { fail :duplicate_name(name) }
    seen.add(name)
  }

  names
}
