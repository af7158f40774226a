// Traits, or covariates: numbers that differ between subjects and may change as they age.

import ../common/numbers { Finite, NonNegative, Probability, forever }
import ../common/problem { Problem }
import ../common/seeds { Seed }
import ../common/wide { Wide }
import ./curve { Curve }
import ./hazard { Hazard }

pub data Trait { name: Text, source: Source }

// Where each subject's values come from. Traits are drawn independently of each other.
pub type Source =
  // 1 with this probability, and otherwise 0.
  | chance(Probability)
  | uniform(low: Finite, high: Finite)
  | normal(mean: Finite, sd: NonNegative)
  // 0 at first, and 1 from an age that's drawn from this hazard, as when a treatment starts.
  | switches_on(Hazard)
  // The subject with id i has item i. Use this for any other design, or for correlated traits.
  | given(List<History>)

// One subject's values of one trait.
pub data History { initial: Finite, changes: Changes = [] }

// The trait has this value from this age on.
pub data Change { age: NonNegative, value: Finite }

pub type Changes = List<Change>
  where every i in 1..it.size { it[i - 1].age < it[i].age }, "must be in order of age"

// Returns the value that's in force at this age.
pub fn History.value_at(self, age: F64) -> Finite {
  claim if @changes.all(change => age < change.age) { result == @initial }
  claim every at, change in @changes {
    if change.age <= age and (at + 1 == @changes.size or age < @changes[at + 1].age) {
      result == change.value
    }
  }

  passed = @changes.partition_point(change => change.age <= age)
  if passed == 0 { @initial } else { @changes[passed - 1].value }
}

// Returns the history without the changes that come after this age.
pub fn History.up_to(self, age: F64) -> History {
  claim is_known_by(result, self, age)

  passed = @changes.partition_point(change => change.age <= age)
  History { initial: @initial, changes: copy @changes[..passed] }
}

// The part has all of the whole history up to this age, including a change at that very age, and
// nothing later.
pub spec fn is_known_by(part: History, whole: History, age: F64) -> Bool {
  identical(part.initial, whole.initial)
    and part.changes.size <= whole.changes.size
    and identical(part.changes[..], whole.changes[..part.changes.size])
    and every at, change in whole.changes { (at < part.changes.size) == (change.age <= age) }
}

// A trait that's been made ready for many subjects.
pub type Sampler { name: Str, source: ReadySource }

// This is a Source, with a Curve in place of its Hazard.
type ReadySource =
  | chance(F64)
  | uniform(low: F64, high: F64)
  | normal(mean: F64, sd: F64)
  | switches_on(Curve)
  | given([History])

pub fn Sampler.new(trait: Trait) -> Sampler {
  source: ReadySource = match trait.source {
    :chance(probability) => :chance(probability)
    :uniform(low, high) => :uniform(low, high)
    :normal(mean, sd) => :normal(mean, sd)
    :switches_on(hazard) => :switches_on(Curve(hazard))
    :given(histories) => :given(histories)
  }

  Sampler { name: trait.name, source }
}

pub fn Sampler.draw(self, id: Size, seed: Seed) -> History fails Problem {
  match @source {
    :chance(probability) => History {
      initial: if seed.uniform() < probability { 1.0 } else { 0.0 },
    }
    :uniform(low, high) => {
      if low > high { fail :empty_range(@name) }
      @unchanging(low + (high - low) * seed.uniform())
    }
    :normal(mean, sd) => @unchanging(mean + sd * seed.normal())
    :switches_on(onset) => {
      age = onset.age_after(0.0, Wide(seed.tolerance()))
      if age == forever { return History { initial: 0.0 } }
      History { initial: 0.0, changes: [Change { age, value: 1.0 }] }
    }
    :given(histories) => histories.get(id) else fail :too_few_histories(@name, histories.size)
  }
}

fn Sampler.unchanging(self, value: F64) -> History fails Problem {
  History { initial: Finite.of(value) else fail :too_large("a value of {@name}") }
}
