// Follows how one subject's traits scale a risk as time passes. Each step only looks at the effects
// that change there.

import ../common/numbers { forever }
import ./traits { History }

// An effect that's been matched with its trait.
pub data Term { trait: Size, log_ratio: F64, from: F64, until: F64 }

// A risk's terms, and in order of time, where each starts or ends after time 0.
pub type Terms { all: List<Term>, bounds: List<Bound> }

// The sign is 1 where the term starts, and -1 where it ends.
data Bound { time: F64, term: Size, sign: F64 }

pub fn Terms.new(take all: List<Term>) -> Terms {
  var bounds = List<Bound>()
  for at, term in all {
    for (time, sign) in [(term.from, 1.0), (term.until, -1.0)] {
      if 0.0 < time < forever { bounds.push(Bound { time, term: at, sign }) }
    }
  }

  bounds.sort_by(bound => bound.time)
  Terms { all, bounds }
}

pub fn Terms.is_empty(self) -> Bool { @all.is_empty() }

// Traits go by age, and effects by the time on the hazard's clock. For a cause, those are the same.
pub type Scale {
  terms: read Terms,
  traits: [History],
  age: F64,
  time: F64 = 0.0,
  bounds_passed: Size = 0,
  // The next change in each term's trait.
  changes: Heap<Upcoming> = Heap(),
  // The sum of the terms that are in force.
  log: F64 = 0.0,
  // How far rounding may have moved that sum since it was last added up afresh, in units of a
  // float's epsilon.
  error_bound: F64 = 0.0,
}

// `change` is a position in the trait's changes.
data Upcoming { age: F64, term: Size, change: Size }

fn is_sooner(a: Upcoming, b: Upcoming) -> Bool { a.age < b.age }

// Starts at time 0, when the subject has this age.
pub inline fn Scale.new(terms: Terms, traits: [History], age: F64) -> Scale {
  var log = 0.0, upcoming = List<Upcoming>()
  for at, term in terms.all {
    history = traits[term.trait]
    if term.is_in_force(0.0) { log += term.log_ratio * history.value_at(age) }

    passed = history.changes.partition_point(change => change.age <= age)
    if history.changes.get(passed) is some(next) {
      if upcoming.is_empty() { upcoming.reserve(terms.all.size - at) }
      upcoming.push(Upcoming { age: next.age, term: at, change: passed })
    }
  }

  Scale { terms, traits, age, changes: Heap.of(upcoming, is_sooner), log }
}

// Returns the age of the next change in a term's trait, or infinity.
pub inline fn Scale.next_change(self) -> F64 { @changes.peek()?.age else forever }

// Returns the next time at which a term starts or ends, or infinity.
pub inline fn Scale.next_bound(self) -> F64 { @terms.bounds.get(@bounds_passed)?.time else forever }

// Moves on to this age and time, and returns the logarithm of the scale there.
pub inline fn Scale.log_at(edit self, age: F64, time: F64) -> F64 {
  while @changes.peek() is some(next) and next.age <= age { @pass_change(next) }
  @age = age

  while @terms.bounds.get(@bounds_passed) is some(bound) and bound.time <= time {
    @add(bound.sign * @log_of(@terms.all[bound.term]))
    @bounds_passed += 1
  }

  @time = time

  // Rounding builds up, and one huge term that comes and goes would wipe out the rest. Unless
  // there's one of those, this is rare enough to cost about one term for each change.
  if not (@error_bound <= 1000.0 * F64(@terms.all.size)) { @add_afresh() }
  @log
}

inline fn Scale.pass_change(edit self, passed: Upcoming) {
  term = @terms.all[passed.term]
  History { initial, changes } = @traits[term.trait]
  if term.is_in_force(@time) {
    before = if passed.change == 0 { initial } else { changes[passed.change - 1].value }
    @add(term.log_ratio * (changes[passed.change].value - before))
  }

  if changes.get(passed.change + 1) is some(next) {
    @changes.replace_first(
      Upcoming { ..passed, age: next.age, change: passed.change + 1 },
      is_sooner,
    )
  } else {
    @changes.pop(is_sooner)
  }
}

inline fn Scale.add(edit self, log: F64) {
  @log += log
  @error_bound += log.abs() + @log.abs()
}

fn Scale.add_afresh(edit self) {
  (@log, @error_bound) = (0.0, 0.0)
  for term in @terms.all {
    if term.is_in_force(@time) { @log += @log_of(term) }
  }
}

inline fn Scale.log_of(self, term: Term) -> F64 {
  term.log_ratio * @traits[term.trait].value_at(@age)
}

fn Term.is_in_force(self, time: F64) -> Bool { @from <= time < @until }
