// Periodic inspections. Each one's age is worked out from its number, so finding the two around a
// failure doesn't take a pass over the rest.

import ../common/numbers { NonNegative, Positive }
import ../common/problem { Problem }
import ../common/seeds { Seed }

// Inspections are due every `period` from entry. One at entry and one at the study's end are always
// made, and on time.
pub data Inspections {
  period: Positive,
  // Each is early or late by up to this much, uniformly. It can be at most half the period.
  jitter: NonNegative = 0.0,
  // The chance that each is skipped.
  missed: F64 where 0.0 <= it < 1.0 = 0.0,
}

// One subject's inspections. Number 0 is at entry, and `closing` is at the end.
pub type Schedule { inspections: Inspections, entry: F64, end: F64, closing: Size, seed: Seed }

// Past 2^53, a float can't tell one inspection's number from the next.
const max_inspections = 1 << 53

pub fn Inspections.validate(self) fails Problem {
  // With any more, inspections could overtake each other.
  if @jitter / @period > 0.5 { fail :too_much_jitter }
}

pub fn Schedule.new(inspections: Inspections, entry: F64, end: F64, seed: Seed) -> Schedule
    fails Problem {
  periods = ((end - entry) / inspections.period).ceil().to_int(0, max_inspections)
    else fail :too_large("the number of inspections")

  // Number `periods` is due at or after the end, but may come early.
  Schedule { inspections, entry, end, closing: periods + 1, seed }
}

// Returns the ages of the last inspection that's made before this age, and of the next one. The age
// is from the subject's entry to its end, and at entry the first result is the entry itself.
pub fn Schedule.around(self, age: F64) -> (F64, F64) {
  claim if @entry <= age <= @end { @entry <= result.0 <= age <= result.1 <= @end }
  claim if @entry < age { result.0 < age }

  var before = 0, after = Int(@closing)
  while after - before > 1 {
    decreases after - before

    middle = before + (after - before) / 2
    if @age_of(middle) < age { before = middle } else { after = middle }
  }

  (@last_made(before, age), @next_made(after, age))
}

// These two test each age as well, so that the claims above hold however the ages are rounded.
fn Schedule.last_made(self, number: Int, age: F64) -> F64 {
  for earlier in reverse 1..=number {
    made = @age_of(earlier)
    if not @is_missed(earlier) and @entry <= made < age { return made }
  }

  @entry
}

fn Schedule.next_made(self, number: Int, age: F64) -> F64 {
  for later in number..@closing {
    made = @age_of(later)
    if not @is_missed(later) and age <= made <= @end { return made }
  }

  @end
}

// One that would come after the end is the closing one.
fn Schedule.age_of(self, number: Int) -> F64 {
  Inspections { period, jitter, .. } = @inspections
  shift = jitter / period * (2.0 * @seed.child(2 * number).uniform() - 1.0)
  min(@entry + period * (F64(number) + shift), @end)
}

fn Schedule.is_missed(self, number: Int) -> Bool {
  @seed.child(2 * number + 1).uniform() < @inspections.missed
}
