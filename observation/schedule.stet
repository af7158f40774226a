// Periodic inspections. Each one's age is worked out from its number, so finding the two around a
// failure doesn't take a pass over the rest.

import ../common/numbers { BelowOne, NonNegative, Positive }
import ../common/problem { Problem }
import ../common/seeds { Seed }
import ../common/timeline { Timeline }

// Inspections are due every `period` from entry. One at entry and one at the study's end are always
// made, and on time.
pub data Inspections {
  period: Positive,
  // Each is early or late by up to this much, uniformly. It can be at most half the period.
  jitter: NonNegative = 0.0,
  // The chance that each is skipped.
  missed: BelowOne = 0.0,
}

// One subject's inspections. Number 0 is at entry, and `closing` is at the end.
// Misses are drawn for a block of numbers at a time. On average a block has one or two that are
// made, so a search only looks at a few blocks, even if nearly all are missed.
pub type Schedule {
  inspections: Inspections,
  timeline: Timeline,
  end: F64,
  closing: Size,
  block_size: Size where it > 0,
  seed: Seed,
}

// Past 2^53, a float can't tell one inspection's number from the next.
const max_inspections = 1 << 53

internal fn Inspections.validate(self) fails Problem {
  // With any more, inspections could overtake each other.
  if @jitter / @period > 0.5 { fail :too_much_jitter }
}

pub fn Schedule.new(inspections: Inspections, timeline: Timeline, end: F64, seed: Seed) -> Schedule
    fails Problem {
  claim if succeeds {
    identical(result.timeline, timeline) and identical(result.end, end)
  }

  span = (end - timeline.start) / inspections.period
  periods = span.ceil().to_int(0, max_inspections) else fail :too_large("the number of inspections")

  block_size = (1.0 / (1.0 - inspections.missed)).ceil().to_int(1, max_inspections)
    else panic("a float under 1 is at least 2^-53 under it")

  // Number `periods` is due at or after the end, but may come early unless it's the closing one.
  var schedule = Schedule { inspections, timeline, end, closing: periods + 1, block_size, seed }
  nearest = if F64(periods) - span > 0.5 { periods - 1 } else { periods }
  if schedule.is_due_at_end(nearest) { schedule.closing = nearest }
  schedule
}

pub spec fn Schedule.spans(self, entry: F64, end: F64) -> Bool {
  @timeline.start == entry and @end == end
}

// Returns the ages of the last inspection that's made before this age, and of the next one. The age
// is from the subject's entry to its end, and at entry the first result is the entry itself.
pub fn Schedule.around(self, age: F64) -> (F64, F64) {
  claim if @timeline.start <= age <= @end { @timeline.start <= result.0 <= age <= result.1 <= @end }
  claim if @timeline.start < age { result.0 < age }

  var before = 0, after = Int(@closing)
  while after - before > 1 {
    decreases after - before

    middle = before + (after - before) / 2
    if @age_of(middle) < age { before = middle } else { after = middle }
  }

  (@last_made(before, age), @next_made(after, age))
}

// These two test each age, so that the claims above hold however the ages are rounded.
fn Schedule.last_made(self, number: Int, age: F64) -> F64 {
  for block in reverse 0..=number / @block_size {
    if @made_in(block).last_where(made => @timeline.start <= made < age) is some(made) {
      return made
    }
  }

  @timeline.start
}

fn Schedule.next_made(self, number: Int, age: F64) -> F64 {
  for block in number / @block_size..=@closing / @block_size {
    if @made_in(block).first_where(made => age <= made <= @end) is some(made) { return made }
  }

  @end
}

// Returns the ages of a block's inspections that aren't missed, apart from the first and the
// closing one. It skips each run of misses in one draw, since the length of a run is geometric.
fn Schedule.made_in(self, block: Int) -> List<F64> {
  seed = @miss_seed(block)
  limit = min((block + 1) * @block_size, @closing)
  var ages = List<F64>(), number = max(block * @block_size, 1)
  while number < limit {
    decreases limit - number

    if @inspections.missed > 0.0 {
      misses = (seed.child(number).tolerance() / -@inspections.missed.ln()).floor()
      number += misses.to_int(0, limit - number - 1) else break
    }

    ages.push(@age_of(number))
    number += 1
  }

  ages
}

// One that would come after the end is the closing one.
inline fn Schedule.age_of(self, number: Int) -> F64 {
  Inspections { period, jitter, .. } = @inspections
  age = if jitter == 0.0 {
    @timeline.due_after(period * F64(number))
  } else {
    shift = jitter / period * (2.0 * @jitter_seed(number).uniform() - 1.0)
    @timeline.start + period * (F64(number) + shift)
  }

  if age < @end - @closing_margin(age) { age } else { @end }
}

// Jitters take the even children of the subject's seed, and misses the odd ones. They mustn't meet,
// or whether an inspection is missed would share its random numbers with how late one is.
inline fn Schedule.jitter_seed(self, number: Int) -> Seed { @seed.child(2 * number) }
inline fn Schedule.miss_seed(self, block: Int) -> Seed { @seed.child(2 * block + 1) }

fn Schedule.is_due_at_end(self, number: Int) -> Bool {
  due = @timeline.due_after(@inspections.period * F64(number))
  (due - @end).abs() <= @closing_margin(due)
}

// An inspection that only misses the end by this much is taken to be at the end.
fn Schedule.closing_margin(self, age: F64) -> F64 {
  if @timeline.is_exact_at(age) { return 0.0 }
  min(4.0 * F64.epsilon() * @end, @inspections.period / 2.0)
}
