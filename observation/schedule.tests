import ../common/statistics { are_independent, fits, is_share_near, quarters }
import ../truth/cause { Cause }
import ../truth/cohort { Failure, Model }
import ../truth/traits { Change, History, Trait }
import ./outcome { Outcome, inspect }
import ./plan { Dropout, Plan }
import ./stay { FollowUp, Window }
import ./study { Study }

fn from(start: F64) -> Timeline { Timeline { start } }

// The ages of all the inspections that a subject who stayed to the end would have after entry.
fn all_made(schedule: Schedule) -> List<F64> {
  var ages = List<F64>()
  for block in 0..=schedule.closing { ages += schedule.made_in(block) }
  ages.filter(age => age < schedule.end) + [schedule.end]
}

// Lives through the inspections one at a time, as the study's staff would.
fn plain_outcome(lifetime: F64, window: Window, ages: [F64]) -> Outcome {
  var last_seen = window.entry
  for age in ages {
    if window.dropout < age { return :dropped_out(last_seen) }
    if lifetime <= age { return :failed_between(last_seen, age, 3) }
    last_seen = age
  }

  :outlasted(last_seen)
}

// Ages are in quarters, so that failures, dropouts and inspections often tie.
test "the search agrees with living through each inspection" {
  inspections = Inspections {
    period: each(0.25, 0.5, 0.75, 9.0),
    jitter: each(0.0, 0.125),
    missed: each(0.0, 0.6),
  }

  for seed in 0..4 {
    end = 3.0 + F64(seed) / 4.0
    schedule = Schedule(inspections, from(1.0), end, Seed(seed))
    ages = all_made(schedule)
    for lifetime in List.filled_by(12, i => 1.25 + F64(i) / 4.0) {
      for dropout in List.filled_by(13, i => 1.0 + F64(i) / 4.0) {
        window = Window { entry: 1.0, end, dropout }
        expect inspect(Failure { age: lifetime, cause: 3 }, window, schedule)
          == plain_outcome(lifetime, window, ages)
      }
    }
  }
}

// Reads the trait at each inspection that finds the subject there and working.
fn plain_readings(truth: History, lifetime: F64, window: Window, ages: [F64]) -> History {
  initial = truth.value_at(window.entry)
  var changes = List<Change>(), last = initial
  for age in ages {
    if window.dropout < age or lifetime <= age { break }
    value = truth.value_at(age)
    if value != last { changes.push(Change { age, value }) }
    last = value
  }

  History { initial, changes }
}

type Level = Int where 0 <= it <= 2

// The trait may change each quarter, often at an inspection, and often back to what was last read.
test "a measured trait agrees with reading it at each inspection" (levels: [Level; 20], seed: Int) {
  changes = List.filled_by(20, i => Change { age: F64(i) / 4.0, value: F64(levels[i]) })
  truth = History { initial: 9.0, changes }
  model = Model {
    causes: [Cause { name: "wear", hazard: :constant(0.2) }],
    traits: [Trait { name: "level", source: :given(List.filled(8, truth)) }],
  }

  inspections = Inspections {
    period: each(0.25, 0.75, 9.0),
    jitter: each(0.0, 0.125),
    missed: each(0.0, 0.6),
  }

  dropout = Dropout { rate: 0.2 }
  plan = Plan { entry: :at(1.0), end: :after(3.25), dropout, inspections, measured: ["level"] }
  cohort = model.draw(8, seed)
  seeds = plan.seeds(seed)
  for record in Study(cohort, plan).records {
    window = FollowUp(plan).stay(record.entry, :unscaled).window(seeds, record.id)
    ages = all_made(Schedule(inspections, from(1.0), 4.25, seeds.inspections.child(record.id)))
    lifetime = cohort.subjects[record.id].lifetime()
    expect record.traits == [plain_readings(truth, lifetime, window, ages)]
  }
}

test "inspections come each period after entry, and at the end" {
  expect all_made(Schedule(Inspections { period: 2.0 }, from(1.0), 6.5, Seed(0))) == [3.0, 5.0, 6.5]
  expect all_made(Schedule(Inspections { period: 0.1 }, from(0.0), 0.3, Seed(0))) == [0.1, 0.2, 0.3]
}

test "an inspection that's due at the end isn't made twice" {
  // 3 * 0.3 rounds to just under 0.9.
  expect all_made(Schedule(Inspections { period: 0.3 }, from(0.0), 0.9, Seed(0))) == [0.3, 0.6, 0.9]
}

type Few = Int where 1 <= it <= 99

test "a study has an inspection for each period that it begins, and no more" (
  entry: Few,
  period: Few,
  count: Few,
) {
  // The times are in tenths, months or days of a year, so they have to be rounded.
  unit = each(10.0, 12.0, 365.25)
  inspections = Inspections { period: F64(period) / unit }
  start = F64(entry) / unit
  end = each(start + F64(count * period) / unit, F64(entry + count * period) / unit)
  expect all_made(Schedule(inspections, from(start), end, Seed(0))).size == count
  expect all_made(Schedule(inspections, from(start), end * (1.0 + 1e-14), Seed(0))).size
    == count + 1
}

test "jitter is uniform, and the share that's missed is as asked" {
  inspections = Inspections { period: 2.0, jitter: 0.5, missed: 0.3 }
  ages = all_made(Schedule(inspections, from(0.0), 20_001.0, Seed(1)))
  expect is_share_near(ages.size - 1, 10_000, 0.7)

  shifts = ages[..ages.size - 1].map(age => age - (age / 2.0).round() * 2.0)
  expect fits(shifts, shift => shift + 0.5)
}

test "each inspection has a jitter of its own" {
  ages = all_made(Schedule(Inspections { period: 1.0, jitter: 0.4 }, from(0.0), 3000.5, Seed(5)))
  shifts = quarters(ages[..3000].map(age => age - age.round()))
  lag = each(1..=4)
  expect are_independent(shifts[lag..], shifts[..shifts.size - lag])
}

test "inspections are missed independently of each other" {
  missed = each(0.3, 0.8)
  ages = all_made(Schedule(Inspections { period: 1.0, missed }, from(0.0), 20_000.0, Seed(3)))
  gaps = List.filled_by(ages.size - 2, i => ages[i + 1] - ages[i])
  for run in 0..6 {
    expect is_share_near(
      gaps.count(gap => gap == F64(run + 1)),
      gaps.size,
      (1.0 - missed) * missed.powi(run),
    )
  }
}

test "a search is quick when nearly every inspection is missed" {
  rare = Inspections { period: 0.4836913621693253, missed: 0.9999999999999999 }
  expect Schedule(rare, from(0.5), 1e9, Seed(4)).around(5e8) == (0.5, 1e9)

  // One in 2^40 is made, so the wait for the next is exponential, with a mean of 1.
  sparse = Inspections { period: 2.0.powi(-40), missed: 1.0 - 2.0.powi(-40) }
  waits =
    List.filled_by(2000, seed => Schedule(sparse, from(0.0), 100.0, Seed(seed)).around(7.3).1 - 7.3)
  expect fits(waits, wait => 1.0 - (-wait).exp())
}

test "a trillion inspections take no time, and more than a float can count are refused" {
  (before, after) = Schedule(Inspections { period: 1e-12 }, from(0.0), 1.0, Seed(2)).around(0.4)
  expect (after - before).is_near(1e-12, 1e-15)
  expect Schedule(Inspections { period: 1e-20 }, from(0.0), 1.0, Seed(2)) fails :too_large(_)
}

test "a subject can have 2^53 inspections, and no more" {
  inspections = Inspections { period: 1.0 }
  expect Schedule(inspections, from(0.0), 2.0.powi(53), Seed(2)).around(7.5) == (7.0, 8.0)
  expect Schedule(inspections, from(0.0), 2.0.powi(53) + 2.0, Seed(2)) fails :too_large(_)
}

test "even the shortest period isn't taken for rounding" {
  end = 2.0.powi(53)
  expect Schedule(Inspections { period: 1.0 }, from(0.0), end, Seed(2)).around(end)
    == (end - 1.0, end)
}

test "an inspection that's due just after the end may come early" {
  inspections = Inspections { period: 1.0, jitter: 0.4 }
  end = 3.0 - 1e-12
  befores =
    List.filled_by(2000, seed => Schedule(inspections, from(0.0), end, Seed(seed)).around(end).0)
  expect is_share_near(befores.count(age => age > 2.5), 2000, 0.5)
}

test "inspections can't overtake each other" {
  expect Inspections { period: 1.0, jitter: 0.5 }.validate() succeeds
  expect Inspections { period: 1.0, jitter: 0.51 }.validate() fails :too_much_jitter
}
