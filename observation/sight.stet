// Which of a subject's traits a study sees, and how.

import ../common/problem { Problem }
import ../truth/traits { Change, History, is_known_by }
import ./outcome { Outcome, first_age_in, last_age_in }
import ./plan { Plan }
import ./schedule { Schedule }

// The trait is a position in the cohort's traits.
pub data Sight { trait: Size, is_measured: Bool }

// Checks the plan's lists of hidden and measured traits against the cohort's traits.
internal fn check_lists(plan: Plan, trait_names: [Text]) fails Problem {
  claim succeeds == has_sound_lists(plan, trait_names)

  listed = plan.hidden + plan.measured
  for at, name in listed {
    if not trait_names.has(name) { fail :unknown_listed_trait(name) }
    if listed[..at].has(name) { fail :listed_twice(name) }
  }

  if plan.inspections is none and plan.measured.first() is some(name) {
    fail :never_inspected(name)
  }
}

// Returns how the study sees each trait that isn't hidden, in the cohort's order.
internal fn sights_of(plan: Plan, trait_names: [Text]) -> List<Sight> {
  claim are_planned(result, plan, trait_names)

  shown =
    List.filled_by(trait_names.size, at => at).filter(at => not plan.hidden.has(trait_names[at]))
  prove shown == unhidden(plan, trait_names)
  shown.map(at => Sight { trait: at, is_measured: plan.measured.has(trait_names[at]) })
}

// Returns the histories for a subject's record. It needs the schedule if any trait is measured.
internal inline fn seen_traits(
  truth: [History],
  sights: [Sight],
  schedule: Schedule?,
  entry: F64,
  outcome: Outcome,
) -> List<History> {
  proved require every sight in sights {
    sight.trait < truth.size and (schedule is not none or not sight.is_measured)
  }

  claim are_seen(result, truth, sights, entry, outcome)

  sights.map(sight => {
    if sight.is_measured and schedule is some(visits) {
      readings(truth[sight.trait], visits, entry, last_passed: outcome.lower())
    } else {
      truth[sight.trait].up_to(outcome.last_age())
    }
  })
}

// Returns what's read of a trait at entry, and at the inspections up to the last that the subject
// passed. Only the first inspection after a change can read anything new, so it skips the rest.
fn readings(truth: History, schedule: Schedule, entry: F64, last_passed: F64) -> History {
  claim is_read_from(result, truth, entry, last_passed)

  initial = truth.value_at(entry)
  var changes = List<Change>(), read_at = entry
  for change in truth.changes {
    invariant not (read_at < entry) and (read_at.is_nan() == entry.is_nan())

    if not (read_at < change.age) { continue }
    (_, next) = schedule.around(change.age)
    if not (change.age <= next <= last_passed) { break }

    read_at = next
    value = truth.value_at(read_at)
    if value != (changes.last()?.value else initial) {
      changes.push(Change { age: read_at, value })
    }
  }

  History { initial, changes }
}

pub spec fn are_planned(sights: [Sight], plan: Plan, trait_names: [Text]) -> Bool {
  shown = unhidden(plan, trait_names)
  sights.size == shown.size and every i, sight in sights {
    sight.trait == shown[i]
      and sight.trait < trait_names.size
      and sight.is_measured == plan.measured.has(trait_names[sight.trait])
  }
}

// There's a history for each sight, and no other. Where it stops depends only on the outcome.
pub spec fn are_seen(
  seen: [History],
  truth: [History],
  sights: [Sight],
  entry: F64,
  outcome: Outcome,
) -> Bool {
  opaque
  seen.size == sights.size and every i, sight in sights {
    sight.trait < truth.size
      and if sight.is_measured {
        is_read_from(seen[i], truth[sight.trait], entry, first_age_in(outcome))
      } else {
        is_known_by(seen[i], truth[sight.trait], last_age_in(outcome))
      }
  }
}

// The history starts with the true value at entry. Each change has the true value at its own age,
// which is after entry, and no later than the subject was last seen working.
spec fn is_read_from(seen: History, truth: History, entry: F64, last_passed: F64) -> Bool {
  seen.initial == truth.value_at(entry) and every change in seen.changes {
    entry < change.age <= last_passed and change.value == truth.value_at(change.age)
  }
}

// Each listed trait is one of these, and is listed once. Measuring needs inspections.
pub spec fn has_sound_lists(plan: Plan, trait_names: [Text]) -> Bool {
  listed = plan.hidden + plan.measured
  (plan.measured.size == 0 or plan.inspections is not none)
    and every at, name in listed { trait_names.has(name) and not listed[..at].has(name) }
}

pub spec fn unhidden(plan: Plan, trait_names: [Text]) -> [Int] {
  range_list(0, trait_names.size).filter(at => not plan.hidden.has(trait_names[at]))
}
