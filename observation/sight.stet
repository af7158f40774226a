// Which of a subject's traits a study sees, and how.

import ../common/problem { Problem }
import ../truth/traits { Change, History }
import ./plan { Plan }
import ./schedule { Schedule }

// Checks the plan's lists of hidden and measured traits against the cohort's traits.
internal fn check_lists(plan: Plan, trait_names: [Text]) fails Problem {
  claim succeeds == has_sound_lists(plan, trait_names)

  listed = plan.hidden + plan.measured
  for at, name in listed {
    if not trait_names.has(name) { fail :unknown_listed_trait(name) }
    if listed[..at].has(name) { fail :listed_twice(name) }
  }

  if plan.inspections is none and plan.measured.first() is some(name) {
    fail :never_inspected(name)
  }
}

// Returns the positions among the cohort's traits of those that the study has.
internal fn shown_positions(plan: Plan, trait_names: [Text]) -> List<Int> {
  claim result == unhidden(plan, trait_names)

  List.filled_by(trait_names.size, at => at).filter(at => not plan.hidden.has(trait_names[at]))
}

// Returns what's read of a trait at entry, and at the inspections up to the last that the subject
// passed. Only the first inspection after a change can read anything new, so it skips the rest.
internal fn readings(truth: History, schedule: Schedule, entry: F64, last_passed: F64) -> History {
  claim is_read_from(result, truth, entry, last_passed)

  initial = truth.value_at(entry)
  var changes = List<Change>(), read_at = entry
  for change in truth.changes {
    if change.age <= read_at { continue }
    (_, next) = schedule.around(change.age)
    if not (change.age <= next <= last_passed) { break }

    read_at = next
    value = truth.value_at(read_at)
    if value != (changes.last()?.value else initial) {
      changes.push(Change { age: read_at, value })
    }
  }

  History { initial, changes }
}

// The history starts with the true value at entry. Each change has the true value at its own age,
// which is after entry, and no later than the subject was last seen working.
pub spec fn is_read_from(seen: History, truth: History, entry: F64, last_passed: F64) -> Bool {
  seen.initial == truth.value_at(entry) and every change in seen.changes {
    entry < change.age <= last_passed and change.value == truth.value_at(change.age)
  }
}

// Each listed trait is one of these, and is listed once. Measuring needs inspections.
pub spec fn has_sound_lists(plan: Plan, trait_names: [Text]) -> Bool {
  listed = plan.hidden + plan.measured
  (plan.measured.size == 0 or plan.inspections is not none)
    and every at, name in listed { trait_names.has(name) and not listed[..at].has(name) }
}

pub spec fn unhidden(plan: Plan, trait_names: [Text]) -> [Int] {
  range_list(0, trait_names.size).filter(at => not plan.hidden.has(trait_names[at]))
}
