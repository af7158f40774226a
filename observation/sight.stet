// Which of a subject's traits a study sees, and how.

import ../common/problem { Problem }
import ./plan { Plan }

// Checks the plan's list of hidden traits against the cohort's traits.
internal fn check_lists(plan: Plan, trait_names: [Text]) fails Problem {
  claim succeeds == has_sound_lists(plan, trait_names)

  listed = plan.hidden
  for at, name in listed {
    if not trait_names.has(name) { fail :unknown_listed_trait(name) }
    if listed[..at].has(name) { fail :listed_twice(name) }
  }
}

// Returns the positions among the cohort's traits of those that the study has.
internal fn shown_positions(plan: Plan, trait_names: [Text]) -> List<Int> {
  claim result == unhidden(plan, trait_names)

  List.filled_by(trait_names.size, at => at).filter(at => not plan.hidden.has(trait_names[at]))
}

// Each listed trait is one of these, and is listed once.
pub spec fn has_sound_lists(plan: Plan, trait_names: [Text]) -> Bool {
  listed = plan.hidden
  every at, name in listed { trait_names.has(name) and not listed[..at].has(name) }
}

pub spec fn unhidden(plan: Plan, trait_names: [Text]) -> [Int] {
  range_list(0, trait_names.size).filter(at => not plan.hidden.has(trait_names[at]))
}
