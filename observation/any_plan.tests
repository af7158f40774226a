// A generated plan hardly ever names a real trait, so most would just be refused.

import ../truth/effect { Effect }
import ./plan { Dropout, Plan }

// Returns the plan as it came, then with no use of traits, and then using the traits of these
// names.
pub fn versions(plan: Plan, names: [Text]) -> [Plan; 3] {
  effects = plan.dropout.effects.map(effect => Effect {
    ..effect,
    trait: names[effect.trait.size % names.size],
    until: if effect.from <= effect.until { effect.until } else { F64.infinity() },
  })

  hidden = names.filter(name => plan.hidden.any(other => other.size % 3 == name.size % 3))
  measured = names.filter(
    name => plan.inspections is not none and plan.measured.size > 0 and not hidden.has(name)
  )
  [
    plan,
    Plan { ..plan, dropout: Dropout { ..plan.dropout, effects: [] }, hidden: [], measured: [] },
    Plan { ..plan, dropout: Dropout { ..plan.dropout, effects }, hidden, measured },
  ]
}
