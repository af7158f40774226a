// An observation plan, its checks and its random numbers.

import ../common/numbers { NonNegative, Positive, forever }
import ../common/problem { Problem }
import ../common/seeds { Seed }
import ../common/timeline { Timeline, fits_on_paper }
import ../truth/effect { Effect, Effects }
import ../truth/hazard { Hazard }
import ./schedule { Inspections, Schedule }

pub data Plan {
  entry: Entry = :at(0.0),
  end: End,
  dropout: Dropout = Dropout {},
  // With none, subjects are watched all the time, and failures are seen exactly.
  inspections: Inspections? = none,
  // These traits still act on causes and dropout, but the study has nothing of them.
  hidden: List<Text> = [],
  // These are only read at entry, and at the inspections that find the subject there and working.
  measured: List<Text> = [],
  // Change this to mask the same cohort with other random numbers.
  replicate: Int = 0,
}

// The age at which a subject joins the study, if it hasn't failed by then.
pub type Entry = at(NonNegative) | uniform(low: NonNegative, high: NonNegative)

// The study ends this long after each subject's entry, or when each reaches this age.
pub type End = after(Positive) | at_age(Positive)

// The risk of dropping out is `rate`, times the curve, times each effect that's in force. The curve
// and each effect's `from` and `until` go by the time since entry.
pub data Dropout {
  rate: NonNegative = 0.0,
  curve: Hazard = :constant(1.0),
  effects: List<Effect> = [],
}

// Each subject's seed is a child of one of these, so that changing one part of a plan leaves the
// others' draws alone.
pub data PlanSeeds { entry: Seed, dropout: Seed, inspections: Seed }

internal fn Plan.seeds(self, cohort_seed: Int) -> PlanSeeds {
  seed = Seed(cohort_seed).named("plan").child(@replicate)
  PlanSeeds {
    entry: seed.named("entry"),
    dropout: seed.named("dropout"),
    inspections: seed.named("inspections"),
  }
}

internal fn Plan.validate(self) fails Problem {
  claim succeeds == makes_sense(self)

  (earliest, latest) = @entry.range()
  if earliest > latest { fail :empty_range("entry ages") }
  end = @end.age_on(Timeline { start: latest })
  if end < latest { fail :ends_before_entry }
  if end == forever { fail :too_large("the age at the study's end") }
  if @inspections is some(inspections) { inspections.validate() }
}

// Whether the plan's ages are added as on paper.
internal fn Plan.is_on_paper(self) -> Bool {
  end = match @end {
    :after(number) | :at_age(number) => number
  }

  @entry is :at(entry)
    and fits_on_paper(entry)
    and fits_on_paper(end)
    and fits_on_paper(@inspections?.period else 0.0)
}

internal fn Dropout.matched_effects(self, trait_names: [Text]) -> Effects fails Problem {
  Effects(@effects, "dropout", trait_names)
}

internal fn Plan.entry_age(self, seeds: PlanSeeds, id: Size) -> F64 {
  claim if @entry is :at(age) { result == age }
  claim if @entry is :uniform(low, high) and low <= high { low <= result }

  // A factor under 1 takes off more than rounding the width can add, but the prover can't see that.
  tested claim if @entry is :uniform(low, high) and low <= high { result <= high }

  (earliest, latest) = @entry.range()
  share = if @entry is :at(_) { 0.0 } else { seeds.entry.child(id).uniform() }
  earliest + (latest - earliest) * share
}

// Returns this subject's inspections, if the plan has any.
internal inline fn Plan.schedule(
  self,
  seeds: PlanSeeds,
  id: Size,
  timeline: Timeline,
  end: F64,
) -> Schedule? fails Problem {
  Schedule(try @inspections, timeline, end, seeds.inspections.child(id))
}

internal fn Plan.with_dropout_rate(self, rate: NonNegative) -> Plan {
  Plan { ..self, dropout: Dropout { ..@dropout, rate } }
}

// Entry ages are in order, the study ends at a finite age that's no earlier than any of them, and
// inspections can't overtake each other.
pub spec fn makes_sense(plan: Plan) -> Bool {
  (low, high) = match plan.entry {
    :at(age) => (age, age)
    :uniform(first, last) => (first, last)
  }

  can_end = match plan.end {
    :after(time) => high + time < forever
    :at_age(age) => high <= age
  }

  low <= high
    and can_end
    and if plan.inspections is some(inspections) { inspections.jitter / inspections.period <= 0.5 }
}

// Each effect on dropout is of one of these traits, and doesn't end before it starts.
pub spec fn has_sound_effects(plan: Plan, trait_names: [Text]) -> Bool {
  every effect in plan.dropout.effects {
    trait_names.has(effect.trait) and effect.from <= effect.until
  }
}

fn Entry.range(self) -> (F64, F64) {
  match self {
    :at(age) => (age, age)
    :uniform(low, high) => (low, high)
  }
}

internal fn End.age_on(self, timeline: Timeline) -> F64 {
  match self {
    :after(time) => timeline.due_after(time)
    :at_age(age) => age
  }
}
