// The observed table: what a study that followed a plan would know about a cohort.

import ../common/numbers { Probability }
import ../common/problem { Problem }
import ../truth/cohort { Cohort, Subject }
import ../truth/traits { History }
import ./exposure { Exposure, Exposures }
import ./outcome {
  Outcome, gives_true_reason, inspect, is_complete, is_exact, is_failure, is_truthful, watch,
}
import ./plan { Dropout, Plan, has_sound_effects, makes_sense }
import ./schedule { Schedule }
import ./sight { Sight, are_seen, check_lists, has_sound_lists, seen_traits, sights_of, unhidden }
import ./stay { FollowUp, Stay, Window }
import ./tuning { nearest_count, rate_for }

pub type Study {
  pub readonly plan: Plan,
  pub readonly cause_names: List<Text>,
  // The cohort's, apart from those that the plan hides.
  pub readonly trait_names: List<Text>,
  // One for each subject that entered, in order of id.
  pub readonly records: List<Record>,
  // How many subjects had failed by the age at which they would have entered.
  pub readonly left_out: Size,
  // These two give each record's stay. They're private, since that's truth.
  follow_up: FollowUp,
  exposures: Exposures,
}
  claim @exposures.size() == @records.size
  claim @exposures.stored.size == if @plan.dropout.effects.is_empty() { 0 } else { @records.size }
  claim every at in 1..@records.size { @records[at - 1].id < @records[at].id }

pub Study is Equal

// The traits are in the order of the study's names. A measured one has just what was read, and any
// other has its true history up to the last age in the outcome.
pub data Record { id: Size, entry: F64, outcome: Outcome, traits: List<History> }

// Follows the cohort by this plan. The cohort is only read, so it can be observed again by another.
pub fn Study.new(cohort: Cohort, plan: Plan) -> Study fails Problem {
  claim if succeeds {
    identical(result.plan, plan)
      and result.cause_names == cohort.cause_names
      and result.trait_names == unhidden(plan, cohort.trait_names).map(at => cohort.trait_names[at])
  }

  // A plan that makes sense is accepted, unless its inspections are refused as too many, or its
  // effects as too large. The limits on those are only tested.
  claim if not suits(plan, cohort.trait_names) {
    fails
  } else {
    succeeds
      or (plan.inspections is not none or plan.dropout.effects.size > 0) and fails :too_large(_)
  }

  // Every record tells the truth about its own subject.
  claim if succeeds {
    every record in result.records {
      record.id < cohort.subjects.size
        and is_truthful(record.outcome, cohort.subjects[record.id].failure)
        and is_complete(
          record.outcome,
          cohort.subjects[record.id].failure,
          window_of(cohort, plan, record.id),
        )
        and record.entry == window_of(cohort, plan, record.id).entry
    }
  }

  // Every record says truly why it ends, and shows a failure's very age only if it was watched.
  claim if succeeds {
    every record in result.records {
      gives_true_reason(record.outcome, window_of(cohort, plan, record.id))
        and if plan.inspections is none {
          is_exact(record.outcome, window_of(cohort, plan, record.id))
        } else {
          record.outcome is not :failed_at(_, _)
        }
    }
  }

  // A record has nothing of a hidden trait. Where the others stop depends only on its outcome, so
  // it gives nothing more away.
  claim if succeeds {
    every record in result.records {
      record.id < cohort.subjects.size
        and are_seen(
          record.traits,
          cohort.subjects[record.id].traits,
          sights_of(plan, cohort.trait_names),
          record.entry,
          record.outcome,
        )
    }
  }

  // The table has each subject that was working at entry, once, and the rest are counted.
  claim if succeeds {
    result.records.map(record => Int(record.id))
      == range_list(0, cohort.subjects.size).filter(id => enters(cohort, plan, id))
  }

  claim if succeeds {
    result.records.size + result.left_out == cohort.subjects.size
  }

  plan.validate()
  check_lists(plan, cohort.trait_names)
  sights = sights_of(plan, cohort.trait_names)
  effects = plan.dropout.matched_effects(cohort.trait_names)
  follow_up = FollowUp(plan)
  seeds = plan.seeds(cohort.seed)

  var records = List<Record>(), exposures = Exposures(), left_out: Size = 0
  records.reserve(cohort.subjects.size)
  for id, subject in cohort.subjects {
    entry = plan.entry_age(seeds, id)
    prove not entry.is_nan() by { cases plan.entry }
    is_left_out = subject.failure is some(failure) and failure.age <= entry
    prove enters(cohort, plan, id) == not is_left_out
    if is_left_out {
      left_out += 1
      continue
    }

    exposure = follow_up.exposure(entry, effects, subject.traits)
    stay = follow_up.stay(entry, exposure)
    window = stay.window(seeds, id)
    schedule = plan.schedule(seeds, id, stay.timeline, stay.end)
    records.push(follow(subject, id, window, schedule, sights))
    exposures.push(exposure)
  }

  Study {
    plan,
    cause_names: cohort.cause_names,
    trait_names: sights.map(sight => cohort.trait_names[sight.trait]),
    records,
    left_out,
    follow_up,
    exposures,
  }
}

// Returns the record of a subject that was working at entry. Its outcome and its readings come from
// the same inspections.
inline fn follow(
  subject: Subject,
  id: Size,
  window: Window,
  schedule: Schedule?,
  sights: [Sight],
) -> Record {
  proved require if subject.failure is some(failure) { window.entry < failure.age }
  proved require if schedule is some(visits) { visits.spans(window.entry, window.end) }
  proved require every sight in sights {
    sight.trait < subject.traits.size and (schedule is not none or not sight.is_measured)
  }

  claim result.id == id
    and identical(result.entry, window.entry)
    and is_truthful(result.outcome, subject.failure)
    and is_complete(result.outcome, subject.failure, window)
    and gives_true_reason(result.outcome, window)
    and are_seen(result.traits, subject.traits, sights, result.entry, result.outcome)
    and if schedule is none {
      is_exact(result.outcome, window)
    } else {
      result.outcome is not :failed_at(_, _)
    }

  outcome = match schedule {
    some(visits) => inspect(subject.failure, window, visits)
    none => watch(subject.failure, window)
  }

  traits = seen_traits(subject.traits, sights, schedule, window.entry, outcome)
  Record { id, entry: window.entry, outcome, traits }
}

// Follows the cohort by this plan, but with the dropout rate that leaves this share of the records
// unfinished, to the nearest whole record. The study's `plan` has that rate.
pub fn Study.tuned(cohort: Cohort, plan: Plan, unfinished_share: Probability) -> Study
    fails Problem {
  claim if succeeds {
    result.unfinished() == nearest_count(unfinished_share, result.records.size)
  }

  // Only the dropout rate is tuned.
  claim if succeeds {
    identical(result.plan, Plan {
      ..plan,
      dropout: Dropout { ..plan.dropout, rate: result.plan.dropout.rate },
    })
  }

  // It's an ordinary study, so all that's claimed above holds of it.
  claim if succeeds {
    identical(result, Study(cohort, plan.with_dropout_rate(result.plan.dropout.rate)))
  }

  full = Study(cohort, plan.with_dropout_rate(0.0))
  seeds = plan.seeds(cohort.seed)
  var limits = List<F64>()
  for at, record in full.records {
    if record.outcome.is_unfinished() { continue }
    limits.push(full.stay_of(at).rate_limit(seeds, record.id, record.outcome.upper()))
  }

  rate = rate_for(unfinished_share, full.records.size, limits)
  study = Study(cohort, plan.with_dropout_rate(rate))

  // Limits that round to the same number can't be told apart by any rate.
  if study.unfinished() != nearest_count(unfinished_share, study.records.size) {
    fail :dropout_too_abrupt
  }

  study
}

// Returns how many records end without a failure.
pub fn Study.unfinished(self) -> Size {
  claim result == @records.count(record => not is_failure(record.outcome))

  @records.count(record => record.outcome.is_unfinished())
}

// Returns the true chance that this subject hasn't dropped out before this age, given its entry age
// and true traits, whatever its lifetime. It's 1 up to entry, and stays level after the study's
// end.
pub fn Study.chance_of_staying(self, id: Int, age: F64) -> Probability fails Problem {
  require not age.is_nan()

  claim if @records.any(record => record.id == id) { succeeds } else { fails :no_record(_) }
  claim if succeeds {
    every record in @records {
      if record.id == id and age <= record.entry { result == 1.0 }
    }
  }

  at = @records.partition_point(record => record.id < id)
  if at == @records.size or @records[at].id != id { fail :no_record(id) }
  @stay_of(at).chance_of_staying(age)
}

inline fn Study.stay_of(self, at: Int) -> Stay {
  @follow_up.stay(@records[at].entry, @exposures.get(at))
}

spec fn suits(plan: Plan, trait_names: [Text]) -> Bool {
  makes_sense(plan) and has_sound_effects(plan, trait_names) and has_sound_lists(plan, trait_names)
}

spec fn window_of(cohort: Cohort, plan: Plan, id: Size) -> Window {
  seeds = plan.seeds(cohort.seed)
  entry = plan.entry_age(seeds, id)
  follow_up = FollowUp(plan)

  // The claims only ask about studies that weren't refused.
  exposure = follow_up.exposure(
    entry,
    plan.dropout.matched_effects(cohort.trait_names),
    cohort.subjects[id].traits,
  ) catch _ {
    Exposure.unscaled
  }

  follow_up.stay(entry, exposure).window(seeds, id)
}

spec fn enters(cohort: Cohort, plan: Plan, id: Int) -> Bool {
  0 <= id < cohort.subjects.size
    and if cohort.subjects[id].failure is some(failure) {
      plan.entry_age(plan.seeds(cohort.seed), id) < failure.age
    }
}
