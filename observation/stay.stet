// How long each subject stays in a study: until it drops out, or until the end.

import ../common/numbers { NonNegative, Probability, forever }
import ../common/problem { Problem }
import ../common/timeline { Timeline }
import ../common/wide { Wide }
import ../truth/curve { Curve }
import ../truth/effect { Effects }
import ../truth/traits { History }
import ./exposure { Exposure }
import ./plan { Dropout, End, Plan, PlanSeeds }

// What all the stays in a study have in common. It's worked out from a valid plan once, and not for
// each subject.
pub type FollowUp { end: End, is_on_paper: Bool, rate: NonNegative, curve: Curve }

pub FollowUp is Equal

// All that decides when one subject leaves, apart from its random number.
pub type Stay {
  pub readonly timeline: Timeline,
  // The subject's age at the study's end.
  pub readonly end: F64,
  rate: NonNegative,
  curve: read Curve,
  exposure: read Exposure,
}

// One subject's ages at entry, at the study's end, and at dropout, which may be later than the end.
pub data Window { entry: F64, end: F64, dropout: F64 }
  where 0.0 <= entry <= end < forever and entry <= dropout

pub fn FollowUp.new(plan: Plan) -> FollowUp {
  claim identical(result.end, plan.end)
    and result.is_on_paper == plan.is_on_paper()
    and result.rate == plan.dropout.rate

  Dropout { rate, curve, .. } = plan.dropout
  FollowUp { end: plan.end, is_on_paper: plan.is_on_paper(), rate, curve: Curve(curve) }
}

// Returns the exposure of a subject that enters at this age, with these true traits.
pub inline fn FollowUp.exposure(self, entry: F64, effects: Effects, traits: [History]) -> Exposure
    fails Problem {
  timeline = @timeline(entry)
  Exposure(effects, traits, timeline, @end.age_on(timeline))
}

// Returns the stay of a subject that enters at this age, with the exposure that's given above.
pub inline fn FollowUp.stay(self, entry: F64, exposure: Exposure) -> Stay {
  claim identical(result.timeline.start, entry) and result.rate == @rate
  claim match @end {
    :after(time) => identical(
      result.end,
      if @is_on_paper and entry + time < 1e6 {
        ((entry + time) * 1e9).round_half_even() / 1e9
      } else {
        entry + time
      },
    )
    :at_age(age) => result.end == age
  }

  timeline = @timeline(entry)
  Stay { timeline, end: @end.age_on(timeline), rate: @rate, curve: @curve, exposure }
}

fn FollowUp.timeline(self, entry: F64) -> Timeline {
  Timeline { start: entry, is_on_paper: @is_on_paper }
}

// Draws the age at which the subject with this id drops out.
pub fn Stay.window(self, seeds: PlanSeeds, id: Size) -> Window {
  claim identical(result.entry, @timeline.start) and result.end == @end
  claim if @rate == 0.0 { result.dropout == forever }

  time = if @rate == 0.0 {
    forever
  } else {
    @exposure.strike_time(@curve, @rate, tolerance_of(seeds, id))
  }

  Window { entry: @timeline.start, end: @end, dropout: @timeline.age_after(time) }
}

// Returns the highest dropout rate at which the subject with this id is still there at this age, or
// infinity.
pub fn Stay.rate_limit(self, seeds: PlanSeeds, id: Size, age: F64) -> F64 {
  risk = @risk_before(age)
  if risk.is_zero() { forever } else { Wide(tolerance_of(seeds, id)).over(risk).float() }
}

// Returns the chance that the subject hasn't dropped out before this age.
pub fn Stay.chance_of_staying(self, age: F64) -> Probability {
  claim if age <= @timeline.start { result == 1.0 }

  if age <= @timeline.start or @end <= @timeline.start or @rate == 0.0 { return 1.0 }
  risk = @risk_before(min(age, @end)).times(Wide(@rate))
  (-risk.float()).exp()
}

// Returns the risk of dropout at a rate of 1, before an age that's after entry.
inline fn Stay.risk_before(self, age: F64) -> Wide {
  @exposure.risk_by(@curve, @timeline.time_before(age))
}

// Returns how much risk the subject bears before it leaves. It's the same at any rate.
inline fn tolerance_of(seeds: PlanSeeds, id: Size) -> F64 { seeds.dropout.child(id).tolerance() }
