// Draws lifetimes from age-dependent risks with competing causes, and then masks them by late
// entry, dropout and periodic inspection, to give study data whose truth is known.
//
//     model = Model { causes: [Cause { name: "wear", hazard: :weibull(shape: 3.0, scale: 8.0) }] }
//     cohort = model.draw(1000, seed: 1)          // the true records
//     plan = Plan { end: :after(10.0), inspections: Inspections { period: 0.5 } }
//     study = Study(cohort, plan)                 // the observed records
//     tuned = Study.tuned(cohort, plan, 0.4)      // the same, with 40% left unfinished by dropout
//     text = lifetimes.observed_csv(tuned)

pub module

part tables

import csv
import ./common/numbers
import ./common/problem
import ./common/rounding
import ./observation/outcome
import ./observation/plan
import ./observation/schedule
import ./observation/study
import ./truth/cause
import ./truth/cohort
import ./truth/effect
import ./truth/hazard
import ./truth/points
import ./truth/traits

// Ranges of numbers. To check one that comes from outside, write `Positive.of(x)`.
pub type Finite = numbers.Finite
pub type NonNegative = numbers.NonNegative
pub type Positive = numbers.Positive
pub type Probability = numbers.Probability
pub type BelowOne = numbers.BelowOne
pub type Decimals = numbers.Decimals

pub type Problem = problem.Problem

// What's true.
pub type Model = cohort.Model
pub type Cause = cause.Cause
pub type Effect = effect.Effect
pub type Hazard = hazard.Hazard
pub type Point = points.Point
pub type Points = points.Points
pub type Trait = traits.Trait
pub type Source = traits.Source
pub type History = traits.History
pub type Change = traits.Change
pub type Changes = traits.Changes
pub type Cohort = cohort.Cohort
pub type Subject = cohort.Subject
pub type Failure = cohort.Failure

// What's seen.
pub type Plan = plan.Plan
pub type Entry = plan.Entry
pub type End = plan.End
pub type Dropout = plan.Dropout
pub type Inspections = schedule.Inspections
pub type Study = study.Study
pub type Record = study.Record
pub type Outcome = outcome.Outcome
