// Draws lifetimes from age-dependent risks with competing causes.

pub module

part tables

import csv
import ./common/numbers
import ./common/problem
import ./observation/outcome
import ./observation/plan
import ./observation/schedule
import ./observation/study
import ./truth/cause
import ./truth/cohort
import ./truth/hazard
import ./truth/traits

// Ranges of numbers. To check one that comes from outside, write `Positive.of(x)`.
pub type Finite = numbers.Finite
pub type NonNegative = numbers.NonNegative
pub type Positive = numbers.Positive
pub type Probability = numbers.Probability

pub type Problem = problem.Problem

// What's true.
pub type Model = cohort.Model
pub type Cause = cause.Cause
pub type Effect = cause.Effect
pub type Hazard = hazard.Hazard
pub type Point = hazard.Point
pub type Points = hazard.Points
pub type Trait = traits.Trait
pub type Source = traits.Source
pub type History = traits.History
pub type Change = traits.Change
pub type Changes = traits.Changes
pub type Cohort = cohort.Cohort
pub type Subject = cohort.Subject
pub type Failure = cohort.Failure

// What's seen.
pub type Plan = plan.Plan
pub type Entry = plan.Entry
pub type End = plan.End
pub type Dropout = plan.Dropout
pub type Inspections = schedule.Inspections
pub type Study = study.Study
pub type Record = study.Record
pub type Outcome = outcome.Outcome
