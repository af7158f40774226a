// What a study learns about one subject's lifetime.

import ../common/numbers { forever }
import ../truth/cohort { Failure }
import ./schedule { Schedule }
import ./stay { Window }

// Each number is an age, and a cause is a position in the model's causes.
pub type Outcome =
  | failed_at(age: F64, cause: Size)
  // It was working at one inspection, and had failed by the next.
  | failed_between(after: F64, by: F64, cause: Size)
  // The two unfinished cases. The subject was still working at this age.
  | dropped_out(last_seen: F64)
  | outlasted(end: F64)

// The lifetime is over `lower` and at most `upper`, or is equal to both if it was seen exactly.
pub fn Outcome.lower(self) -> F64 {
  match self {
    :failed_at(age, _) | :failed_between(age, _, _) | :dropped_out(age) | :outlasted(age) => age
  }
}

// This is infinity for an unfinished case.
pub fn Outcome.upper(self) -> F64 {
  match self {
    :failed_at(age, _) | :failed_between(_, age, _) => age
    :dropped_out(_) | :outlasted(_) => forever
  }
}

// The study knows nothing of the subject after this age.
pub fn Outcome.last_age(self) -> F64 {
  if @is_unfinished() { @lower() } else { @upper() }
}

// This is none for an unfinished case.
pub fn Outcome.cause(self) -> Size? {
  match self {
    :failed_at(_, cause) | :failed_between(_, _, cause) => cause
    :dropped_out(_) | :outlasted(_) => none
  }
}

pub fn Outcome.is_unfinished(self) -> Bool { @cause() is none }

// Returns what's seen of a subject that's watched all the time.
pub fn watch(failure: Failure?, window: Window) -> Outcome {
  claim is_truthful(result, failure)
  claim if (if failure is some(f) { window.entry < f.age }) { is_complete(result, failure, window) }
  claim result.is_unfinished()
    == not (failure is some(f) and f.age <= window.end and f.age <= window.dropout)
  claim gives_true_reason(result, window) and is_exact(result, window)

  if failure is some(f) and f.age <= window.end and f.age <= window.dropout {
    :failed_at(f.age, f.cause)
  } else if window.dropout < window.end {
    :dropped_out(window.dropout)
  } else {
    :outlasted(window.end)
  }
}

// Returns what's seen at inspections of a subject that was working at entry.
pub fn inspect(failure: Failure?, window: Window, schedule: Schedule) -> Outcome {
  proved require schedule.spans(window.entry, window.end)

  claim if (if failure is some(f) { window.entry < f.age }) {
    is_truthful(result, failure) and is_complete(result, failure, window)
  }

  claim if (if failure is some(f) { window.entry < f.age }) {
    gives_true_reason(result, window) and result is not :failed_at(_, _)
  }

  if failure is some(f) and f.age <= window.end and f.age <= window.dropout {
    (before, after) = schedule.around(f.age)

    // A subject that leaves first isn't there for the inspection that would have found it. Counting
    // that failure anyway would make dropout depend on the lifetime.
    if after <= window.dropout {
      :failed_between(before, after, f.cause)
    } else {
      :dropped_out(before)
    }
  } else if window.dropout < window.end {
    (before, after) = schedule.around(window.dropout)
    :dropped_out(if after == window.dropout { after } else { before })
  } else {
    :outlasted(window.end)
  }
}

// The outcome's interval contains the true failure time, and any cause that it names is the true
// one.
pub spec fn is_truthful(outcome: Outcome, failure: Failure?) -> Bool {
  match outcome {
    :failed_at(age, cause) => failure is some(f) and f.age == age and f.cause == cause
    :failed_between(after, by, cause) =>
      failure is some(f) and after < f.age <= by and f.cause == cause
    :dropped_out(age) | :outlasted(age) => if failure is some(f) { age < f.age }
  }
}

// The study reports nothing from outside the time that it had the subject, and doesn't overlook the
// failure of one that stayed to the end.
pub spec fn is_complete(outcome: Outcome, failure: Failure?, window: Window) -> Bool {
  window.entry <= first_age_in(outcome)
    and last_age_in(outcome) <= window.end
    and last_age_in(outcome) <= window.dropout
    and if failure is some(f) and f.age <= window.end <= window.dropout { is_failure(outcome) }
}

// Only a subject that left before the end is said to have dropped out, and only one that stayed is
// said to have outlasted the study.
pub spec fn gives_true_reason(outcome: Outcome, window: Window) -> Bool {
  match outcome {
    :dropped_out(_) => window.dropout < window.end
    :outlasted(end) => end == window.end and end <= window.dropout
    :failed_at(_, _) | :failed_between(_, _, _) => true
  }
}

// A failure isn't blurred into an interval, and a dropout has its very age.
pub spec fn is_exact(outcome: Outcome, window: Window) -> Bool {
  match outcome {
    :failed_between(_, _, _) => false
    :dropped_out(age) => age == window.dropout
    :failed_at(_, _) | :outlasted(_) => true
  }
}

// The claims read an outcome through these three, and not through the methods that the code uses.
pub spec fn is_failure(outcome: Outcome) -> Bool {
  outcome is :failed_at(_, _) | :failed_between(_, _, _)
}

pub spec fn first_age_in(outcome: Outcome) -> F64 {
  match outcome {
    :failed_at(age, _) | :failed_between(age, _, _) | :dropped_out(age) | :outlasted(age) => age
  }
}

pub spec fn last_age_in(outcome: Outcome) -> F64 {
  match outcome {
    :failed_at(age, _) | :failed_between(_, age, _) | :dropped_out(age) | :outlasted(age) => age
  }
}

// Callers and the CSV tables read an outcome through these methods, so the rule has to reach them.
pub proof fn methods_are_truthful(outcome: Outcome, failure: Failure) {
  require is_truthful(outcome, failure)

  claim outcome.lower() < failure.age <= outcome.upper()
    or outcome.lower() == failure.age == outcome.upper()
  claim if outcome.cause() is some(cause) {
    cause == failure.cause
  } else {
    outcome.upper() == forever
  }
}

// The methods don't widen an interval or hide a cause either, which the rule above would allow.
pub proof fn methods_lose_nothing(outcome: Outcome) {
  claim identical(outcome.lower(), first_age_in(outcome))
  claim identical(outcome.upper(), if is_failure(outcome) { last_age_in(outcome) } else { forever })
  claim identical(outcome.last_age(), last_age_in(outcome))
  claim (outcome.cause() is not none) == is_failure(outcome)
  claim outcome.is_unfinished() == not is_failure(outcome)
}
