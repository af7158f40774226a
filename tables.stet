// The true and observed records as CSV, for R, pandas and the like. Numbers are written with all
// their digits, unless the caller asks for the observed ages to be rounded.

part of lifetimes

// How an observed table writes its ages. With decimals, `upper` is rounded up and every other age
// down, since rounding to the nearest could move a lifetime out of its interval.
// It isn't an optional, or the none from `Decimals.of(10)` would quietly give all the digits.
pub type Precision = all_digits | decimals(Decimals)

// Returns a row for each subject: id, lifetime, cause, and each trait's value at birth.
pub fn true_csv(truth: Cohort) -> Text fails Problem {
  check_named(truth.cause_names)
  var out = with_header(["id", "lifetime", "cause"], truth.trait_names)
  for id, subject in truth.subjects {
    out.write_cell("{id}")
    out.write_cell(number_cell(subject.lifetime()))
    out.write_cell(cause_cell(subject.failure?.cause, truth.cause_names))
    for history in subject.traits { out.write_cell(number_cell(history.value_at(0.0))) }
    out.end_row()
  }

  out.take_text()
}

// Returns a row for each record: id, entry, lower, upper, outcome, cause, and each trait's value at
// entry.
pub fn observed_csv(seen: Study, ages: Precision = :all_digits) -> Text fails Problem {
  check_named(seen.cause_names)
  var out = with_header(["id", "entry", "lower", "upper", "outcome", "cause"], seen.trait_names)
  for record in seen.records {
    out.write_cell("{record.id}")
    out.write_cell(age_cell(record.entry, ages, :down))
    out.write_cell(age_cell(record.outcome.lower(), ages, :down))
    out.write_cell(age_cell(record.outcome.upper(), ages, :up))
    out.write_cell(record.outcome.name)
    out.write_cell(cause_cell(record.outcome.cause(), seen.cause_names))
    for history in record.traits { out.write_cell(number_cell(history.value_at(record.entry))) }
    out.end_row()
  }

  out.take_text()
}

// Returns a row for each change in a trait after birth: id, trait, age and the new value.
pub fn true_changes_csv(truth: Cohort) -> Text {
  var out = changes_writer()
  for id, subject in truth.subjects {
    write_changes(edit out, id, truth.trait_names, subject.traits, after: 0.0, ages: :all_digits)
  }

  out.take_text()
}

// Returns the same for each change from a record's entry to the last age in its outcome.
pub fn observed_changes_csv(seen: Study, ages: Precision = :all_digits) -> Text {
  var out = changes_writer()
  for record in seen.records {
    write_changes(edit out, record.id, seen.trait_names, record.traits, after: record.entry, ages)
  }

  out.take_text()
}

// Returns a row for each record: id, and its true chance of staying to the last age in its outcome.
pub fn staying_csv(seen: Study) -> Text {
  var out = csv.Writer.for_programs(',', line_ending: :lf)
  out.write_row(["id", "staying"])
  for record in seen.records {
    chance = seen.chance_of_staying(record.id, record.outcome.last_age()) catch _ {
      panic("the subject has a record")
    }

    out.write_row(["{record.id}", number_cell(chance)])
  }

  out.take_text()
}

// An empty cell means that no cause is known.
fn check_named(cause_names: [Text]) fails Problem {
  if cause_names.any(name => name.is_empty()) { fail :unnamed_cause }
}

fn with_header(columns: [Text], trait_names: [Text]) -> csv.Writer fails Problem {
  // A reader that finds columns by name would take one for the other.
  if trait_names.first_where(name => columns.has(name)) is some(name) { fail :column_taken(name) }

  var out = csv.Writer.for_programs(',', line_ending: :lf)
  out.write_row(columns + trait_names)
  out
}

fn changes_writer() -> csv.Writer {
  var out = csv.Writer.for_programs(',', line_ending: :lf)
  out.write_row(["id", "trait", "age", "value"])
  out
}

fn write_changes(
  edit out: csv.Writer,
  id: Size,
  names: [Text],
  histories: [History],
  after: F64,
  ages: Precision,
) {
  for index, history in histories {
    for change in history.changes {
      if change.age <= after { continue }

      // Rounding up could put a change after the last age in an unfinished case's row.
      age = age_cell(change.age, ages, :down)
      out.write_row(["{id}", names[index], age, number_cell(change.value)])
    }
  }
}

fn age_cell(age: F64, precision: Precision, direction: rounding.Direction) -> Text {
  match precision {
    :decimals(decimals) if age != numbers.forever => rounding.rounded_text(age, decimals, direction)
    else => number_cell(age)
  }
}

// R and pandas both read this spelling of infinity.
fn number_cell(number: F64) -> Text {
  if number == numbers.forever { "Inf" } else { "{number}" }
}

fn cause_cell(position: Size?, names: [Text]) -> Text {
  if position is some(at) { names[at] } else { "" }
}
