// Why a model or a plan was refused. A single number that's out of range can't get this far, since
// its type rules it out.

pub type Problem =
  | no_causes
  | duplicate_name(name: Text)
  | unknown_trait(name: Text)
  | empty_range(of: Text)
  | too_few_histories(of: Text, given: Int)
  | ends_before_entry
  | too_much_jitter
  | unknown_listed_trait(name: Text)
  | listed_twice(name: Text)
  | never_inspected(trait: Text)
  | nobody_entered
  | share_out_of_reach(lowest: F64, highest: F64)
  | dropout_too_abrupt
  | no_record(id: Int)
  | column_taken(name: Text)
  | unnamed_cause
  | too_large(what: Text)

Problem is Shown {
  fn text(self) -> Text {
    match self {
      :no_causes => "the model has no causes"
      :duplicate_name(name) => "the name {name} is used twice"
      :unknown_trait(name) => "an effect names {name}, which isn't one of the model's traits"
      :empty_range(of) => "the range of {of} ends before it starts"
      :too_few_histories(of, given) =>
        "{of} is given for only {given.with_noun("subject", "subjects")}"
      :ends_before_entry => "the study ends before the latest age of entry"
      :too_much_jitter => "the inspections' jitter is more than half their period"
      :unknown_listed_trait(name) =>
        "the plan hides or measures {name}, which isn't one of the cohort's traits"
      :listed_twice(name) => "{name} is listed twice among the hidden and the measured traits"
      :never_inspected(trait) => "the plan measures {trait}, but has no inspections to read it at"
      :nobody_entered => "no subject entered the study, so it has no share of unfinished cases"
      :share_out_of_reach(lowest, highest) =>
        "dropout can only give a share of unfinished cases from {lowest} to {highest}"
      :dropout_too_abrupt => "the dropout curve is so steep that no rate gives that share"
      :no_record(id) => "the study has no record of subject {id}"
      :column_taken(name) => "the trait {name} has the name of another column in the table"
      :unnamed_cause =>
        "a cause has no name, so the table would show its failures as having no cause"
      :too_large(what) => "{what} is beyond what a 64-bit float can hold"
    }
  }
}
