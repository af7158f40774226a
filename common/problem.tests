test "a message says what to mend" {
  expect "{Problem.unknown_trait("dose")}"
    == "an effect names dose, which isn't one of the model's traits"
  expect "{Problem.unknown_listed_trait("dose")}"
    == "the plan hides or measures dose, which isn't one of the cohort's traits"
  expect "{Problem.never_inspected("dose")}"
    == "the plan measures dose, but has no inspections to read it at"
  expect "{Problem.too_few_histories("dose", 1)}" == "dose is given for only 1 subject"
  expect "{Problem.share_out_of_reach(0.25, 0.75)}"
    == "dropout can only give a share of unfinished cases from 0.25 to 0.75"
}
