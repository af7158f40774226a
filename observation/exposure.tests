test "a list of exposures gives back what was put in" (all: List<Exposure>) {
  var exposures = Exposures()
  for exposure in all { exposures.push(exposure) }
  expect exposures.size() == all.size
  for at, exposure in all { expect "{exposures.get(at)}" == "{exposure}" }
}
