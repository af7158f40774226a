// The tests that need this module's private names. Those that use it as a user would are in test/.

test "numbers read back exactly" (number: Finite) {
  expect number_cell(number).to_float() == number
}
