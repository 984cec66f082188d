import ./samples { typed_curve }

fn never_misses(text: Str, multiplier: Multiplier) -> Bool {
  ExactSteps(typed_curve(text).multiplied_out(), multiplier).never_misses
}

test "a curve on which every start comes back is known for one, wherever its flat spot is" {
  expect never_misses("x^2 - 2", 2) and never_misses("x^2 - 0.00002x", 2)
  expect never_misses("2x - 1", 2) and never_misses("x^4 - 2x^2 + 1", 4)
  expect not never_misses("x^2 - 2", 1) and not never_misses("x^3 - 0.05x", 1)
}
