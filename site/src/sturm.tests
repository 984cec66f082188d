import ./curve { pegged }
import ./samples { typed_curve }

test "a number is checked for both its distance and its height, up to the very edge" {
  cube = pegged([-5, -5, -5])
  expect ["−0.5011", "−0.501", "−0.499", "−0.4989"].map(x => passes_by_hand(cube, 0, 3, x))
    == [false, true, true, false]

  // x² − 2 is −0.00117 at 1.4138, and −0.00089 at 1.4139.
  square = pegged([0, 0], lift: -20)
  expect ["1.4138", "1.4139", "−1.4139"].map(x => passes_by_hand(square, 1, 3, x))
    == [false, true, false]
}

test "a list of roots is refused if one is off, missing, invented, repeated or miscounted" {
  // x²(x − 1)
  curve = pegged([0, 0, 10])
  (double, simple) = (Root { x: 0.0, multiplicity: 2 }, Root { x: 1.0 })
  expect are_the_roots(curve, [double, simple], 4.5e-16)
  expect are_the_roots(curve, [Root { ..double, x: -4.4e-16 }, simple], 4.5e-16)

  wrong_lists: List<List<Root>> = [
    [Root { ..double, x: -4.6e-16 }, simple],
    [double, Root { x: 1.0 + 6.7e-16 }],
    [double],
    [double, simple, Root { x: 2.0 }],
    [double, double],
    [simple, double],
    [Root { x: 0.0 }, simple],
  ]

  for found in wrong_lists { expect not are_the_roots(curve, found, 4.5e-16) }
}

test "the true height and slope of (x + 1)(x − 2) + 0.5 at 3" {
  expect true_tangent(pegged([-10, 20], lift: 5), 3.0) == (4.5, 5.0)
}

test "x² + 0.03 sends 0.1 to −0.1 and back, and a doubled step on x² − 1 sends x to 1/x" {
  expect [9999, 10_000, -10_000].map(x => comes_back_by_hand(typed_curve("x^2 + 0.03"), 1, x))
    == [false, true, true]
  expect [0, 30_000, 100_000].map(x => comes_back_by_hand(pegged([-10, 10]), 2, x))
    == [false, true, false]
}

test "x³(x − 0.5) is level at 0 and 0.375, and not beside them" {
  curve = pegged([0, 0, 0, 5])
  expect ["0.0", "0.375", "0.37500000000000001", "−0.375"].map(x => is_level_by_hand(curve, x))
    == [true, true, false, false]
}
