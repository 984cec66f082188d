test "the height and slope of (x + 1)(x − 2) + 0.5 at 3" {
  parabola = Curve { pegs: [-10, 20], lift: 5 }
  expect parabola.tangent(3.0) == Tangent { x: 3.0, height: 4.5, slope: 5.0 }
}

test "the height stays accurate beside a double root that the lift has made" {
  // (x + 1)(x − 1) + 1 is x², for which plain floats would give 0 here.
  expect Curve { pegs: [-10, 10], lift: 10 }.height(1e-12).is_near(1e-24, 1e-30)
}

test "the height and slope match the plain formulas" (curve: Curve, hundredths: i16) {
  x = F64(hundredths % 400) / 100.0
  var height = 1.0, slope = 0.0
  for i, peg in curve.pegs {
    height *= x - F64(peg) / 10.0
    var others = 1.0
    for j, other in curve.pegs {
      if j != i { others *= x - F64(other) / 10.0 }
    }

    slope += others
  }

  expect curve.height(x).is_near(height + F64(curve.lift) / 10.0, 1e-10)
  expect curve.tangent(x).slope.is_near(slope, 1e-10)
}

expect Curve { pegs: [5, -3, 5] }.stacks() == [(-3, 1), (5, 2)]
