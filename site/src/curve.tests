import ./roots
import ./start { Start }
import ./sturm { true_tangent }

test "the height and slope of (x + 1)(x − 2) + 0.5 at 3" {
  parabola = pegged([-10, 20], lift: 5)
  expect parabola.tangent(3.0) == Tangent { x: 3.0, height: 4.5, slope: 5.0 }
}

test "the height stays accurate beside a double root that the lift has made" {
  // (x + 1)(x − 1) + 1 is x², for which plain floats would give 0 here.
  expect pegged([-10, 10], lift: 10).height(1e-12).is_near(1e-24, 1e-30)
}

test "the height and slope match the plain formulas" (shape: Pegged, hundredths: i16) {
  curve = Curve.pegged(shape)
  x = F64(hundredths % 400) / 100.0
  var height = 1.0, slope = 0.0
  for i, peg in shape.pegs {
    height *= x - F64(peg) / 10.0
    var others = 1.0
    for j, other in shape.pegs {
      if j != i { others *= x - F64(other) / 10.0 }
    }

    slope += others
  }

  expect curve.height(x).is_near(height + F64(shape.lift) / 10.0, 1e-10)
  expect curve.tangent(x).slope.is_near(slope, 1e-10)
}

// A success that's clear of the tolerance's edge is taken on the word of this height.
fn check_tangent(curve: Curve, x: F64) {
  (height, slope) = true_tangent(curve, x)
  expect curve.height(x).is_near(height, height.abs() * 4.5e-16 + 1e-27)
  expect curve.tangent(x).slope.is_near(slope, slope.abs() * 4.5e-16 + 1e-27)
}

test "the height and slope are right to the last digit or two, even beside a root" (
  shape: Pegged,
  guess: Start,
) {
  curve = Curve.pegged(shape)
  check_tangent(curve, start.x_of(guess))
  for root in roots.find_roots(curve) {
    for gap in [0.0, 1e-15, -1e-12, 1e-9, -1e-6, 1e-3] { check_tangent(curve, root.x + gap) }
  }
}

// Two polynomials of degree five that agree at six places are the same.
test "a pegged curve is exactly the same curve when it's multiplied out" (shape: Pegged) {
  curve = Curve.pegged(shape)
  for x in -2..=3 {
    var product = 10.pow(5 - shape.pegs.size), sum = 0
    for peg in shape.pegs { product *= 10 * x - peg }
    for power, coefficient in curve.multiplied_out().coefficients {
      sum += coefficient * x.pow(power)
    }

    expect sum == product + shape.lift * 10_000
  }
}

test "the largest and the finest coefficients that pegs can make are in range" {
  expect pegged([20, 20, 20, 20, 20], lift: -30).multiplied_out().coefficients
    == [-35, 80, -80, 40, -10, 1].map(whole => Coefficient(whole * 100_000))
  expect pegged([1, 1, 1, 1, 1]).multiplied_out().coefficients[0] == -1
}

expect Pegged { pegs: [5, -3, 5] }.stacks() == [(-3, 1), (5, 2)]
