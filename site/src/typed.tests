import ./curve { Curve, Pegged }
import ./polynomial { Coefficient }
import ./roots
import ./samples { Sketch, hard_curves }
import ./start { Start }
import ./sturm

// With the highest power first, as it's written.
fn sum_of(coefficients: [F64]) -> Polynomial {
  Polynomial {
    coefficients: coefficients.reversed()
      .map(each => Coefficient((each * 1e5).round().to_int_clamped())),
  }
}

fn broken_limit(coefficients: [F64]) -> Limit? {
  _ = Typed(sum_of(coefficients)) catch limit { return limit }
  none
}

test "a root may be at −10 or 10, and no further" {
  expect broken_limit([1.0, 0.0, -100.0]) is none and broken_limit([1.0, 20.0, 100.0]) is none
  expect broken_limit([0.5, 0.0, -60.0]) == :far_root
  expect broken_limit([1.0, 10.00001]) == :far_root and broken_limit([1.0, -10.00001]) == :far_root

  // This root is 10 + 10⁻¹².
  expect broken_limit([0.00001, 9.9999, -100.0, 0.0, 0.0, -0.00001]) == :far_root
}

test "the slope at a root may be exactly ±1000, even where the root is irrational" {
  for sign in [1.0, -1.0] {
    // The roots are 0 and ±√20.
    expect broken_limit([sign, 0.0, -15.0 * sign, 0.0, -100.0 * sign, 0.0]) is none
    expect broken_limit([sign, 0.0, -15.00001 * sign, 0.0, -100.0 * sign, 0.0]) == :steep_root
  }

  expect broken_limit([1.0, -9.0, 0.0, 0.0, 0.0, 0.0]) == :steep_root
}

test "two roots may be exactly a millionth apart, and no closer" {
  expect broken_limit([10.0, -0.00001, 0.0]) is none
  expect broken_limit([10.00001, -0.00001, 0.0]) == :close_roots
  expect broken_limit([100.0, 0.0, 0.0, -100.0, 0.2, -0.0001]) == :close_roots
}

test "the first limit that's broken is the one that's given" {
  // Each has roots at 0 and 10⁻⁷ or so, and a steep one at 11 or at 9.
  expect broken_limit([1.0, -10.2, -0.7, -89.1, 0.00001, 0.0]) == :far_root
  expect broken_limit([1.0, -8.0, 1.0, -90.0, 0.00001, 0.0]) == :steep_root
}

test "a root is multiple just when it's exactly so" {
  expect Typed(sum_of([27.0, -27.0, 9.0, -1.0])).roots == [Root { x: 1.0 / 3.0, multiplicity: 3 }]
  expect Typed(sum_of([1.0, 0.0, -4.0, 0.0, 4.0])).roots
    == [-1.0, 1.0].map(side => Root { x: side * 2.0.sqrt(), multiplicity: 2 })
  expect Typed(sum_of([1.0, 0.0, -4.0, 0.0, 4.00001])).roots.is_empty()

  // This valley, at 0.001, misses the axis by 10⁻¹⁷.
  expect Typed(sum_of([0.00001, 0.0, 100.0, -0.2, 0.0001])).roots.is_empty()
}

test "the height and slope keep their digits beside a triple root" {
  cube = Typed(sum_of([27.0, -27.0, 9.0, -1.0]))
  for x in [1.0 / 3.0, 0.333_333_333_334, 0.333_333] {
    factor = x.mul_add(3.0, -1.0)
    expect (cube.tangent(x).height / factor.powi(3)).is_near(1.0, 1e-15)
    expect (cube.tangent(x).slope / (9.0 * factor * factor)).is_near(1.0, 1e-15)
  }
}

test "any pegged curve is accepted when it's typed, and has the same roots" (shape: Pegged) {
  curve = Curve.pegged(shape)
  (mine, theirs) = (Typed(curve.multiplied_out()).roots, roots.find_roots(curve))
  expect mine.map(root => root.multiplicity) == theirs.map(root => root.multiplicity)
  for i, root in mine { expect root.x.is_near(theirs[i].x, 4.5e-16) }
}

fn check_roots(curve: Curve) {
  found = roots.find_roots(curve)
  expect sturm.are_the_roots(curve, found, 8.9e-16)

  // Each is the nearest float, so it's within half the gap to the next.
  furthest = found.map(root => root.x.abs()).max() else return
  if furthest > 0.0 {
    expect sturm.are_the_roots(curve, found, (furthest.nextafter(11.0) - furthest) / 2.0)
  }
}

fn check_tangent(curve: Curve, x: F64) {
  (height, slope) = sturm.true_tangent(curve, x)
  expect curve.height(x).is_near(height, height.abs() * 2.3e-16)
  expect curve.tangent(x).slope.is_near(slope, slope.abs() * 2.3e-16)
}

fn check_tangents(curve: Curve) {
  for spot in roots.find_roots(curve).map(root => root.x) + roots.flat_spots(curve) {
    for gap in [0.0, 1e-15, -1e-12, 1e-9, -1e-6, 1e-3, -1.0, 1e9] {
      check_tangent(curve, spot + gap)
    }
  }
}

test "no root is missed, invented or misplaced, and heights and slopes are right to the last digit" (
  sketch: Sketch,
  guess: Start,
) {
  curve = sketch.curve() else return
  check_roots(curve)
  check_tangents(curve)
  check_tangent(curve, start.x_of(guess))
}

test "the roots, heights and slopes are right on the hardest typed curves" {
  for curve in hard_curves() {
    check_roots(curve)
    check_tangents(curve)
  }
}
