import ./curve { Pegged, pegged }
import ./problem { ToleranceDigits }
import ./samples { Sketch, hard_curves }
import ./sturm { passes_by_hand }

// Runs seldom end this near to an edge, so these numbers are put there.
fn check_edges(curve: Curve, digits: Size) {
  for index, root in roots.find_roots(curve) {
    reach = F64.from_decimal(1, -digits) / max(1.0, curve.tangent(root.x).slope.abs())
    for edge in [root.x - reach, root.x + reach] {
      for places in [digits, digits + 1, 15, 16, 17] {
        text = fixed(edge, places)
        expect passes_as_printed(curve, root, digits, text)
          == passes_by_hand(curve, index, digits, text)
      }
    }
  }
}

test "a number at the edge of the tolerance is judged as it is by hand" (
  shape: Pegged,
  digits: ToleranceDigits,
) {
  check_edges(:pegged(shape), digits)
}

test "a number at the edge is judged as by hand beside a multiple root, or two that nearly touch" {
  for curve in [
    pegged([5, 5, 5]),
    pegged([-3, -3, -3, -3, 20]),
    pegged([-10, 10], lift: 10),
    pegged([-18, -10, 7, 15], lift: 10),
    pegged([-19, -17, -4, 7, 18], lift: 18),
  ] {
    for digits in 3..=12 { check_edges(curve, digits) }
  }
}

test "a number at the edge is judged as by hand on any typed curve" (
  sketch: Sketch,
  digits: ToleranceDigits,
) {
  check_edges(sketch.curve() else return, digits)
}

test "a number at the edge is judged as by hand on the hardest typed curves" {
  for curve in hard_curves() {
    for digits in 3..=12 { check_edges(curve, digits) }
  }
}

test "a number that rounds to zero has no sign" {
  expect passing_text(pegged([0, 0]), Root { x: 0.0, multiplicity: 2 }, 3, -0.0004) == "0.000"
}
