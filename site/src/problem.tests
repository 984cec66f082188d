import ./curve { Pegged, pegged }
import ./notation { fixed, most_places }
import ./samples { Sketch, hard_curves }
import ./sturm { passes_by_hand }

test "n correct digits means within 10⁻ⁿ of the nearest root, on either side" {
  problem = Problem(pegged([-20, 0]))
  for n in 1..=most_digits {
    edge = "1e-{n}".to_float() else panic("it's a number")
    expect [edge, -edge, edge * 1.01].map(x => problem.correct_digits(x)) == [n, n, n - 1]
  }

  expect [0.0, -1.995, -1.0, 1e9].map(x => problem.correct_digits(x)) == [most_digits, 2, 0, 0]
}

test "a curve with no root has no correct digits, and no success" {
  problem = Problem(pegged([0, 0], lift: 1), Stopping { digits: 3 })
  expect problem.correct_digits(0.0) == 0 and problem.root_reached(Point.as_written(0.0)) is none
}

test "a valley that skims the axis isn't taken for a root" {
  // The floor of this valley is 0.0007 above the axis, which is within the tolerance.
  problem = Problem(pegged([-20, 9, 16], lift: 4), Stopping { digits: 3 })
  expect 0.0 < problem.curve.height(1.2687) < 0.001
  expect problem.root_reached(Point.as_computed(1.2687)) is none
}

test "a small error in x isn't enough where the curve is steep" {
  // The slope at 2 is 256, so this x is within the tolerance and its height isn't.
  problem = Problem(pegged([-20, -20, -20, -20, 20]), Stopping { digits: 3 })
  expect problem.root_reached(Point.as_computed(2.0001)) is none
  expect problem.root_reached(Point.as_computed(2.000_001)) == 1
}

// The last float on the way from `inside` to `outside` that's accepted.
fn furthest(inside: F64, outside: F64, is_accepted: fn(F64) -> Bool) -> F64 {
  var good = inside, bad = outside
  for _ in 0..64 {
    middle = (good + bad) / 2.0
    if is_accepted(middle) { good = middle } else { bad = middle }
  }

  good
}

// The success sentence panics if it finds no rounding that passes, and nothing looks for one ahead
// of it where a point is clear of the edge. So this tries the very last points that count as clear.
fn check_shortcut(curve: Curve, digits: ToleranceDigits) {
  problem = Problem(curve, Stopping { digits })
  for index, root in problem.roots {
    expect problem.root_reached(Point.as_computed(root.x)) == index
    expect problem.root_reached(Point.as_written(root.x)) == index
    for side in [-2.0, 2.0] {
      last = furthest(root.x, root.x + side * problem.stopping.tolerance(), x => {
        problem.side_of_tolerance(Point.as_computed(x), index) == :inside
      })

      expect passes_by_hand(curve, index, digits, fixed(last, most_places))
      expect printed.passing_text(curve, root, digits, last) is not none
    }
  }
}

test "a point that's just clear of the edge passes exactly, and can be printed" (
  shape: Pegged,
  digits: ToleranceDigits,
) {
  check_shortcut(:pegged(shape), digits)
}

// It's the distance that counts at a shallow root, and a root's float is least exact beyond 2.
test "a point that's just clear of the edge can be printed, beside a shallow or a multiple root" {
  for digits in 3..=12 {
    for peg in [-20, -19, -18, 0, 7, 18, 19, 20] {
      for lift in -2..=0 {
        check_shortcut(pegged([peg, peg], lift: lift), digits)
        check_shortcut(pegged([peg, peg, peg], lift: lift), digits)
      }
    }

    check_shortcut(pegged([-18, -10, 7, 15], lift: 10), digits)
    check_shortcut(pegged([-20, -12, -3, 5, 19], lift: -8), digits)
    check_shortcut(pegged([-19, -17, -4, 7, 18], lift: 18), digits)
  }
}

// This also finds that each root's own float passes, however steep and far out it is.
test "a point that's just clear of the edge can be printed, on any typed curve" (
  sketch: Sketch,
  digits: ToleranceDigits,
) {
  check_shortcut(sketch.curve() else return, digits)
}

test "a point that's just clear of the edge can be printed, on the hardest typed curves" {
  for curve in hard_curves() {
    for digits in 3..=12 { check_shortcut(curve, digits) }
  }
}
