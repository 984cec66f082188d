import ./curve { Pegged, pegged }
import ./samples { square_minus_two }
import ./sturm { are_the_roots }

test "the roots of x² − 2 are right to the last digit or so" {
  [left, right] = find_roots(square_minus_two) else panic("two roots")
  expect left.x.is_near(-(2.0.sqrt()), 3e-16) and right.x.is_near(2.0.sqrt(), 3e-16)
}

test "a valley that's lifted to the axis is one double root, and then none" {
  expect find_roots(pegged([-10, 10], lift: 9)).map(root => root.multiplicity) == [1, 1]
  [root] = find_roots(pegged([-10, 10], lift: 10)) else panic("one root")
  expect root.multiplicity == 2 and root.x.abs() < 1e-15
  expect find_roots(pegged([-10, 10], lift: 11)).is_empty()
}

test "double roots are found where they're irrational" {
  // (x + 1.5)(x + 0.5)(x − 0.5)(x − 1.5) + 1 is (x² − 1.25)².
  roots = find_roots(pegged([-15, -5, 5, 15], lift: 10))
  expect roots.map(root => root.multiplicity) == [2, 2]
  expect roots[1].x.is_near(1.25.sqrt(), 3e-16)
}

test "stacked pegs make a flat spot, which is a multiple root only on the axis" {
  expect flat_spots(pegged([3, 3, 3], lift: 10)) == [0.3]
  expect find_roots(pegged([3, 3, 3])) == [Root { x: 0.3, multiplicity: 3 }]
  expect find_roots(pegged([3, 3, 3], lift: 10)).map(root => root.multiplicity) == [1]
}

test "the furthest roots that a reader can make are found" {
  expect find_roots(pegged([20, 20], lift: -30))[1].x.is_near(2.0 + 3.0.sqrt(), 1e-15)
}

test "no root is missed, invented or misplaced, by Sturm's exact count" (shape: Pegged) {
  check_roots(:pegged(shape))
}

// These have many double roots, which random curves seldom do.
test "the roots are right on any symmetric quartic with pegs on the halves" {
  for inner in 0..=20 by 5 {
    for outer in inner..=20 by 5 {
      for lift in -30..=30 {
        check_roots(pegged([-outer, -inner, inner, outer], lift: lift))
      }
    }
  }
}

// Floats are furthest apart beyond 2, and a root is worst conditioned where pegs crowd together.
test "the roots are right on any curve whose pegs are all near one end" {
  for end in [-1, 1] {
    for count in curve.fewest_pegs..=curve.most_pegs {
      for gap in 0..=2 {
        pegs = List.filled_by(count, i => curve.Peg(end * (20 - i * gap)))
        for lift in -30..=30 { check_roots(pegged(pegs, lift: lift)) }
      }
    }
  }
}

// A search of every curve found these. The first two come within 2×10⁻⁷, and none comes nearer.
test "a flat spot that all but touches the axis isn't taken for a double root" {
  check_roots(pegged([-20, -11, -11, -5, 17], lift: -1))
  check_roots(pegged([-20, 2, 8, 8, 17], lift: 1))
  check_roots(pegged([-20, -11, -5, 2, 9], lift: 6))
  check_roots(pegged([-20, -12, -3, 5, 19], lift: -8))
}

fn check_roots(curve: Curve) {
  roots = find_roots(curve)
  expect are_the_roots(curve, roots, 4.5e-16)
  expect roots.sum(root => root.multiplicity) % 2 == curve.multiplied_out().degree() % 2
  for i, root in roots {
    expect i == 0 or roots[i - 1].x < root.x
    expect curve.height(root.x).abs() < 1e-13
  }
}
