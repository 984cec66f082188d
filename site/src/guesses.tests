// Compares what the page says of a guess with what exact arithmetic says of its decimals.
//
// A drawn guess would hardly ever be a special one, so these curves are built around their guesses.
import ./curve { Curve, Peg, Pegged, pegged }
import ./newton
import ./notation { fixed, guess_text }
import ./point { Point }
import ./problem { Multiplier, Problem, Stopping, ToleranceDigits, most_digits }
import ./roots
import ./safeguard { Bracket, follow_guarded, refusal_of }
import ./samples { Sketch, curve_of, typed_curve }
import ./start { Start }
import ./sturm

type Small = Int where -2 <= it <= 2
type Tenths = Int where -9 <= it <= 9

// It has another guess on each side.
fn nearest_guess(x: F64) -> Start {
  (x * 1e5).round().to_int_clamped(-start.limit + 1, start.limit - 1)
}

// Whether a guess passes, and its correct digits.

test "a guess that's exactly a hundredth or a tenth from a root has its digits" {
  problem = Problem(pegged([-18, -7, 5, 17]))
  expect [0.51, 1.6, 1.8].map(x => problem.correct_digits(x)) == [2, 1, 1]
}

test "a guess that's exactly 10⁻ⁿ from a typed root has n correct digits" {
  problem = Problem(typed_curve("x^2 - 1.5625"))
  expect [1.35, 1.35001].map(x => problem.correct_digits(x)) == [1, 0]
  expect Problem(typed_curve("0.5x - 0.25025")).correct_digits(0.5015) == 3
}

// Checks both methods, a wall that stands at the guess, and the count of correct digits.
fn check_edge(problem: Problem, guess: Int) {
  x = start.x_of(guess)
  (curve, number) = (problem.curve, fixed(x, most_digits))
  indexes = List.filled_by(problem.roots.size, index => index)
  passed =
    indexes.filter(index => sturm.passes_by_hand(curve, index, problem.stopping.digits, number))
  for run in [
    newton.follow(problem, x),
    follow_guarded(problem, Bracket { low: -10.0, high: 10.0 }, x).run,
  ] {
    expect (run.steps() == 0 and run.outcome is :root(index) and passed.has(index))
      == not passed.is_empty()
    expect run.steps() > 0 or run.outcome == :flat or not passed.is_empty()
  }

  expect (refusal_of(problem, Bracket { low: x, high: x }) != :same_side) == not passed.is_empty()

  digits = problem.correct_digits(x)
  expect digits == 0 or indexes.any(index => sturm.is_within_by_hand(curve, index, digits, number))
  expect digits == most_digits
    or not indexes.any(index => sturm.is_within_by_hand(curve, index, digits + 1, number))
}

type Root = Int where -189_999 <= it <= 189_999
type Slope = Int where it is 1 | 2 | 4 | 5 | 10 | 20 | 25 | 50
type Coarse = Int where 3 <= it <= 5

test "a guess passes, and has its digits, just as its decimals do on each side of each edge" (
  root: Root,
  slope: Slope,
  digits: Coarse,
  multiplier: Multiplier,
) {
  // The line's height reaches the edge before its distance does, or with it, and the other's after.
  tolerance = 10.pow(5 - digits)
  for curve in [curve_of([-root * slope, 100_000 * slope]), curve_of([0, 0, -root, 100_000])] {
    problem = Problem(curve else continue, Stopping { digits }, multiplier)
    for edge in [tolerance / slope, 1, 10, 100, 1000, 10_000] {
      for gap in edge - 1..=edge + 1 {
        check_edge(problem, root - gap)
        check_edge(problem, root + gap)
      }
    }
  }
}

test "a guess beside any root passes, and has its digits, just as its decimals do" (
  shape: Pegged,
  sketch: Sketch,
  digits: ToleranceDigits,
) {
  for curve in [Curve.pegged(shape), sketch.curve() else pegged(shape.pegs)] {
    problem = Problem(curve, Stopping { digits })
    for root in problem.roots {
      for gap in -1..=1 { check_edge(problem, nearest_guess(root.x) + gap) }
    }
  }
}

// Judges the guesses at and beside each edge of these roots, which are in tenths, in whole numbers.
fn check_around_tenths(curve: Curve, true_roots: [Int]) {
  places = true_roots.map(tenths => tenths * 10_000)
  for digits in 3..=5 {
    problem = Problem(curve, Stopping { digits })
    for place in places {
      for gap in [1, 2, 9, 10, 11, 99, 100, 101, 999, 1000, 1001, 9999, 10_000, 10_001] {
        for guess in [place - gap, place + gap] {
          x = start.x_of(guess)
          error = places.map(other => (guess - other).abs()).min() else panic("there's a root")
          if error == 0 { continue }
          expect problem.correct_digits(x)
            == [10_000, 1000, 100, 10, 1].count(edge => error <= edge)
          index = problem.nearest_root(x) else panic("there's a root")
          passes = sturm.passes_by_hand(curve, index, digits, fixed(x, 5))
          expect (problem.root_reached(Point.as_written(x)) == index) == passes
          expect (problem.root_reached(Point.as_computed(x)) == index) == passes
        }
      }
    }
  }
}

test "any guess has the digits and the success that its own decimals give it" (shape: Pegged) {
  check_around_tenths(pegged(shape.pegs), shape.pegs.map(peg => Int(peg)))
}

test "a guess on a lifted curve has the digits and the success that its own decimals give it" {
  for peg in -10..=10 {
    check_around_tenths(pegged([peg, peg], lift: -10), [peg - 10, peg + 10])
    check_around_tenths(pegged([peg - 10, peg + 10], lift: 10), [peg])
  }
}

// Whether a guess is on a flat spot.

type Nudge = Int where -30 <= it <= 30

// A curve that's level at `guess` and at the `others`, and is `lift` above the axis at `whole`. If
// the guess is close to that, its valley all but touches the axis.
fn valley_curve(guess: Int, others: [Small], whole: Small, lift: Small) -> Curve? {
  // The factorial keeps each coefficient whole.
  size = [2, 6, 24][others.size]
  var slope: List<Int> = [-guess * size, 100_000 * size]
  for other in others {
    slope.insert(0, 0)
    for power in 0..slope.size - 1 { slope[power] -= slope[power + 1] * other }
  }

  var terms: List<Int> = [lift]
  for power, term in slope {
    terms.push(term / (power + 1))
    terms[0] -= terms[power + 1] * whole.pow(power + 1)
  }

  curve_of(terms)
}

// A level tangent is never followed, and any other is if it meets the axis well within the horizon.
fn check_first_step(problem: Problem, guess: Int) {
  x = start.x_of(guess)
  plain = newton.follow(problem, x)
  if plain.steps() == 0 and plain.outcome is :root(_) { return }
  (height, slope) = sturm.true_tangent(problem.curve, x)
  is_level = sturm.is_level_by_hand(problem.curve, guess_text(guess))
  if not is_level and height.abs() > slope.abs() * 0.9e9 { return }

  expect (plain.steps() == 0 and plain.outcome == :flat) == is_level
  guarded = follow_guarded(problem, Bracket { low: -3.0, high: 3.0 }, x)
  expect (guarded.steps[0].move == :too_flat) == is_level
}

test "both methods find a guess's tangent flat just when its exact slope is zero" (
  whole: Small,
  nudge: Nudge,
  others: [Small; 2],
  lift: Small,
  multiplier: Multiplier,
) {
  guess = whole * 100_000 + nudge
  for count in 0..=2 {
    curve = valley_curve(guess, others[..count], whole, lift / 2) else continue
    expect sturm.is_level_by_hand(curve, guess_text(guess))
    for gap in -1..=1 {
      check_first_step(Problem(curve, multiplier: multiplier), guess + gap)
    }
  }
}

test "a guess beside a pegged curve's flat spot is flat just when its exact slope is zero" (
  shape: Pegged,
  multiplier: Multiplier,
) {
  problem = Problem(:pegged(shape), multiplier: multiplier)
  for spot in roots.flat_spots(problem.curve) {
    for gap in -1..=1 { check_first_step(problem, nearest_guess(spot) + gap) }
  }
}

// Whether a guess comes back in two steps.

// Returns whether the guess comes back.
fn check_return(problem: Problem, guess: Int) -> Bool {
  run = newton.follow(problem, start.x_of(guess))
  if run.steps() < 2 { return false }
  comes_back = sturm.comes_back_by_hand(problem.curve, problem.multiplier, guess)
  expect (run.outcome is :cycle(2) and run.steps() == 2) == comes_back
  comes_back
}

// A curve on which a step swaps `middle` − `reach` and `middle` + `reach`. In powers of the
// distance from the middle, its terms from the second to the fifth are drawn, and the other two are
// solved for.
fn swapping_curve(middle: Tenths, reach: Tenths, drawn: [Small], m: Multiplier) -> Curve? {
  var around = List.filled(6, 0)
  for i, size in drawn {
    (power, low) = (i + 2, i % 2)
    around[power] = size * (m - 2 * low) * 100_000
    around[low] -= size * (m - 2 * power) * reach.pow(power - low) * 10.pow(5 - power + low)
  }

  var terms = List.filled(6, 0)
  for _, term in reverse around {
    for power in reverse 1..6 { terms[power] = terms[power - 1] - terms[power] * middle / 10 }
    terms[0] = term - terms[0] * middle / 10
  }

  curve_of(terms)
}

test "a run ends at x₂ as x₀ again just when two exact steps lead back" (
  middle: Tenths,
  reach: Tenths,
  drawn: [Small; 4],
  multiplier: Multiplier,
) {
  curve = swapping_curve(middle, reach, drawn, multiplier) else return
  problem = Problem(curve, multiplier: multiplier)
  for guess in [middle - reach, middle + reach].map(tenths => tenths * 10_000) {
    expect check_return(problem, guess) or newton.follow(problem, start.x_of(guess)).steps() < 2
    for gap in [-1, 1] { _ = check_return(problem, guess + gap) }
  }
}

// Beside a simple root, a doubled step all but comes back.
test "a guess comes back just when exact steps do, on any curve and beside its roots" (
  shape: Pegged,
  sketch: Sketch,
  multiplier: Multiplier,
  guess: Start,
) {
  for curve in [Curve.pegged(shape), sketch.curve() else pegged(shape.pegs)] {
    _ = check_return(Problem(curve, multiplier: multiplier), guess)
    problem = Problem(curve, multiplier: 2)
    for root in problem.roots {
      for gap in -1..=1 { _ = check_return(problem, nearest_guess(root.x) + gap) }
    }
  }
}

test "a guess comes back just when exact steps do, where nearly every start does" (
  one: Peg,
  other: Peg,
) {
  if one == other { return }
  for (curve, multiplier) in [
    (pegged([one, other], lift: 7), 2),
    (pegged([one, one]), 4),
    (pegged([one, one, other, other]), 4),
  ] {
    problem = Problem(curve, multiplier: multiplier)
    expect List.filled_by(13, i => (i - 6) * 49_999).count(guess => check_return(problem, guess))
      >= 10
  }
}

test "a guess whose float comes back, though its decimals don't, isn't said to" {
  expect not check_return(Problem(typed_curve("x^3 - 2x - 5"), multiplier: 2), 209_455)
}

test "an exact cycle doesn't outlast the step limit, or a success at x₁" {
  curve = typed_curve("x^3 - 0.05x")
  outcomes =
    [1, 2].map(step_limit => newton.follow(Problem(curve, Stopping { step_limit }), 0.1).outcome)
  expect outcomes == [:undecided, :cycle(2)]

  // The doubled step goes from 0.0025 to 0.0004, which is 0.0006 from the root.
  run = newton.follow(Problem(typed_curve("10x^2 - 0.00001"), Stopping { digits: 3 }, 2), 0.0025)
  expect run.outcome == :root(1) and run.steps() == 1
}
