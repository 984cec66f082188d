import ./curve { Curve, Pegged, pegged }
import ./problem { Stopping }
import ./samples { Sketch, hard_curves, square_minus_two, trap_curve, typed_curve }

test "one curve has starts that home in, leap, bounce and stall" {
  problem = Problem(trap_curve)
  outcomes = [2.3, -1.5, 0.1, -0.2, -0.8].map(start => follow(problem, start).outcome)
  expect outcomes == [:root(2), :root(1), :root(2), :cycle(2), :flat]
  expect follow(problem, 0.1).points[2].is_near(250.79, 0.005)
}

test "three guesses that are all but the same reach three roots" {
  problem = Problem(typed_curve("x^3 - 2x^2 - 11x + 12"))
  runs = [2.35287, 2.35284, 2.35283].map(start => follow(problem, start))
  expect runs.map(run => (run.outcome, run.steps()))
    == [(:root(2), 15), (:root(0), 14), (:root(1), 10)]
}

test "every run stays finite, and a success really is at a zero" (
  shape: Pegged,
  sketch: Sketch,
  stopping: Stopping,
  multiplier: Multiplier,
  thousandths: i16,
) {
  for drawn in [some(Curve.pegged(shape)), sketch.curve()] {
    curve = drawn else continue
    run = follow(Problem(curve, stopping, multiplier), F64(thousandths % 3001) / 1000.0)
    expect run.points.all(x => x.is_finite() and curve.height(x).is_finite())
    if run.outcome is :root(_) {
      expect curve.height(run.end()).abs() <= 10.0.powi(-stopping.digits)
    }
  }
}

// Reaching a root.

test "from 1, the steps toward the square root of 2 are Heron's, and the digits double" {
  problem = Problem(square_minus_two)
  run = follow(problem, 1.0)
  expect run.outcome == :root(1)
  for i, x in [1.0, 1.5, 17.0 / 12.0, 577.0 / 408.0, 665_857.0 / 470_832.0] {
    expect run.points[i].is_near(x, 1e-15)
  }

  expect run.points.map(x => problem.correct_digits(x)) == [0, 1, 2, 5, 11, 15]
}

test "a looser tolerance stops sooner" {
  steps =
    [3, 9, 12].map(digits => follow(Problem(square_minus_two, Stopping { digits }), 1.0).steps())
  expect steps == [3, 4, 5]
}

test "a success on the last allowed step counts, and one step fewer is undecided" {
  expect follow(Problem(square_minus_two, Stopping { step_limit: 5 }), 1.0).outcome == :root(1)
  expect follow(Problem(square_minus_two, Stopping { step_limit: 4 }), 1.0).outcome == :undecided
}

test "a start on a double root is a success, though the tangent is flat there" {
  expect follow(Problem(pegged([3, 3])), 0.3) == Run { points: [0.3], outcome: :root(0) }
}

test "at a double root each step halves the error, however the root was made" {
  for curve in [pegged([0, 0]), pegged([-10, 10], lift: 10)] {
    // 2⁻⁴⁰ is the first power of a half that's under 10⁻¹².
    run = follow(Problem(curve), 1.0)
    expect run.outcome == :root(0) and run.steps() == 40
  }
}

// Stretched steps.

test "a multiplier of 2 ends the crawl at a double root" {
  curve = pegged([-15, 8, 8])
  expect follow(Problem(curve), 1.75).steps() == 41
  run = follow(Problem(curve, multiplier: 2), 1.75)
  expect run.outcome == :root(1) and run.steps() == 4 and run.points[1].is_near(0.92114, 5e-6)
}

test "at a triple root, a step falls short, hits or overshoots as the multiplier grows" {
  runs = List.filled_by(5, i => follow(Problem(pegged([5, 5, 5]), multiplier: i + 1), 2.0))
  expect runs.map(run => (run.points[1], run.steps(), run.outcome)) == [
    (1.5, 60, :undecided),
    (1.0, 26, :root(0)),
    (0.5, 1, :root(0)),
    (0.0, 26, :root(0)),
    (-0.5, 60, :undecided),
  ]
}

test "a doubled step bounces across a simple root" {
  expect follow(Problem(square_minus_two, multiplier: 2), 1.0)
    == Run { points: [1.0, 2.0, 1.0], outcome: :cycle(2) }
}

// Flat tangents.

test "a tangent can turn flat after a step" {
  run = follow(Problem(pegged([0, 0], lift: 10)), 1.0)
  expect run == Run { points: [1.0, 0.0], outcome: :flat }
}

// The claims take this limit from the code.
test "a tangent is flat if it wouldn't meet the axis within a billion units" {
  expect crossing(Tangent { x: 0.0, height: 999_999_999.0, slope: -1.0 }) == 999_999_999.0
  expect crossing(Tangent { x: 0.0, height: 1_000_000_001.0, slope: -1.0 }) is none
}

test "the billion units are measured to the crossing, and not to the end of the stretch" {
  expect landing(Tangent { x: 0.0, height: 999_999_999.0, slope: -1.0 }, 5) == 4_999_999_995.0
  expect landing(Tangent { x: 0.0, height: 1_000_000_001.0, slope: -1.0 }, 5) is none
}

// Running away.

test "a tripled step doubles a line's error until the run has run away" {
  run = follow(Problem(typed_curve("2x - 1"), multiplier: 3), 2.0)
  expect run.points[..4] == [2.0, -2.5, 6.5, -11.5]
  expect run.outcome == :runaway and run.steps() == 30 and run.end() == 1_610_612_736.5

  mirrored = follow(Problem(typed_curve("2x - 1"), multiplier: 3), -1.0)
  expect mirrored.outcome == :runaway and mirrored.end() == -1_610_612_735.5
}

test "a run that's still on its way out at the step limit is undecided" {
  outcomes = [29, 30].map(step_limit => {
    follow(Problem(typed_curve("2x - 1"), Stopping { step_limit }, 3), 2.0).outcome
  })

  expect outcomes == [:undecided, :runaway]
}

// Newton's own step goes at most a billion units, and from out there the next one heads back.
fn check_way_back(curve: Curve) {
  // A line's first step lands on its root, so it's never thrown out.
  if curve.multiplied_out().degree() == 1 { return }
  for x in [-1.001e9, -1.001e6, 1.001e6, 1.001e9] {
    run = follow(Problem(curve), x)
    expect run.outcome != :runaway and run.points[1].abs() < x.abs()
  }
}

test "with a multiplier of 1, nothing runs away" (shape: Pegged, sketch: Sketch) {
  check_way_back(:pegged(shape))
  check_way_back(sketch.curve() else return)
}

test "with a multiplier of 1, nothing runs away on the hardest typed curves" {
  for curve in hard_curves() { check_way_back(curve) }
}
