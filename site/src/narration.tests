import ./curve { Curve, Lift, Peg, Pegged, pegged }
import ./problem { Stopping, ToleranceDigits }
import ./samples { Sketch, quiz_curve, square_minus_two }
import ./walls { Walls, wall_limit }

// Chapter 1's cards.

test "a step's arithmetic is told from the point that it left" {
  problem = Problem(square_minus_two)
  expect arithmetic(problem, newton.follow(problem, 1.0), 2)
    == "At x₁ the height is 0.250 and the slope is 3.00, so the tangent meets the axis 0.0833 to the left."
}

test "a leap, the crawl back and a bounce are each remarked on" {
  problem = Problem(quiz_curve)
  leap = newton.follow(problem, 1.5)
  expect remark(problem, leap, 1).contains("a long way")
  expect remark(problem, leap, 2).contains("a fifth")
  expect remark(problem, newton.follow(problem, 0.2), 3).contains("two steps ago")
}

// The reason for a guarded step.

test "a tangent that lands right on a wall isn't said to leave the bracket" {
  // The tangent of x² − 2 at 1 meets the axis at 1.5.
  problem = Problem(square_minus_two)
  reasons = [1.4999, 1.5, 1.5001].map(high => {
    guarded_step(problem, safeguard.follow_guarded(problem, Bracket { low: 0.5, high }, 1.0), 1)
  })

  expect reasons == [
    "The bracket is 0.500 wide. The tangent at x₀ would leave it, so the step goes to the middle.",
    "The bracket is 0.500 wide. The tangent at x₀ would land right on a wall, so the step goes to the middle.",
    "The bracket is 0.500 wide. The tangent at x₀ lands inside it, so it’s followed.",
  ]
}

test "a tangent that's too slow is explained" {
  // On x³ the steps from 3 would be 1 and then 2/3.
  problem = Problem(pegged([0, 0, 0]))
  expect guarded_step(
    problem,
    safeguard.follow_guarded(problem, Bracket { low: -1.0, high: 3.0 }, 3.0),
    2,
  )
    == "The bracket is 3.00 wide. The tangent at x₁ would go more than half as far as the last step, "
      + "which is too slow, so the step goes to the middle."
}

test "a stretched step is said to leave the bracket, and not its tangent, which crosses inside" {
  problem = Problem(square_minus_two, multiplier: 2)
  reasons = [1.0, 0.0].map(x => {
    guarded_step(problem, safeguard.follow_guarded(problem, Bracket { low: 0.0, high: 1.9 }, x), 1)
  })

  expect reasons == [
    "The bracket is 0.900 wide. Stretched 2×, the step from the tangent at x₀ would leave it, so the step goes to the middle.",
    "The bracket is 1.90 wide. The tangent at x₀ is flat and has no crossing, so the step goes to the middle.",
  ]
}

// The advice about walls that are refused.

// Tries every pair of walls, as a reader who takes the advice might.
fn check_advice(curve: Curve, digits: ToleranceDigits) {
  problem = Problem(curve, Stopping { digits })
  var can_trap = false, refused: Bracket? = none
  for left in -wall_limit..wall_limit {
    for right in left + 1..=wall_limit {
      bracket = Walls { left, right }.bracket()
      refusal = safeguard.refusal_of(problem, bracket)
      if refusal is none { can_trap = true }
      if refusal == :same_side { refused = bracket }
    }
  }

  words = refusal_text(problem, refused else panic("some walls trap nothing"), :same_side)
  expect words.contains("Drag a wall") == can_trap
}

test "the reader is told to drag a wall just when some walls would be accepted" (
  shape: Pegged,
  digits: ToleranceDigits,
) {
  check_advice(:pegged(shape), digits)
}

// Few drawn curves cross the axis only where no walls can trap it.
test "the advice to drag a wall is right where roots are close together, or far out" (
  peg: Peg,
  lift: Lift,
) {
  check_advice(pegged([peg, min(peg + 1, 20)]), 12)
  check_advice(pegged([20, 20, 20], lift: lift), 12)
}

test "the advice to drag a wall is right on any typed curve" (
  sketch: Sketch,
  digits: ToleranceDigits,
) {
  check_advice(sketch.curve() else return, digits)
}
