import ./curve { Peg, Pegged, pegged }
import ./problem { Multiplier, Stopping, ToleranceDigits }
import ./samples { Sketch, hard_curves, square_minus_two, trap_curve, typed_curve }
import ./start { Start }
import ./sturm
import ./walls { Walls }

// Each step, and the reason for it.

test "a good start is left to Newton's method" {
  problem = Problem(square_minus_two)
  guarded = follow_guarded(problem, Bracket { low: 0.0, high: 3.0 }, 1.0)
  expect guarded.run == newton.follow(problem, 1.0)
  expect guarded.steps.all(step => step.move == :tangent)
}

test "a flat tangent, and one that leaves the bracket, give way to halving" {
  problem = Problem(square_minus_two)
  walls = Bracket { low: 0.0, high: 3.0 }
  from_flat = follow_guarded(problem, walls, 0.0)
  expect from_flat.steps[0] == Step { bracket: walls, move: :too_flat }
  expect from_flat.run.points[1] == 1.5

  // The tangent at 0.25 meets the axis at 4.125.
  from_shallow = follow_guarded(problem, walls, 0.25)
  expect from_shallow.steps[0] == Step { bracket: Bracket { low: 0.25, high: 3.0 }, move: :too_far }
  expect from_shallow.run.points[1] == 1.625
}

test "a tangent that creeps toward a triple root gives way to halving" {
  // On x³ each step is two thirds of the one before: 3, 2, and then 4/3 if it were allowed.
  guarded = follow_guarded(Problem(pegged([0, 0, 0])), Bracket { low: -1.0, high: 3.0 }, 3.0)
  expect guarded.run.points[..3] == [3.0, 2.0, 0.5]
  expect guarded.steps[1].move == :too_slow
}

test "a step along a tangent is stretched, and a step to the middle isn't" {
  problem = Problem(typed_curve("6x^5 - 15x^4 + 10x^3"), multiplier: 3)
  guarded = follow_guarded(problem, Bracket { low: -3.0, high: 3.0 }, 1.0)
  expect guarded.steps[..2].map(step => step.move) == [:too_flat, :tangent]
  expect guarded.run.points[1] == -1.0 and guarded.run.points[2].is_near(-0.225, 1e-15)
  expect guarded.run.outcome == :root(0) and guarded.run.steps() == 6
}

test "it's the stretched step that has to land inside the bracket" {
  // The tangent at 1 crosses at 1.5, and twice that step ends at 2.
  problem = Problem(square_minus_two, multiplier: 2)
  moves = [1.9, 2.0, 2.1].map(
    high => follow_guarded(problem, Bracket { low: 0.0, high }, 1.0).steps[0].move
  )
  expect moves == [:too_far, :on_wall, :tangent]
}

test "it's the stretched step that may be too slow" {
  // On x⁵ the doubled steps from 2.5 would be 1 and then 0.6, though that crossing is 0.3 away.
  problem = Problem(pegged([0, 0, 0, 0, 0]), multiplier: 2)
  guarded = follow_guarded(problem, Bracket { low: -1.0, high: 3.0 }, 2.5)
  expect guarded.run.points[..3] == [2.5, 1.5, 0.25] and guarded.steps[1].move == :too_slow
}

// The claims take heights and slopes on trust, and a stretched run goes much further out.
fn check_step(problem: Problem, from: F64, to: F64) {
  (height, slope) = sturm.true_tangent(problem.curve, from)
  length = F64(problem.multiplier) * height / slope
  expect to.is_near(from - length, 1e-14 * max(from.abs(), length.abs()))
}

fn check_steps(problem: Problem, guess: Start) {
  x = start.x_of(guess)
  plain = newton.follow(problem, x)
  for i in 0..plain.steps() {
    if i == 1 and sturm.comes_back_by_hand(problem.curve, problem.multiplier, guess) {
      expect plain.points[2] == x
    } else {
      check_step(problem, plain.points[i], plain.points[i + 1])
    }
  }

  guarded = follow_guarded(problem, Bracket { low: -3.0, high: 3.0 }, x)
  for i, step in guarded.steps {
    if step.move == :tangent {
      check_step(problem, guarded.run.points[i], guarded.run.points[i + 1])
    }
  }
}

test "each step along a tangent, plain or guarded, is m times the true height over the true slope" (
  shape: Pegged,
  sketch: Sketch,
  multiplier: Multiplier,
  guess: Start,
) {
  check_steps(Problem(:pegged(shape), multiplier: multiplier), guess)
  check_steps(Problem(sketch.curve() else return, multiplier: multiplier), guess)
}

// The walls.

test "walls are refused unless the curve changes sign between them" {
  problem = Problem(pegged([-10, 3, 3]))
  expect refusal_of(problem, Bracket { low: -2.0, high: 0.0 }) is none
  expect refusal_of(problem, Bracket { low: 0.0, high: 1.0 }) == :same_side
  expect refusal_of(problem, Bracket { low: 0.5, high: 0.5 }) == :same_side
  expect refusal_of(problem, Bracket { low: -2.0, high: 0.3 }) == :wall_on_root(1)
  expect refusal_of(problem, Bracket { low: -1.0, high: 2.0 }) == :wall_on_root(0)
}

test "a start outside the walls is moved to the nearer one" {
  walls = Bracket { low: 1.0, high: 2.0 }
  starts = [-5.0, 5.0].map(x => follow_guarded(Problem(square_minus_two), walls, x).run.points[0])
  expect starts == [1.0, 2.0]
}

test "a root just beyond a wall isn't reported, though the wall passes for it" {
  // √2 is 0.0002 to the left of this bracket, whose walls the page would refuse.
  problem = Problem(square_minus_two, Stopping { digits: 3 })
  walls = Bracket { low: 1.4144, high: 2.0 }
  expect refusal_of(problem, walls) == :wall_on_root(1)
  expect follow_guarded(problem, walls, 1.4144).run.outcome == :undecided
}

// Arriving at a root.

test "a start that bounces for ever is brought to a root" {
  guarded = follow_guarded(Problem(trap_curve), Bracket { low: -2.5, high: 0.5 }, -0.2)
  expect guarded.run.outcome == :root(0)
}

test "the step limit leaves a guarded run undecided" {
  problem = Problem(square_minus_two, Stopping { step_limit: 2 })
  run = follow_guarded(problem, Bracket { low: 0.0, high: 3.0 }, 1.0).run
  expect run.outcome == :undecided and run.steps() == 2
}

type Tenths = Int where -30 <= it <= 30

test "given 100 steps, every start finds a root between the walls" (
  shape: Pegged,
  one: Tenths,
  other: Tenths,
) {
  curve = Curve.pegged(shape)
  problem = Problem(curve, Stopping { step_limit: 100 })
  walls = Bracket { low: F64(min(one, other)) / 10.0, high: F64(max(one, other)) / 10.0 }
  if refusal_of(problem, walls) is not none { return }
  for tenths in min(one, other)..=max(one, other) {
    :root(index) =
      follow_guarded(problem, walls, F64(tenths) / 10.0).run.outcome else panic("it was undecided")
    expect walls.holds(problem.roots[index].x)
  }
}

// Tries Newton's own step, and one other multiplier that `offset` picks.
fn check_arrivals(curve: Curve, digits: ToleranceDigits, standing: Walls, offset: Size) {
  for multiplier in [1, 2 + offset % 4] {
    check_starts(Problem(curve, Stopping { digits, step_limit: 100 }, multiplier), standing, offset)
  }
}

// Tries both walls, the starts next to them, and 20 more that `offset` spreads between them.
fn check_starts(problem: Problem, standing: Walls, offset: Size) {
  bracket = standing.bracket()
  if refusal_of(problem, bracket) is not none { return }

  (first, last) = (standing.strip().first, standing.strip().last())
  gap = (last - first) / 20
  guesses =
    List.filled_by(20, i => first + i * gap + offset % gap) + [first, first + 1, last - 1, last]
  for guess in guesses {
    run = follow_guarded(problem, bracket, start.x_of(guess)).run
    expect run.outcome is :root(_)

    // No earlier point passed, even for a root beyond the walls.
    for step in 0..run.steps() { expect problem.root_reached(run.point(step)) is none }
  }
}

test "a guarded run arrives within 100 steps from any guess, at any tolerance" (
  shape: Pegged,
  digits: ToleranceDigits,
  standing: Walls,
  offset: u16,
) {
  curve = Curve.pegged(shape)
  check_arrivals(curve, digits, standing, offset)
  if walls.suggested(Problem(curve, Stopping { digits })) is some(suggested) {
    check_arrivals(curve, digits, suggested, offset)
  }
}

// These take the most steps, and few drawn curves have one.
test "a guarded run arrives at a multiple root, or with one in its way" (
  a: Peg,
  b: Peg,
  c: Peg,
  offset: u16,
) {
  stacks: List<List<Peg>> = [
    [a, a, a],
    [a, a, a, a, a],
    [a, a, a, b, b],
    [a, a, a, b, c],
    [a, a, a, a, b],
    [a, a, b, b, c],
  ]
  for pegs in stacks {
    check_arrivals(pegged(pegs), 12, Walls { left: -30, right: 30 }, offset)
  }
}

test "a guarded run arrives between any walls, on a curve whose roots nearly touch" {
  for left in -30..30 {
    for right in left + 1..=30 by 7 {
      for digits in [3, 12] {
        check_arrivals(pegged([-19, -17, -4, 7, 18], lift: 18), digits, Walls { left, right }, 777)
      }
    }
  }
}

test "a guarded run arrives on any typed curve" (
  sketch: Sketch,
  digits: ToleranceDigits,
  standing: Walls,
  offset: u16,
) {
  curve = sketch.curve() else return
  check_arrivals(curve, digits, standing, offset)
  if walls.suggested(Problem(curve, Stopping { digits })) is some(suggested) {
    check_arrivals(curve, digits, suggested, offset)
  }
}

test "a guarded run arrives on the hardest typed curves" (
  digits: ToleranceDigits,
  standing: Walls,
  offset: u16,
) {
  for curve in hard_curves() { check_arrivals(curve, digits, standing, offset) }
}
