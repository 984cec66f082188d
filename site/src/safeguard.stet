// Newton's method inside a bracket, which halves the bracket whenever the tangent can't be trusted.
import ./curve { Curve, Tangent }
import ./newton { Run, landing }
import ./point { Point }
import ./problem { Problem }

pub data Bracket { low: F64, high: F64 } where -10.0 <= low <= high <= 10.0

pub fn Bracket.holds(self, x: F64) -> Bool { @low <= x <= @high }

// The clamp means that the rule doesn't depend on how the average rounds.
fn Bracket.middle(self) -> F64 {
  claim @holds(result)
  claim if @width() > 1e-14 { @low < result < @high }

  ((@low + @high) / 2.0).clamp(@low, @high)
}

spec fn Bracket.width(self) -> F64 { @high - @low }

spec fn Bracket.is_halved_at(self, x: F64) -> Bool {
  x - @low <= @width() / 2.0 + 1e-14 and @high - x <= @width() / 2.0 + 1e-14
}

pub spec fn Bracket.is_inside(self, outer: Bracket) -> Bool {
  outer.low <= @low and @high <= outer.high
}

// The curve is below the axis at just one of the walls, so it has to meet the axis between them.
pub fn Bracket.traps_root(self, curve: Curve) -> Bool {
  (curve.height(@low) < 0.0) != (curve.height(@high) < 0.0)
}

// Why two walls can't be used.
pub type Refusal = wall_on_root(index: Size) | same_side

// A run can start from a wall, so each is judged as a guess there would be.
pub fn refusal_of(problem: Problem, walls: Bracket) -> Refusal? {
  spec on_root = problem.root_reached(Point.as_written(walls.low))
    else problem.root_reached(Point.as_written(walls.high))
  claim if on_root is some(index) { result == :wall_on_root(index) }
  claim if on_root is none {
    result == (if walls.traps_root(problem.curve) { none } else { :same_side })
  }

  claim if result is none { walls.traps_root(problem.curve) }

  // On a root, the sign of the height is only a matter of rounding.
  (low, high) = (Point.as_written(walls.low), Point.as_written(walls.high))
  if problem.root_reached(low) is some(index) { return :wall_on_root(index) }
  if problem.root_reached(high) is some(index) { return :wall_on_root(index) }
  if walls.traps_root(problem.curve) { none } else { :same_side }
}

// A step follows the tangent, or else goes to the middle of the bracket for one of four reasons.
pub type Move = tangent | too_flat | too_far | on_wall | too_slow

// Step i goes from the run's point i to the next, and has to land in `bracket`.
pub data Step { bracket: Bracket, move: Move }
pub data GuardedRun { run: Run, steps: List<Step> } where steps.size == run.points.size - 1

// What each move tells the reader about a tangent. The five cases don't overlap, so a good
// tangent is never turned down.
spec fn has_true_reason(step: Step, problem: Problem, tangent: Tangent, last_length: F64) -> Bool {
  next = landing(tangent, problem.multiplier) else return step.move == :too_flat
  is_inside = step.bracket.low < next < step.bracket.high
  is_slow = (next - tangent.x).abs() > last_length / 2.0
  match step.move {
    :tangent => is_inside and not is_slow
    :too_flat => false
    :too_far => not step.bracket.holds(next)
    :on_wall => next == step.bracket.low or next == step.bracket.high
    :too_slow => is_inside and is_slow
  }
}

// A step goes to the tangent's landing, stretch and all, or else to its bracket's middle.
spec fn lands_as_told(step: Step, problem: Problem, tangent: Tangent, next: F64) -> Bool {
  if step.move == :tangent {
    identical(landing(tangent, problem.multiplier), some(next))
  } else {
    (low, high) = (step.bracket.low, step.bracket.high)
    next == ((low + high) / 2.0).clamp(low, high)
  }
}

// One wall of `before` has moved in to x, and the other has stayed.
spec fn Bracket.is_cut_from(self, before: Bracket, x: F64) -> Bool {
  (@low == x and @high == before.high) or (@low == before.low and @high == x)
}

// How long the step to point i was. Nothing limits the first step.
spec fn length_before(points: [F64], i: Size) -> F64 {
  require i < points.size

  if i == 0 { F64.infinity() } else { (points[i] - points[i - 1]).abs() }
}

// Moves one wall in to x, keeping the root between the two.
fn narrowed(bracket: Bracket, curve: Curve, x: F64) -> Bracket {
  proved require bracket.holds(x)
  claim result.is_inside(bracket) and result.is_cut_from(bracket, x)
  claim if bracket.is_halved_at(x) { result.width() <= bracket.width() / 2.0 + 1e-14 }
  claim if bracket.traps_root(curve) { result.traps_root(curve) }

  if (curve.height(x) < 0.0) == (curve.height(bracket.low) < 0.0) {
    Bracket { low: x, high: bracket.high }
  } else {
    Bracket { low: bracket.low, high: x }
  }
}

// Chooses the step from a tangent's point. A tangent's step may be at most half as long as the step
// before, or the method could creep or bounce inside the bracket.
fn choose_step(
  problem: Problem,
  bracket: Bracket,
  tangent: Tangent,
  last_length: F64,
) -> (F64, Move) {
  claim bracket.holds(result.0)
  claim if bracket.width() > 1e-14 { bracket.low < result.0 < bracket.high }
  claim if result.1 != :tangent { bracket.is_halved_at(result.0) }
  claim has_true_reason(Step { bracket, move: result.1 }, problem, tangent, last_length)
  claim lands_as_told(Step { bracket, move: result.1 }, problem, tangent, result.0)

  middle = bracket.middle()
  next = landing(tangent, problem.multiplier) else return (middle, :too_flat)
  if not bracket.holds(next) { return (middle, :too_far) }
  if next == bracket.low or next == bracket.high { return (middle, :on_wall) }
  if (next - tangent.x).abs() > last_length / 2.0 { return (middle, :too_slow) }
  (next, :tangent)
}

// The root that a point has reached, unless that's beyond a wall. Only a wall that's refused for
// standing on a root lets it so near to one outside, but the rule shouldn't rest on that.
fn root_reached_within(problem: Problem, walls: Bracket, point: Point) -> Size? {
  claim if result is not none { result == problem.root_reached(point) }
  claim if problem.root_reached(point) is some(index) {
    (result is not none) == walls.holds(problem.roots[index].x)
  }

  index = try problem.root_reached(point)
  if walls.holds(problem.roots[index].x) { index } else { none }
}

// A start that's outside the walls is moved to the nearer one.
pub fn follow_guarded(problem: Problem, walls: Bracket, start: F64) -> GuardedRun {
  claim terminates
  claim every x in result.run.points { walls.holds(x) }
  claim if walls.holds(start) { result.run.points[0] == start }
  claim if start < walls.low { result.run.points[0] == walls.low }
  claim if start > walls.high { result.run.points[0] == walls.high }
  claim every i, step in result.steps {
    step.bracket.holds(result.run.points[i + 1])
      and step.bracket.is_inside(if i == 0 { walls } else { result.steps[i - 1].bracket })
  }

  claim if walls.traps_root(problem.curve) {
    every step in result.steps { step.bracket.traps_root(problem.curve) }
  }

  // Each step is just what the page says it is.
  claim every i, step in result.steps {
    step.bracket.is_cut_from(
      if i == 0 { walls } else { result.steps[i - 1].bracket },
      result.run.points[i],
    )
  }

  claim every i, step in result.steps {
    lands_as_told(step, problem, problem.tangent(result.run.point(i)), result.run.points[i + 1])
  }

  claim every i, step in result.steps {
    has_true_reason(
      step,
      problem,
      problem.tangent(result.run.point(i)),
      length_before(result.run.points, i),
    )
  }

  // From a guess that's exactly on a flat spot, it goes to the middle for that reason.
  claim if problem.is_level_guess(result.run.point(0)) and result.steps.size > 0 {
    result.steps[0].move == :too_flat
  }

  // It never stands still while there's room to move, and going to the middle does halve the
  // bracket.
  claim every i, step in result.steps {
    if step.bracket.width() > 1e-14 { result.run.points[i + 1] != result.run.points[i] }
  }

  claim every i in 1..result.steps.size {
    if result.steps[i - 1].move != :tangent {
      result.steps[i].bracket.width() <= result.steps[i - 1].bracket.width() / 2.0 + 1e-14
    }
  }

  // It only reports a root that's between the walls, and never misses one or steps past it.
  claim if result.run.outcome is :root(index) { walls.holds(problem.roots[index].x) }
  claim every i in 0..result.steps.size {
    root_reached_within(problem, walls, result.run.point(i)) is none
  }

  claim (result.run.outcome is :root(_))
    == (root_reached_within(problem, walls, result.run.point(result.steps.size)) is not none)

  claim newton.is_justified(problem, result.run) and result.run.outcome is :root(_) | :undecided
  claim result.steps.size <= problem.stopping.step_limit

  var x = if walls.holds(start) {
    start
  } else if start > walls.high {
    walls.high
  } else {
    walls.low
  }

  first = Point.as_written(x)
  var points: List<F64> = [x], steps = List<Step>()
  var bracket = walls, last_length = F64.infinity()
  loop {
    invariant points.size == steps.size + 1 and identical(points[steps.size], x)
    invariant identical(last_length, length_before(points, steps.size))
    invariant if steps.size > 0 and steps[steps.size - 1].move != :tangent {
      bracket.is_halved_at(x)
    }

    // Without this, the proof that each reason is true takes a long search.
    invariant every i, step in steps {
      has_true_reason(
        step,
        problem,
        problem.tangent(first.along_run(points[i])),
        length_before(points, i),
      )
    }

    // This is why no point is ever outside the walls.
    invariant bracket.holds(x) and bracket.is_inside(walls)
    invariant identical(
      bracket,
      if steps.is_empty() { walls } else { steps[steps.size - 1].bracket },
    )

    point = first.along_run(x)
    if root_reached_within(problem, walls, point) is some(index) {
      return GuardedRun { run: Run { points, outcome: :root(index) }, steps }
    }

    if steps.size == problem.stopping.step_limit {
      return GuardedRun { run: Run { points, outcome: :undecided }, steps }
    }

    bracket = narrowed(bracket, problem.curve, x)
    (next, move) = choose_step(problem, bracket, problem.tangent(point), last_length)
    steps.push(Step { bracket, move })
    points.push(next)
    last_length = (next - x).abs()
    x = next
  }
}
