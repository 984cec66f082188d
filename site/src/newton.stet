// Newton's method: follow the tangent to the axis, and start again from there.
import ./curve { Tangent }
import ./point { Point }
import ./problem { Multiplier, Problem }

// A tangent that wouldn't meet the axis within this distance counts as flat. A point such as 0.3
// isn't exact as a float, so if a step lands on a flat spot there, the slope is tiny and not quite
// zero.
pub const horizon = 1e9

// No curve has a flat spot this far from zero. If the horizon stops a run out here, it has run
// away.
const far_out = 1e6

pub type Outcome = root(index: Size) | cycle(period: Int) | flat | runaway | undecided

// `points` has the start, and then where each step landed.
pub data Run { points: List<F64>, outcome: Outcome } where points.size > 0

pub fn Run.steps(self) -> Size { @points.size - 1 }
pub fn Run.end(self) -> F64 { @points[@points.size - 1] }

// One of `points`, as it's judged.
pub fn Run.point(self, step: Size) -> Point {
  Point.as_written(@points[0]).along_run(@points[step])
}

fn divide(dividend: F64, divisor: F64) -> F64 {
  proved require divisor != 0.0

  dividend / divisor
}

// Where a step along a tangent lands, or none if it's flat. Nothing else divides by a slope.
pub fn landing(tangent: Tangent, multiplier: Multiplier) -> F64? {
  claim if tangent.slope == 0.0 { result is none }
  claim (result is not none) == (tangent.height.abs() < tangent.slope.abs() * horizon)
  claim if result is some(x) {
    identical(x, tangent.x - F64(multiplier) * (tangent.height / tangent.slope))
  }

  if not (tangent.height.abs() < tangent.slope.abs() * horizon) { return none }
  tangent.x - F64(multiplier) * divide(tangent.height, tangent.slope)
}

// Where a tangent meets the axis, or none if it's flat.
pub fn crossing(tangent: Tangent) -> F64? {
  // A multiplier of 1 gives Newton's own step, to the last bit.
  claim identical(result, landing(tangent, 1))
  claim if result is some(x) { identical(x, tangent.x - tangent.height / tangent.slope) }

  // No multiplier makes a tangent flat, or stops it from being so.
  claim every multiplier: Multiplier { (landing(tangent, multiplier) is none) == (result is none) }

  prove identical(1.0 * (tangent.height / tangent.slope), tangent.height / tangent.slope)
  landing(tangent, 1)
}

// How many steps ago the last point was visited before. Only an exact repeat counts, since that
// alone shows that the steps will go round for ever.
fn period_of(points: [F64]) -> Int? {
  require points.size > 0
  claim if result is some(period) {
    0 < period < points.size and points[points.size - 1 - period] == points[points.size - 1]
  }

  claim if result is none { not points[..points.size - 1].has(points[points.size - 1]) }

  last = points.size - 1
  last - (try points[..last].find(points[last]))
}

// Whether rounding alone has brought x₂ back to the guess. That isn't a repeat, so the run goes on.
fn is_false_return(problem: Problem, first: Point, points: [F64]) -> Bool {
  points.size == 3
    and points[2] == first.x
    and first.guess is not none
    and not problem.comes_back(first)
}

// What each outcome tells the reader about a run.
pub spec fn is_justified(problem: Problem, run: Run) -> Bool {
  end = run.point(run.steps())
  match run.outcome {
    :root(index) => problem.passes(end, index)
    :cycle(period) => 0 < period <= run.steps() and run.points[run.steps() - period] == run.end()
    :flat => crossing(problem.tangent(end)) is none and not (run.end().abs() > 1e6)
    :runaway => crossing(problem.tangent(end)) is none and run.end().abs() > 1e6
    :undecided => run.steps() == problem.stopping.step_limit
  }
}

// No earlier point is the same as point i, unless that's an x₂ which only rounding brought back.
spec fn is_new(problem: Problem, points: [F64], i: Size) -> Bool {
  require i < points.size

  first = Point.as_written(points[0])
  not points[..i].has(points[i])
    or (i == 2
      and points[2] == points[0]
      and first.guess is not none
      and not problem.comes_back(first))
}

pub fn follow(problem: Problem, start: F64) -> Run {
  spec origin = Point.as_written(start)
  claim terminates
  claim is_justified(problem, result)
  claim identical(result.points[0], start) and result.steps() <= problem.stopping.step_limit
  claim every i in 0..result.steps() {
    landing(problem.tangent(result.point(i)), problem.multiplier) is some(next)
      and identical(
        result.points[i + 1],
        if i == 1 and problem.comes_back(origin) { start } else { next },
      )
  }

  // A guess that's exactly on a flat spot takes no step.
  claim if problem.is_level_guess(origin) {
    result.steps() == 0 and result.outcome is :root(_) | :flat
  }

  // A run that gets as far as x₂ ends there as a cycle just when exact steps from its guess would.
  claim if result.steps() >= 2 and origin.guess is not none {
    (result.outcome == :cycle(2) and result.steps() == 2) == problem.comes_back(origin)
  }

  // A success is never missed, or stepped past.
  claim every i in 0..result.steps() { problem.root_reached(result.point(i)) is none }
  claim (result.outcome is :root(_))
    == (problem.root_reached(result.point(result.steps())) is not none)

  // Nor is a repeat or a flat tangent, so a run is undecided only if nothing else happened.
  claim every i in 0..result.steps() { is_new(problem, result.points, i) }
  claim if result.outcome is :flat | :runaway | :undecided {
    is_new(problem, result.points, result.steps())
  }

  claim if result.outcome is :undecided {
    crossing(problem.tangent(result.point(result.steps()))) is not none
  }

  first = Point.as_written(start)
  var points: List<F64> = [start]
  loop {
    point = first.along_run(points[points.size - 1])
    if problem.root_reached(point) is some(index) { return Run { points, outcome: :root(index) } }

    if period_of(points) is some(period) and not is_false_return(problem, first, points) {
      return Run { points, outcome: :cycle(period) }
    }

    next = landing(problem.tangent(point), problem.multiplier)
      else return Run { points, outcome: if point.x.abs() > far_out { :runaway } else { :flat } }
    if points.size > problem.stopping.step_limit { return Run { points, outcome: :undecided } }

    // A cycle can magnify the rounding of its guess, until the run leaves it.
    points.push(if points.size == 2 and problem.comes_back(first) { start } else { next })
  }
}
