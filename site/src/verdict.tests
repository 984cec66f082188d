import ./curve { Curve, Pegged, pegged }
import ./problem { Multiplier, Stopping }
import ./roots
import ./safeguard { Bracket }
import ./samples { Sketch, hard_curves, square_minus_two, trap_curve, typed_curve }
import ./shapes { Shape }
import ./start { Start }
import ./sturm { passes_by_hand }
import ./walls

fn verdict_from(
  curve: Curve,
  start: F64,
  stopping: Stopping = Stopping {},
  multiplier: Multiplier = 1,
) -> Verdict {
  problem = Problem(curve, stopping, multiplier)
  verdict_of(problem, newton.follow(problem, start))
}

test "typed curves give the textbook's runs" {
  for (text, guess, step_limit, words) in [
    ("x^3 - 2x + 2", 0.0, 60, "x₂ is exactly x₀ again, so it goes round the same 2 points"),
    ("x^3 - 2x - 5", 2.0, 60, "After 4 steps, x = 2.0945514815423 passes"),
    ("27x^3 - 27x^2 + 9x - 1", 1.0, 60, "The step limit ran out"),
    ("27x^3 - 27x^2 + 9x - 1", 1.0, 100, "After 68 steps, x = 0.333333333334 passes"),
    ("x^4 - 4x^2 + 4", 0.0, 60, "At x₀ = 0.00 the tangent runs level, 4.00 above the axis"),
    ("x^4 - 4x^2 + 4", 2.0, 60, "After 40 steps, x = 1.414213562374 passes"),
  ] {
    expect verdict_from(typed_curve(text), guess, Stopping { step_limit }).detail.starts_with(words)
  }
}

// A success, and the x that it gives.

test "a success gives its steps, its result and the tolerance" {
  expect verdict_from(square_minus_two, 1.0, Stopping { digits: 9 }) == Verdict {
    headline: "Homes in on root B",
    detail: "After 4 steps, x = 1.4142135624 passes the tolerance of 10⁻⁹.",
  }
}

test "the headline tells a leap from a detour" {
  expect verdict_from(trap_curve, -1.5).headline == "Leaps to root B"
  expect verdict_from(trap_curve, -1.5).detail.starts_with("It began nearer to root A.")
  expect verdict_from(trap_curve, -1.6).headline == "Strays, then returns to root A"
  expect verdict_from(pegged([3, 3]), 0.3).headline == "Starts on double root A"
}

test "it's the printed digits that have to pass, and not the float that's nearest to them" {
  // The float for −2.5630728185228 passes, but that number's own height is −1.0012×10⁻¹².
  expect verdict_from(pegged([-18, -17, -14, -11, -6], lift: 22), 1.2).detail
    .ends_with("After 8 steps, x = −2.56307281852275 passes the tolerance of 10⁻¹².")
}

test "a point that's a hair outside the tolerance isn't a success, so the run goes on" {
  // Each run's last point but one is within 10⁻¹² of the root's float, and not of the true root.
  // Nor is any rounding of it.
  expect verdict_from(pegged([-18, -10, 7, 15], lift: 10), 0.1341).detail
    .ends_with("After 41 steps, x = 1.162440474841 passes the tolerance of 10⁻¹².")
  expect verdict_from(pegged([-15, -15], lift: -2), 0.61206).detail
    .ends_with("After 7 steps, x = −1.052786404500 passes the tolerance of 10⁻¹².")
}

test "a point whose rounding is exactly on the edge is still a success" {
  // The float for 0.001 is a little more than a thousandth.
  expect verdict_from(pegged([0, 0]), 0.001, Stopping { digits: 3 }).detail
    == "After 0 steps, x = 0.001 passes the tolerance of 10⁻³."
}

test "a guess that's exactly on the edge passes where it stands" {
  expect verdict_from(pegged([5, 5, 5]), 0.501, Stopping { digits: 3 }).detail
    == "After 0 steps, x = 0.501 passes the tolerance of 10⁻³."
}

test "a guess on the edge of a typed curve's tolerance passes, with or without walls" {
  problem = Problem(typed_curve("x - 1"), Stopping { digits: 3 }, 3)
  for x in [0.999, 1.001] {
    detail = "After 0 steps, x = {x} passes the tolerance of 10⁻³."
    expect verdict_of(problem, newton.follow(problem, x))
      == Verdict { headline: "Starts on root A", detail }
    guarded = safeguard.follow_guarded(problem, Bracket { low: -2.5, high: 2.5 }, x).run
    expect guarded_verdict(problem, guarded).detail == detail
  }

  expect newton.follow(problem, 0.99899).outcome == :runaway
  expect verdict_from(typed_curve("0.5x - 0.25025"), 0.5015, Stopping { digits: 3 }).headline
    == "Starts on root A"
}

// Copies the x out of a success's words, and checks it as a reader would.
fn check_words(problem: Problem, run: Run, words: Verdict) {
  :root(index) = run.outcome else {
    expect not words.detail.contains("passes")
    return
  }

  (_, some(rest)) = words.detail.cut_text("x = ") else panic("a success gives its x")
  (number, _) = rest.cut_text(" passes the tolerance")
  (curve, digits) = (problem.curve, problem.stopping.digits)
  places = (number.cut('.').1 else "").size
  expect places >= digits and passes_by_hand(curve, index, digits, number)
  expect number.replace("−", "-").to_float() == run.end().to_fixed(places).to_float()
  for fewer in digits..places {
    expect not passes_by_hand(curve, index, digits, run.end().to_fixed(fewer))
  }
}

fn check_both_methods(problem: Problem, x: F64) {
  plain = newton.follow(problem, x)
  check_words(problem, plain, verdict_of(problem, plain))
  guarded = safeguard.follow_guarded(problem, Bracket { low: -3.0, high: 3.0 }, x).run
  check_words(problem, guarded, guarded_verdict(problem, guarded))
}

// Few runs come within a float or two of the tolerance's edge, so these start on each one there.
fn check_edges(problem: Problem) {
  for root in problem.roots {
    reach = problem.stopping.tolerance() / max(1.0, problem.curve.tangent(root.x).slope.abs())
    for edge in [root.x - reach, root.x + reach] {
      for x in [edge.nextafter(-4.0), edge, edge.nextafter(4.0)] { check_both_methods(problem, x) }
    }
  }
}

test "any x that's said to pass is the shortest rounding of the last point that does" (
  shape: Pegged,
  stopping: Stopping,
  guess: Start,
) {
  check_both_methods(Problem(:pegged(shape), stopping), start.x_of(guess))
}

test "an x that's said to pass does so on the ready-made curves, at every tolerance" {
  for shape in Shape.all {
    for digits in 3..=12 {
      problem = Problem(shape.curve, Stopping { digits, step_limit: 100 })
      for guess in -start.limit..=start.limit by 50_000 {
        check_both_methods(problem, start.x_of(guess))
      }
    }
  }
}

test "an x that's said to pass does so on any typed curve" (
  sketch: Sketch,
  stopping: Stopping,
  guess: Start,
) {
  problem = Problem(sketch.curve() else return, stopping)
  check_both_methods(problem, start.x_of(guess))
  check_edges(problem)
}

test "an x that's said to pass does so on the hardest typed curves, at every tolerance" {
  for curve in hard_curves() {
    for digits in 3..=12 {
      problem = Problem(curve, Stopping { digits, step_limit: 100 })
      check_edges(problem)
      for x in [-3.0, -0.00001, 0.0, 0.001, 1.0, 3.0] { check_both_methods(problem, x) }
    }
  }
}

test "an x that's said to pass does so at any multiplier" (
  shape: Pegged,
  sketch: Sketch,
  stopping: Stopping,
  multiplier: Multiplier,
  guess: Start,
) {
  check_both_methods(Problem(:pegged(shape), stopping, multiplier), start.x_of(guess))
  check_both_methods(Problem(sketch.curve() else return, stopping, multiplier), start.x_of(guess))
}

test "a success at the very edge of the tolerance has an x that passes" (
  shape: Pegged,
  stopping: Stopping,
) {
  check_edges(Problem(:pegged(shape), stopping))
}

// Distance is what counts where the slope is under 1, and few drawn curves have such a root.
test "a success at the very edge beside a shallow root has an x that passes, at every tolerance" {
  for peg in -20..=20 by 5 {
    for lift in -2..=0 {
      for digits in 3..=12 {
        check_edges(Problem(pegged([peg, peg], lift: lift), Stopping { digits }))
      }
    }
  }
}

// A stall on a flat tangent.

test "a flat tangent is explained" {
  expect verdict_from(pegged([-10, 10]), 0.0).detail
    .starts_with("At x₀ = 0.00 the tangent runs level, 1.00 below the axis")
}

test "a flat tangent is the same stall at every multiplier" {
  expect verdict_from(
    typed_curve("6x^5 - 15x^4 + 10x^3"),
    1.0,
    multiplier: each(1, 2, 3, 4, 5),
  ).detail.starts_with("At x₀ = 1.00 the tangent runs level, 1.00 above the axis")
}

test "a flat spot between two hundredths is given in full" {
  // The slope of x³(x − 0.5) is zero at 0.375. From 0.38 the method goes on to a root.
  expect verdict_from(pegged([0, 0, 0, 5]), 0.375).detail
    .starts_with("At x₀ = 0.375 the tangent runs level")
}

test "a flat spot isn't rounded onto another one, or onto a double root" {
  // Each of these is flat at 0 too, where the first has a root and the second is 10⁻⁵ high.
  expect verdict_from(typed_curve("x^3 - 0.0015x^2"), 0.001).detail
    .starts_with("At x₀ = 0.001 the tangent runs level, 5.00×10⁻¹⁰ below the axis")
  expect verdict_from(typed_curve("100x^3 - 0.6x^2 + 0.00001"), 0.004).detail
    .starts_with("At x₀ = 0.004 the tangent runs level, 6.80×10⁻⁶ above the axis")
}

test "a guess that's exactly on a flat spot stalls there, unless it passes" {
  curve = typed_curve("x^2 - 2.0002x + 1.0002")
  for multiplier in [1, 5] {
    words = verdict_from(curve, 1.0001, multiplier: multiplier)
    expect words.headline == "Stalls on a flat tangent"
    expect words.detail.starts_with(
      "At x₀ = 1.0001 the tangent runs level, 1.00×10⁻⁸ below the axis"
    )
  }

  expect verdict_from(curve, 1.0001, Stopping { digits: 3 }).headline.starts_with("Starts on root")
}

test "a tangent that's only shallow isn't called level, and is at the run's own x" {
  expect verdict_from(typed_curve("x^5 + 1"), 0.001) == Verdict {
    headline: "Stalls on a flat tangent",
    detail: "At x₀ = 0.001 the tangent is too shallow to meet the axis within a billion units, so the method stops, 1.00 above the axis.",
  }

  expect verdict_from(typed_curve("0.00001x^2 + 100"), 0.004).detail
    .starts_with("At x₀ = 0.004 the tangent is too shallow")
  expect verdict_from(typed_curve("x^2 + 0.09"), 0.3).detail
    .starts_with("At x₁ = 0.00 the tangent runs level")
}

// Whether a stall at x may be said to be at this number, going by its true height and slope.
fn may_stand_for(curve: Curve, number: Str, x: F64) -> Bool {
  rounded = number.replace("−", "-").to_float() else panic("it's a number")
  (height, slope) = sturm.true_tangent(curve, rounded)
  (rounded - x).abs() <= 1e-9
    and (height.abs() >= slope.abs() * 1e9 or sturm.is_level_by_hand(curve, number))
    and height.is_near(sturm.true_tangent(curve, x).0, height.abs() * 1e-6)
}

// Copies the x out of a stall's words, and checks it and them. Returns whether the run stalls.
fn check_stall(problem: Problem, first: F64) -> Bool {
  run = newton.follow(problem, first)
  if run.outcome != :flat { return false }
  detail = verdict_of(problem, run).detail
  (_, some(rest)) = detail.cut_text("At {x_name(run.steps())} = ") else panic("it gives its x")
  (number, _) = rest.cut(' ')
  places = (number.cut('.').1 else "").size
  expect places >= 2 and number == fixed(run.end(), places)
  expect may_stand_for(problem.curve, number, run.end())
  for fewer in 2..places {
    expect not may_stand_for(problem.curve, fixed(run.end(), fewer), run.end())
  }

  is_level = sturm.is_level_by_hand(problem.curve, number)
  expect detail.contains("level") == is_level and detail.contains("a slope of zero") == is_level
  expect detail.contains("too shallow to meet the axis within a billion units") == not is_level
  true
}

// Starts on each flat spot, and at guesses beside it, where a broad one is still too shallow.
fn check_stalls(curve: Curve) {
  problem = Problem(curve)
  for spot in roots.flat_spots(curve) {
    _ = check_stall(problem, spot)
    for gap in [-100, -1, 0, 7, 400] {
      _ = check_stall(problem, start.x_of(start.near(spot) + gap))
    }
  }
}

test "a stall's x is the shortest that's flat and at its point, and is level only if it truly is" (
  shape: Pegged,
  sketch: Sketch,
) {
  curve = Curve.pegged(shape)
  for spot in roots.flat_spots(curve) {
    run = newton.follow(Problem(curve), spot)
    expect run.steps() == 0 and run.outcome is :root(_) | :flat
  }

  check_stalls(curve)
  check_stalls(sketch.curve() else return)
}

test "a stall's x and its words are right on the hardest typed curves, and on broad flats" {
  for curve in hard_curves() { check_stalls(curve) }
  for text in ["x^5 + 1", "0.00001x^2 + 100", "0.00001x^4 + 100"] {
    for guess in [-1, 0, 30, 100] {
      expect check_stall(Problem(typed_curve(text)), start.x_of(guess))
    }
  }
}

// A cycle, and its count of points.

test "a guess that two exact steps lead back to bounces forever, whatever rounding would do" {
  for (text, guess, multiplier) in [
    ("x^3 - 5x", 1.0, 1),
    ("x^3 - 0.05x", 0.1, 1),
    ("x^3 - 2.45x", 0.7, 1),
    ("x^2 - 2", 0.3, 2),
  ] {
    expect verdict_from(typed_curve(text), guess, multiplier: multiplier) == Verdict {
      headline: "Bounces forever",
      detail: "x₂ is exactly x₀ again, so it goes round the same 2 points without end.",
    }
  }
}

test "the guesses on each side of an exact cycle's still reach their roots" {
  curve = typed_curve("x^3 - 0.05x")
  (inside, outside) = (verdict_from(curve, 0.09999), verdict_from(curve, 0.10001))
  expect inside.headline.ends_with("root B") and inside.detail.contains("After 8 steps")
  expect outside.headline.ends_with("root A") and outside.detail.contains("After 10 steps")
}

test "an x₂ that only rounding brings back to the guess isn't the repeat that's reported" {
  words = verdict_from(typed_curve("x^3 - 2x - 5"), 2.09455, multiplier: 2)
  expect words.headline == "Bounces forever" and words.detail.starts_with("x₃ is exactly x₁ again")
}

test "a cycle's points are counted once, though rounding takes two laps to repeat them" {
  // The points are −2.519, −1.741 and −0.543, whose last digit differs from one lap to the next.
  expect verdict_from(pegged([10, -13, -13], lift: -26), -1.74).detail
    .starts_with("x₅₆ is exactly x₅₀ again, so it goes round the same 3 points without end.")
}

test "a hop across a root and back has two points, however close they are" {
  // The root is 5×10⁻¹¹ left of this guess.
  expect verdict_from(typed_curve("x^2 - 1.00002"), 1.00001, multiplier: 2).detail
    == "x₂ is exactly x₀ again, so it goes round the same 2 points without end."
}

test "a bounce to far away has two points, though rounding parts its laps by more" {
  // In exact numbers this goes to −13,750.6 and back. It has too many places to be a guess, so
  // it's left to floats, as a cycle that's joined later would be, and the far point wobbles.
  expect verdict_from(pegged([5, -17]), -0.600088, multiplier: 2).detail
    .ends_with("the same 2 points without end. Only rounding tells one lap from the next.")
}

// Counts each cycle's points as a reader would, by their first few places in the table. Returns how
// many cycles there were.
fn check_cycles(curve: Curve) -> Int {
  problem = Problem(curve, Stopping { step_limit: 100 })
  var cycles = 0
  for guess in -start.limit..=start.limit by 5000 {
    run = newton.follow(problem, start.x_of(guess))
    :cycle(period) = run.outcome else continue
    seen = Set.of(run.points[run.steps() - period..].map(x => fixed(x, 7)))
    expect verdict_of(problem, run).detail.contains("the same {seen.size} points")
    cycles += 1
  }

  cycles
}

test "any cycle is said to have as many points as a reader can tell apart" (shape: Pegged) {
  curve = Curve.pegged(shape)
  _ = check_cycles(curve)
}

// Few drawn curves have a cycle. The first three here take several laps to repeat, and the last two
// have true points that are less than a hundredth apart.
test "a cycle's points are counted rightly if it's slow to repeat, or they're close together" {
  for curve in [
    pegged([15, 8, -18, -8, -9], lift: 12),
    pegged([-2, 10, 14, -15], lift: -12),
    pegged([20, 20, -2, -1, 17], lift: 24),
    pegged([16, 17, -6, -19, 3], lift: -29),
    pegged([10, -5, -6, -7, -9], lift: 13),
  ] {
    expect check_cycles(curve) > 0
  }
}

// A run that runs away, or runs out of steps.

test "a run that runs away gives its steps, and roughly where it is" {
  words = verdict_from(typed_curve("2x - 1"), 2.0, multiplier: 3)
  expect words.headline == "Runs away"
  expect words.detail.starts_with("After 30 steps, x is out at about 1.61×10⁹.")
}

test "an undecided run says when there was no root to find" {
  expect verdict_from(pegged([0, 0], lift: 10), 0.5) == Verdict {
    headline: "Undecided after 60 steps",
    detail: "The step limit ran out before x passed the tolerance of 10⁻¹². This curve has no real root to find.",
  }
}

test "between walls, any undecided run says to raise the step limit, and that does settle it" (
  shape: Pegged,
  stopping: Stopping,
  guess: Start,
) {
  curve = Curve.pegged(shape)
  problem = Problem(curve, stopping)
  bracket = (walls.suggested(problem) else return).bracket()
  run = safeguard.follow_guarded(problem, bracket, start.x_of(guess)).run
  is_advised = guarded_verdict(problem, run).detail.contains("raise the step limit")
  expect is_advised == (run.outcome is :undecided)

  patient = Problem(curve, Stopping { ..stopping, step_limit: 100 })
  expect safeguard.follow_guarded(patient, bracket, start.x_of(guess)).run.outcome is :root(_)
}
