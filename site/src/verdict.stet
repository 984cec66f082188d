// Says in words how a run ended.
import ./curve { Curve }
import ./exact_checks
import ./newton { Run }
import ./notation { fixed, most_places, root_letter, rough, x_name }
import ./numeral { Numeral }
import ./printed
import ./problem { Problem }

pub data Verdict { headline: Text, detail: Text }

// A run has strayed if it went this much further from its root than it began.
const straying = 1.5

// Points that are nearer than this are one point. On drawn curves with no stretch, rounding parts a
// cycle's laps by less than 1e-13, and its true points are at least 1e-4 apart.
const same_point = 1e-9

pub fn tolerance_text(problem: Problem) -> Text { notation.power_of_ten(-problem.stopping.digits) }

pub table multiplicity_word(multiplicity: Int) -> Str {
  1    => "simple"
  2    => "double"
  3    => "triple"
  4    => "quadruple"
  else => "quintuple"
}

pub fn root_name(problem: Problem, index: Size) -> Text {
  multiplicity = problem.roots[index].multiplicity
  kind = if multiplicity == 1 { "" } else { "{multiplicity_word(multiplicity)} " }
  "{kind}root {root_letter(index)}"
}

pub fn verdict_of(problem: Problem, run: Run) -> Verdict {
  match run.outcome {
    :root(index) => arrival(problem, run, index)
    :cycle(period) => bounce(problem, run, period)
    :flat => stall(problem, run)
    :runaway => Verdict {
      headline: "Runs away",
      detail: "After {run.steps().with_noun("step", "steps")}, x is out at about {rough(run.end())}. "
        + "From there the tangent wouldn’t meet the axis within a billion units, so the method stops.",
    }
    :undecided => Verdict {
      headline: "Undecided after {run.steps().with_noun("step", "steps")}",
      detail: "The step limit ran out before x passed the tolerance of {tolerance_text(problem)}."
        + (if problem.roots.is_empty() { " This curve has no real root to find." } else { "" }),
    }
  }
}

// Between walls a run can't be said to leap or stray, and it only fails by running out of steps.
pub fn guarded_verdict(problem: Problem, run: Run) -> Verdict {
  :root(index) = run.outcome else {
    words = verdict_of(problem, run)
    return Verdict {
      ..words,
      detail: "{words.detail} A root is still trapped, so raise the step limit.",
    }
  }

  Verdict {
    headline: "Reaches {root_name(problem, index)}",
    detail: success_text(problem, run, index),
  }
}

fn success_text(problem: Problem, run: Run, index: Size) -> Text {
  // The x that the reader is given is the very text that was checked.
  spec root = problem.roots[index]
  claim printed.passing_text(problem.curve, root, problem.stopping.digits, run.end())
      is some(passing)
    and result.ends_with("x = {passing} passes the tolerance of {tolerance_text(problem)}.")

  x = printed.passing_text(problem.curve, problem.roots[index], problem.stopping.digits, run.end())
    else panic("a success has a rounding that passes")
  "After {run.steps().with_noun("step", "steps")}, x = {x} "
    + "passes the tolerance of {tolerance_text(problem)}."
}

fn arrival(problem: Problem, run: Run, index: Size) -> Verdict {
  name = root_name(problem, index)
  detail = success_text(problem, run, index)
  if run.steps() == 0 { return Verdict { headline: "Starts on {name}", detail } }

  (start, root) = (run.points[0], problem.roots[index].x)
  nearest = problem.nearest_root(start) else index

  // The margin keeps rounding from breaking a tie.
  if (start - problem.roots[nearest].x).abs() < (start - root).abs() - 1e-9 {
    return Verdict {
      headline: "Leaps to {name}",
      detail: "It began nearer to root {root_letter(nearest)}. {detail}",
    }
  }

  has_strayed = run.points.any(x => (x - root).abs() > (start - root).abs() + straying)
  Verdict {
    headline: if has_strayed { "Strays, then returns to {name}" } else { "Homes in on {name}" },
    detail,
  }
}

// Rounding can take several laps to bring x back exactly, so the period may be a multiple of the
// lap.
fn bounce(problem: Problem, run: Run, period: Int) -> Verdict {
  // A stretched step can hop across a root and back, between two points that are very close.
  var lap = if problem.multiplier > 1 { min(2, period) } else { 1 }
  while lap < period and (run.points[run.steps() - lap] - run.end()).abs() > same_point { lap += 1 }
  Verdict {
    headline: "Bounces forever",
    detail: "{x_name(run.steps())} is exactly {x_name(run.steps() - period)} again, so it goes round "
      + "the same {lap.with_noun("point", "points")} without end."
      + (if lap < period { " Only rounding tells one lap from the next." } else { "" }),
  }
}

// x rounded to the fewest places at which it's the same point and its tangent is still flat, and no
// fewer than two. A typed curve's flat spots can be very close, so a rounding that's at another
// height is on the wrong one.
fn flat_text(curve: Curve, x: F64) -> Text {
  height = curve.height(x)
  for places in 2..most_places {
    rounded = x.to_fixed(places).to_float() else panic("it's printed in digits")
    if (rounded - x).abs() > same_point { continue }
    (tangent, text) = (curve.tangent(rounded), fixed(x, places))
    is_flat =
      newton.crossing(tangent) is none or exact_checks.is_level(curve, Numeral.of_printed(text))
    if is_flat and tangent.height.is_near(height, height.abs() * 1e-6) { return text }
  }

  fixed(x, most_places)
}

fn stall(problem: Problem, run: Run) -> Verdict {
  height = problem.curve.height(run.end())
  place = "{rough(height.abs())} {if height < 0.0 { "below" } else { "above" }} the axis"
  x = flat_text(problem.curve, run.end())
  reason = if exact_checks.is_level(problem.curve, Numeral.of_printed(x)) {
    "runs level, {place}, so there’s no crossing to follow. The method stops rather than divide by a "
      + "slope of zero."
  } else {
    "is too shallow to meet the axis within a billion units, so the method stops, {place}."
  }

  Verdict {
    headline: "Stalls on a flat tangent",
    detail: "At {x_name(run.steps())} = {x} the tangent {reason}",
  }
}
