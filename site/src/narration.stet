// What the reader is told along the way: about each step that she scrolls through in chapter 1, and
// about the walls in chapter 4, with the reason for each guarded step and for any refusal.
import ./newton { Run }
import ./notation { root_letter, rough, x_name }
import ./problem { Problem, most_digits }
import ./safeguard { Bracket, GuardedRun, Refusal }
import ./walls { suggested }

// The numbers that make up one step.
pub fn arithmetic(problem: Problem, run: Run, step: Size) -> Text {
  require 1 <= step <= run.steps()

  tangent = problem.curve.tangent(run.points[step - 1])
  shift = run.points[step] - tangent.x
  "At {x_name(step - 1)} the height is {rough(tangent.height)} and the slope is {rough(tangent.slope)}, "
    + "so the tangent meets the axis {rough(shift.abs())} to the {if shift < 0.0 { "left" } else { "right" }}."
}

// The most telling thing about one step.
pub fn remark(problem: Problem, run: Run, step: Size) -> Str {
  require 1 <= step <= run.steps()

  (from, to) = (run.points[step - 1], run.points[step])
  (before, after) = (problem.correct_digits(from), problem.correct_digits(to))
  length = (to - from).abs()
  if after == most_digits {
    return "That’s every digit that the computer’s numbers can hold."
  }

  if before >= 4 {
    return "This close up, curve and tangent are one line. The error is squared again."
  }

  if before >= 2 {
    return "Magnified, the curve is almost straight, so the tangent can hardly miss."
  }

  if before == 1 and after > 1 {
    return "The error is roughly squared, so the correct digits double."
  }

  if after >= 1 { return "A root is within reach. Watch the digits now." }
  if step >= 2 and (to - run.points[step - 2]).abs() < 0.1 * length {
    return "That’s about where it was two steps ago."
  }

  if from.abs() > 4.0 {
    return "Out here each step wins back only about a fifth of the way."
  }

  if length > 1.5 {
    return "The slope is shallow for such a height, so the tangent goes a long way."
  }

  "No digit is right yet. From here, the tangent is only a rough guide to the curve."
}

// Why the guarded method took a step. Step 0 is the start.
pub fn guarded_step(problem: Problem, guarded: GuardedRun, number: Size) -> Text {
  require number <= guarded.steps.size

  if number == 0 { return "This is the start. Slide on to see each choice." }
  step = guarded.steps[number - 1]
  reason = match step.move {
    :tangent => "lands inside it, so it’s followed"
    :too_flat => "is flat and has no crossing, so the step goes to the middle"
    :too_far => "would leave it, so the step goes to the middle"
    :on_wall => "would land right on a wall, so the step goes to the middle"
    :too_slow => "would go more than half as far as the last step, which is too slow, so the step goes to the middle"
  }

  // The walls judge the stretched step, and its tangent may cross somewhere else.
  tangent = "tangent at {x_name(number - 1)}"
  subject = if problem.multiplier == 1 or step.move == :too_flat {
    "The {tangent}"
  } else {
    "Stretched {problem.multiplier}×, the step from the {tangent}"
  }

  "The bracket is {rough(step.bracket.high - step.bracket.low)} wide. {subject} {reason}."
}

pub fn refusal_text(problem: Problem, walls: Bracket, refusal: Refusal) -> Text {
  if refusal is :wall_on_root(index) {
    return "A wall is standing on root {root_letter(index)}, where the curve is neither above nor below the axis. Move it off."
  }

  side = if problem.curve.height(walls.low) < 0.0 { "below" } else { "above" }
  advice = if problem.roots.is_empty() {
    "This curve has no root to trap."
  } else if problem.roots.all(root => root.multiplicity % 2 == 0) {
    "This curve touches the axis without crossing it, and no bracket can catch that."
  } else if suggested(problem) is none {
    "Moving them won’t help. Walls stand on tenths from −3 to 3, and this curve’s crossings are too "
      + "close together or too far out for them."
  } else {
    "Drag a wall past a place where the curve crosses."
  }

  "The curve is {side} the axis at both walls, so nothing says that a root lies between them. {advice}"
}
