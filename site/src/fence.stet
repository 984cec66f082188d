// The state of the chapter on the bracket.
import ./curve { Curve }
import ./lab
import ./newton
import ./safeguard
import ./start
import ./walls { Wall, Walls }

// The reader's walls last until the curve changes, and her place in the steps until the run does.
var moved: (Curve, Walls)? = none
var paused: (newton.Run, Size)? = none

// `moved` as it was when the last drag ended.
var settled: (Curve, Walls)? = none

pub live suggestion = walls.suggested(lab.problem)

pub live current = if @moved is some((shape, own)) and shape == lab.curve {
  own
} else {
  @suggestion else Walls { left: -25, right: 25 }
}

pub live refusal = safeguard.refusal_of(lab.problem, @current.bracket())

// Both methods start from the shared guess, or from the nearer wall if it's outside them.
pub live guess = @current.confine(lab.guess)
pub live plain = newton.follow(lab.problem, start.x_of(@guess))
pub live guarded = safeguard.follow_guarded(lab.problem, @current.bracket(), start.x_of(@guess))

// How many of the guarded steps are drawn.
pub live shown: Size = if @paused is some((run, step)) and run == @guarded.run {
  step
} else {
  @guarded.steps.size
}

pub fn show_step(step: Int) { @paused = (@guarded.run, step.clamp(0, @guarded.steps.size)) }

// A wall stops a tenth short of the other.
pub fn move_left(to: Wall) {
  @moved = (lab.curve, Walls { ..@current, left: min(to, @current.right - 1) })
}

pub fn move_right(to: Wall) {
  @moved = (lab.curve, Walls { ..@current, right: max(to, @current.left + 1) })
}

pub fn settle() { @settled = @moved }

// A wall whose drag is canceled goes back to where it `stood`, even if another finger has since let
// go of the other wall, and settled both.
pub fn put_back_left(stood: Wall) {
  @moved = @settled
  if @current.left != stood { move_left(stood) }
  settle()
}

pub fn put_back_right(stood: Wall) {
  @moved = @settled
  if @current.right != stood { move_right(stood) }
  settle()
}

pub fn take_suggestion() { (@moved, @settled) = (none, none) }

pub fn pick_worst_start() { lab.place(walls.worst_start(lab.problem, @current)) }
