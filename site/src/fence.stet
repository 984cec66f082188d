// The state of the chapter on the bracket.
import ./curve { Curve }
import ./draggable { Draggable }
import ./lab
import ./newton
import ./safeguard
import ./start
import ./walls { Side, Wall, Walls }

data Moved { curve: Curve, walls: Walls }

// The reader's walls last until the curve changes, and her place in the steps until the run does.
var moved = Draggable<Moved?>(none)
var paused: (newton.Run, Size)? = none

pub live suggestion = walls.suggested(lab.problem)
pub live current = standing(@moved.now)

fn standing(own: Moved?) -> Walls {
  if own is some(last) and last.curve == lab.curve { return last.walls }
  @suggestion else Walls { left: -25, right: 25 }
}

pub live refusal = safeguard.refusal_of(lab.problem, @current.bracket())

// Refused walls take the guess off the plot, so a finger that was dragging it would never be heard
// to lift. A Slider that has gone can't call `on.cancel`, so its drag is canceled here.
task cancel_hidden_guess {
  run while @refusal is not none

  lab.cancel_guess()
}

// Both methods start from the shared guess, or from the nearer wall if it's outside them.
pub live guess = @current.confine(lab.guess)
pub live plain = newton.follow(lab.problem, start.x_of(@guess))
pub live guarded = safeguard.follow_guarded(lab.problem, @current.bracket(), start.x_of(@guess))

// How many of the guarded steps are drawn.
pub live shown: Size = if @paused is some((run, step)) and run == @guarded.run {
  step
} else {
  @guarded.steps.size
}

pub fn show_step(step: Int) { @paused = (@guarded.run, step.clamp(0, @guarded.steps.size)) }

pub fn drag_wall(side: Side, to: Wall) {
  @moved.drag(Moved { curve: lab.curve, walls: @current.dragged(side, to) })
}

pub fn settle_wall(side: Side) { @moved.settle_part((from, onto) => carry(side, from, onto)) }
pub fn cancel_wall(side: Side) { @moved.cancel_part((from, onto) => carry(side, from, onto)) }

// If the other wall is the same in both, `from` is taken whole, so suggested walls stay suggested.
fn carry(side: Side, from: Moved?, onto: Moved?) -> Moved? {
  carried = standing(onto).placed(side, standing(from).at(side))
  if carried == standing(from) { from } else { Moved { curve: lab.curve, walls: carried } }
}

pub fn take_suggestion() { @moved = Draggable<Moved?>(none) }

pub fn pick_worst_start() { lab.place(walls.worst_start(lab.problem, @current)) }
