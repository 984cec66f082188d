// The curve, the guess, the stopping rule and the multiplier that the last three chapters share.
import extra/undo
import ./curve { Curve, Lift, Peg, Pegged, fewest_pegs, most_pegs }
import ./draggable { Draggable }
import ./lenses { Ladder, Depth }
import ./newton
import ./problem { Multiplier, Problem, StepLimit, Stopping, ToleranceDigits }
import ./setup { Setup }
import ./shapes { Shape }
import ./start { Start }

// The guess, and the strips that are aimed at it.
data Aim { guess: Start, ladder: Ladder }

const first_guess = Shape.four_roots.guess

var reader_curve = Draggable(Shape.four_roots.curve)
var aim = Draggable(Aim { guess: first_guess, ladder: lenses.ladder_around(first_guess) })
pub var stopping = Stopping {}
pub var multiplier: Multiplier = 1

pub live curve = @reader_curve.now
pub live settled_curve = @reader_curve.settled
pub live guess = @aim.now.guess
pub live settled_guess = @aim.settled.guess
pub live ladder = @aim.now.ladder

// A strip's slider stops at its ends, so the needle is on every strip.
tested claim @ladder.strips.all(strip => strip.first <= @guess <= strip.last())

pub live problem = Problem(@curve, @stopping, @multiplier)
pub live run = newton.follow(@problem, start.x_of(@guess))
pub live frame = shapes.frame_for(@curve)

// The curve as it was after the last step that can be undone. A whole drag is one step.
var recorded = Shape.four_roots.curve
var history = undo.History<Curve>.new()
pub live can_undo = @history.can_undo()

fn record_undo_step() {
  if @curve != @recorded { @history.record(@recorded) }
  @recorded = @curve
}

pub fn undo_change() {
  record_undo_step()
  @history.undo(edit @recorded)
  @reader_curve = Draggable(@recorded)
}

// A guess that's moved along a strip leaves that strip, and those above it, where they are.
pub fn drag_guess(moved: Start, depth: Depth = 0) {
  @aim.drag(Aim { guess: moved, ladder: lenses.aimed(@ladder, depth, moved) })
}

pub fn settle_guess() { @aim.settle() }
pub fn cancel_guess() { @aim.cancel() }

pub fn place(moved: Start) {
  drag_guess(moved)
  settle_guess()
}

pub fn replace_curve(take next: Curve) {
  @reader_curve = Draggable(next)
  record_undo_step()
}

pub fn choose(shape: Shape) {
  replace_curve(shape.curve)
  place(shape.guess)
}

pub live pegged: Pegged? = if @curve is :pegged(shape) { shape } else { none }

pub fn drag_peg(index: Size, place: Peg) {
  shape = @pegged else return
  @reader_curve.drag(:pegged(shape.with_peg(index, place)))
}

pub fn drag_rail(lift: Lift) {
  shape = @pegged else return
  @reader_curve.drag(:pegged(Pegged { ..shape, lift }))
}

// Each moves its own part of a pegged curve.
pub type Knob = peg(index: Size) | rail

pub fn settle_knob(knob: Knob) {
  @reader_curve.settle_part((from, onto) => carry(knob, from, onto))
  record_undo_step()
}

pub fn cancel_knob(knob: Knob) {
  @reader_curve.cancel_part((from, onto) => carry(knob, from, onto))
}

fn carry(knob: Knob, from: Curve, onto: Curve) -> Curve {
  (:pegged(source), :pegged(target)) = (from, onto) else return onto
  match knob {
    :peg(index) => :pegged(target.with_peg(index, source.pegs[index]))
    :rail => :pegged(Pegged { ..target, lift: source.lift })
  }
}

pub live can_add_peg = @pegged is some(shape) and shape.pegs.size < most_pegs
pub live can_remove_peg = @pegged is some(shape) and shape.pegs.size > fewest_pegs

pub fn add_peg() {
  shape = @pegged else return
  if not @can_add_peg { return }
  replace_curve(:pegged(Pegged { ..shape, pegs: shape.pegs + [shapes.roomiest_place(shape)] }))
}

pub fn remove_peg() {
  shape = @pegged else return
  if not @can_remove_peg { return }
  replace_curve(:pegged(Pegged { ..shape, pegs: shape.pegs[..shape.pegs.size - 1] }))
}

pub fn set_tolerance(digits: ToleranceDigits) { @stopping.digits = digits }
pub fn set_step_limit(limit: StepLimit) { @stopping.step_limit = limit }
pub fn set_multiplier(chosen: Multiplier) { @multiplier = chosen }

pub live current_setup = Setup {
  curve: @curve,
  guess: @guess,
  stopping: @stopping,
  multiplier: @multiplier,
}

pub fn load(shared: Setup) {
  (@reader_curve, @recorded) = (Draggable(shared.curve), shared.curve)
  (@stopping, @multiplier) = (shared.stopping, shared.multiplier)
  place(shared.guess)
}
