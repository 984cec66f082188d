// The state of the chapter in which the reader predicts where a guess will end up.
import ./curve { pegged }
import ./draggable { Draggable }
import ./film
import ./frame
import ./newton { Outcome }
import ./problem { Problem }
import ./start { Start }

pub const puzzle = Problem(pegged([-20, -9, 4, 10, 18], lift: -23))
const whole_curve = frame.overview(-6.0, 4.0)

pub table Challenge | label: Str | guess: Start {
  gentle            | "Gentle"   | -173_000
  sly               | "Sly"      | 150_000
  wicked            | "Wicked"   | 20_000
}

pub type Prediction = root(index: Size) | no_root

fn right_answer(outcome: Outcome) -> Prediction {
  if outcome is :root(index) { :root(index) } else { :no_root }
}

var knob = Draggable<Start>(Challenge.gentle.guess)
pub live guess = @knob.now
pub var prediction: Prediction? = none

// Whether each prediction so far was right.
pub var marks = List<Bool>()

// How many cards the reader has scrolled through.
var position = 0.0

pub live run = newton.follow(puzzle, start.x_of(@guess))
pub live scenes = film.scenes(puzzle.curve, @run, whole_curve)
pub live shot = film.shot_at(@scenes, @position)
pub live scene_number = @position.round().to_int_clamped(0, @scenes.size - 1)
pub live is_revealed = @scene_number == @scenes.size - 1
pub live magnification = whole_curve.width() / @shot.frame.width()

// A prediction is about one guess, so that stays put until the next round.
pub fn drag_guess(moved: Start) {
  if @prediction is none { @knob.drag(moved) }
}

pub fn settle_guess() { @knob.settle() }
pub fn cancel_guess() { @knob.cancel() }

pub fn place(moved: Start) {
  drag_guess(moved)
  settle_guess()
}

pub fn predict(choice: Prediction) {
  if @prediction is not none { return }
  settle_guess()
  @prediction = choice
  @marks.push(choice == right_answer(@run.outcome))
}

// Nothing is shown ahead of a prediction.
pub fn scroll_to(cards: F64) {
  @position = if @prediction is none { 0.0 } else { cards }
}

// If the guess was one of the challenges, the next round offers the one after it.
pub fn next_round() {
  @prediction = none
  @position = 0.0
  played = Challenge.all.find_where(challenge => challenge.guess == @guess) else return
  if Challenge.all.get(played + 1) is some(next) { place(next.guess) }
}
