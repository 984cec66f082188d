// The starting guess on a plot: a bead on the curve, and a tag under the axis.
import ./curve { Curve }
import ./frame { Frame }
import ./notation { guess_text }
import ./slider { Scale, Slider }
import ./start { Start }

const scale = Scale { from: -start.limit, to: start.limit, step: start.hundredth }

// If it `is_surface`, a press anywhere on the plot moves the guess. Its handlers are a Slider's.
pub view Guess(
  curve: Curve,
  frame: Frame,
  guess: Start,
  is_surface: Bool = true,
  on.change: Start,
  on.settle,
  on.cancel,
) {
  live bead = frame.spot(start.x_of(guess), curve.height(start.x_of(guess)))

  <Slider
    label="Starting guess"
    value={guess}
    value_text={guess_text(guess)}
    low={-start.limit}
    high={start.limit}
    scale={scale}
    is_surface={is_surface}
    on.change={on.change(start.limited(value))}
    on.settle={on.settle()}
    on.cancel={on.cancel()}
  >
    <span class="thread" style.left="{@bead.across}%" style.top="{frame.down(0.0)}%"></span>
    if @bead.is_in_view() {
      <span class="knob bead" style.left="{@bead.across}%" style.top="{@bead.down}%"></span>
    }
    <span class="knob tag" style.--across="{@bead.across}%">"x₀ = {guess_text(guess)}"</span>
  </Slider>
}
