// The opening figure, where one curve shows all the ways that a run can go.
import ./caption { Caption }
import ./curve { pegged }
import ./draggable { Draggable }
import ./frame
import ./guess { Guess }
import ./newton
import ./notation
import ./plot { Plot }
import ./problem { Problem }
import ./start { Start }
import ./trail { Trail }

const showpiece = Problem(pegged([-19, -8, -8, 10, 20], lift: 23))
const whole_curve = frame.overview(-3.5, 6.5)

table Example | label: Str | guess: Start {
  home        | "Home in"  | 70_000
  leap        | "Leap"     | -150_000
  bounce      | "Bounce"   | -40_000
  stall       | "Stall"    | -80_000
}

var knob = Draggable<Start>(Example.home.guess)
live guess = @knob.now
live run = newton.follow(showpiece, start.x_of(@guess))

// How many steps are drawn while the run is being played. Otherwise all of them are.
var playhead: F64? = none

// A run that's being dragged is drawn whole, but the play goes on in case the drag is canceled.
live progress = if @guess == @knob.settled and @playhead is some(steps) {
  steps
} else {
  F64(@run.steps())
}

// Each step is drawn a little faster than the last, so that a long run doesn't drag.
action play() {
  restart if running

  if Window.matches_media("(prefers-reduced-motion: reduce)") { return }
  @playhead = 0.0
  began = await Window.next_frame()
  while @playhead is some(steps) and steps < F64(@run.steps()) {
    seconds = (await Window.next_frame() - began) / 1000.0
    @playhead = seconds + 0.15 * seconds.powi(3)
  }

  @playhead = none
}

task opening { play() }

fn settle_guess() {
  play.stop()
  @playhead = none
  @knob.settle()
}

fn place(moved: Start) {
  @knob.drag(moved)
  settle_guess()
}

pub view Hero() {
  <header class="hero">
    <hgroup>
      <h1>"Where the Tangent Leads"</h1>
      <p>
        "To find where a curve hits zero, Newton’s method slides down the tangent, and does it again. "
        "It’s astonishingly fast, except when it isn’t. " <strong>"Drag the guess and see."</strong>
      </p>
    </hgroup>
    <figure class="sheet">
      <p class="formula">{notation.formula(showpiece.curve)}</p>
      <Plot problem={showpiece} frame={whole_curve}>
        <Trail
          class={trail.tone_of(@run)}
          problem={showpiece}
          run={@run}
          frame={whole_curve}
          progress={@progress}
        />
        <Guess
          curve={showpiece.curve}
          frame={whole_curve}
          guess={@guess}
          on.change={@knob.drag(value)}
          on.settle={settle_guess()}
          on.cancel={@knob.cancel()}
        />
      </Plot>
      <figcaption>
        <Caption problem={showpiece} run={@run}/>
        <div class="choices" role="group" aria-label="Show me a run">
          for example in Example.all {
            <button
              aria-pressed={@guess == example.guess}
              on.click={
                place(example.guess)
                play()
              }
            >
              {example.label}
            </button>
          }
        </div>
      </figcaption>
    </figure>
    <nav aria-label="Chapters">
      <a href="#predict">"1 · Call your shot ↓"</a>
      <a href="#reshape">"2 · Bend the curve"</a>
      <a href="#atlas">"3 · Try every start"</a>
      <a href="#bracket">"4 · Build two walls"</a>
    </nav>
  </header>
}
