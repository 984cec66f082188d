// The controls and drawings that each chapter with the reader's own curve has.
import ./guess { Guess }
import ./lab
import ./notation
import ./range { Range }
import ./shapes { Shape }
import ./trail { Trail }

pub view ShapePicker() {
  <div class="choices shapes" role="group" aria-label="Ready-made curves">
    for shape in Shape.all {
      <button class="small" aria-pressed={lab.curve == shape.curve} on.click={lab.choose(shape)}>
        {shape.label}
      </button>
    }
  </div>
}

pub view MethodControls() {
  <div class="method-controls">
    <label class="tolerance">
      <span>"Tolerance " <b>{notation.power_of_ten(-lab.stopping.digits)}</b></span>
      <Range
        label="Digits of tolerance"
        setting={lab.stopping.digits}
        low={3}
        high={12}
        on.change={lab.set_tolerance(value)}
      />
    </label>
    <p class="hint">"Success needs x that close to a root, and f(x) that close to zero."</p>
    <label>
      <span>"Step limit " <b>"{lab.stopping.step_limit}"</b></span>
      <Range
        label="Step limit"
        setting={lab.stopping.step_limit}
        low={1}
        high={100}
        on.change={lab.set_step_limit(value)}
      />
    </label>
    <label>
      <span>"Step multiplier " <b>"{lab.multiplier}"</b></span>
      <Range
        label="Step multiplier"
        setting={lab.multiplier}
        low={1}
        high={5}
        on.change={lab.set_multiplier(value)}
      />
    </label>
    <p class="hint">
      "The multiplier stretches each tangent’s step. To end the crawl, try 2 at a double root, or 3 at a triple."
    </p>
  </div>
}

// The plain method's run, and the guess that it starts from.
pub view PlainRun() {
  <Trail
    class={trail.tone_of(lab.run)}
    problem={lab.problem}
    run={lab.run}
    frame={lab.frame}
    progress={F64(lab.run.steps())}
  />
  <Guess
    curve={lab.curve}
    frame={lab.frame}
    guess={lab.guess}
    on.change={lab.drag_guess(value)}
    on.settle={lab.settle_guess()}
    on.cancel={lab.cancel_guess()}
  />
}
