// Chapter 1. Cards scroll past a stage, which draws the step that's being read about.
import browser
import page
import ./caption { Caption }
import ./digits { Ledger }
import ./film
import ./guess { Guess }
import ./narration
import ./notation { guess_text, root_letter }
import ./plot { Plot, tone }
import ./quiz { Challenge, Prediction, puzzle }
import ./trail { Trail }

// How far below the reading line the middle of a card is, in pixels.
fn distance_to_card(number: Int) -> F64? {
  line = try page.rect("#reading-line")
  card = try page.rect("#card-{number}")
  card.y + card.height / 2.0 - line.y
}

task follow_scroll {
  run while quiz.prediction is not none

  loop {
    await Window.wait_for(["scroll", "resize"])
    middles =
      List.filled_by(quiz.scenes.size, i => distance_to_card(i)).filter_map(middle => middle)
    quiz.scroll_to(film.position_among(middles, 0.0))
  }
}

action go_to_card(number: Int, behavior: ScrollBehavior = :auto) {
  restart if running

  await next_draw()
  distance = distance_to_card(number) else return
  window.scroll_by(top: distance, behavior: behavior)
}

pub view Predict() {
  <section id="predict" class="chapter">
    <hgroup>
      <p class="kicker">"1 · Speed"</p>
      <h2>"Call your shot"</h2>
      <p>
        "Stand at a guess, go up or down to the curve, and follow the tangent to the axis. That’s the "
        "next guess: "
        <span class="math">"xₙ₊₁ = xₙ − f(xₙ) / f′(xₙ)"</span>
        ". A guess that’s within 0.001 of a root has three correct digits, and so on. Can you tell by eye where it will end?"
      </p>
    </hgroup>
    <div class="story">
      <Stage/>
      <ol class="cards">
        <li id="card-0"><Question/></li>
        if quiz.prediction is some(prediction) {
          for i in 1..quiz.scenes.size - 1 {
            <li id="card-{i}" class.resting={i != quiz.scene_number}>
              <StepCard step={quiz.scenes[i].step} previous={quiz.scenes[i - 1].step}/>
            </li>
          }
          <li id="card-{quiz.scenes.size - 1}"><Answer prediction={prediction}/></li>
        }
      </ol>
    </div>
    <div id="reading-line"></div>
  </section>
}

view Stage() {
  live shot = quiz.shot

  <figure class="sheet stage">
    <div class="stage-bar">
      <p class="formula">{notation.formula(puzzle.curve)}</p>
      <Magnification times={quiz.magnification}/>
    </div>
    <Plot problem={puzzle} frame={@shot.frame}>
      if quiz.prediction is not none {
        // The color of the destination would give it away.
        <Trail
          class={if quiz.is_revealed { trail.tone_of(quiz.run) } else { "tone-pending" }}
          problem={puzzle}
          run={quiz.run}
          frame={@shot.frame}
          progress={@shot.progress}
        />
      } else {
        <Guess
          curve={puzzle.curve}
          frame={@shot.frame}
          guess={quiz.guess}
          on.change={quiz.drag_guess(value)}
          on.settle={quiz.settle_guess()}
          on.cancel={quiz.cancel_guess()}
        />
      }
    </Plot>
    <Ledger
      problem={puzzle}
      run={quiz.run}
      step={@shot.progress.floor().to_int_clamped(0, quiz.run.steps())}
    />
    <div class="choices stepper" role="group" aria-label="Move through the steps">
      <p class="hint">"Correct digits are lit."</p>
      <button
        class="small"
        disabled={quiz.scene_number == 0}
        on.click={go_to_card(quiz.scene_number - 1)}
      >
        "Back"
      </button>
      <button
        class="small"
        disabled={quiz.prediction is none or quiz.is_revealed}
        on.click={go_to_card(quiz.scene_number + 1)}
      >
        "Next step"
      </button>
      <button
        class="small"
        disabled={quiz.prediction is none or quiz.is_revealed}
        on.click={go_to_card(quiz.scenes.size - 1)}
      >
        "Skip to the end"
      </button>
    </div>
  </figure>
}

view Magnification(times: F64) {
  if times > 1.5 {
    <span class="zoom">"magnified {times.round().to_int_clamped().with_commas()}×"</span>
  }
  if times < 1.0 / 1.5 {
    <span class="zoom">"shrunk {(1.0 / times).round().to_int_clamped().with_commas()}×"</span>
  }
}

fn label_of(prediction: Prediction) -> Text {
  if prediction is :root(index) { "Root {root_letter(index)}" } else { "No root" }
}

view Question() {
  live is_locked = quiz.prediction is not none
  live options =
    List.filled_by(puzzle.roots.size, index => Prediction.root(index)) + [Prediction.no_root]

  <div class="note">
    <h3>"Drag the guess, or take a challenge"</h3>
    <div class="choices" role="group" aria-label="Challenges">
      for challenge in Challenge.all {
        <button
          disabled={@is_locked}
          aria-pressed={quiz.guess == challenge.guess}
          on.click={quiz.place(challenge.guess)}
        >
          {challenge.label}
        </button>
      }
    </div>
    <h3 id="question" tabindex="-1">"Where will {guess_text(quiz.guess)} end up?"</h3>
    <div class="choices bets" role="group" aria-labelledby="question">
      for i, option in @options key i {
        <button
          class={if option is :root(index) { tone(:root(index)) } else { tone(:cycle) }}
          disabled={@is_locked}
          aria-pressed={quiz.prediction == option}
          on.click={
            // A double click on "Try another guess" would otherwise land here.
            if event.click_count > 1 { return }
            quiz.predict(option)
            Window.focus("question")
            go_to_card(0)
          }
        >
          {label_of(option)}
        </button>
      }
    </div>
    <p class="hint" role="status">
      if @is_locked {
        <strong>"Locked in. Now scroll, and follow the tangents ↓"</strong>
      } else {
        "The steps stay hidden until you choose."
      }
    </p>
  </div>
}

view StepCard(step: Size, previous: Size) {
  live before = puzzle.correct_digits(quiz.run.points[step - 1])
  live after = puzzle.correct_digits(quiz.run.points[step])

  <div class="note step-card">
    <p class="kicker">
      "Step {step}"
      if step > previous + 1 { ", skipping {step - previous - 1}" }
    </p>
    <h3 class="gain">
      if @after > @before { <span>"{@before} → "</span> }
      <b>"{@after}"</b>
      if @after == 1 { " correct digit" } else { " correct digits" }
    </h3>
    <p>{narration.remark(puzzle, quiz.run, step)}</p>
    <p class="hint">{narration.arithmetic(puzzle, quiz.run, step)}</p>
  </div>
}

view Answer(prediction: Prediction) {
  <div class="note answer">
    <p class="kicker">"You said: {label_of(prediction)}"</p>
    <h3 class="mark">
      if quiz.marks.last() == true { "You called it." } else { "It fooled you." }
    </h3>
    <Caption problem={puzzle} run={quiz.run}/>
    <div class="row">
      <button
        class="primary"
        on.click={
          quiz.next_round()
          Window.focus("question")

          // The cards have gone, so a smooth scroll would sweep through other chapters.
          go_to_card(0, behavior: :instant)
        }
      >
        "Try another guess"
      </button>
      <span class="hint score">"{quiz.marks.count(mark => mark)} of {quiz.marks.size} right"</span>
    </div>
  </div>
}
