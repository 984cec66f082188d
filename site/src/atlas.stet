// Chapter 3. Strips map where every start ends up, each closer in than the last.
import ./basins { Strip }
import ./caption { Caption }
import ./controls { PlainRun, ShapePicker, MethodControls }
import ./inputs { Inputs }
import ./lab
import ./lenses { Depth }
import ./notation { guess_text }
import ./plot { Plot }
import ./ribbon { Key, Ribbon }
import ./slider { Scale, Slider }
import ./start

live top_samples = basins.survey(lab.problem, lenses.whole_range)
live has_borders = basins.bands(@top_samples).size > 1

fn find_tangle() { lab.place(lenses.tangled_start(lab.problem) else return) }

pub view Atlas() {
  <section id="atlas" class="chapter">
    <hgroup>
      <p class="kicker">"3 · The map"</p>
      <h2>"Try every start at once"</h2>
      <p>
        "Under the curve are {lenses.whole_range.count} starts, each colored by where it ends up. Near a root all is calm. "
        "But look between the colors. Each strip magnifies a tenth of the one above, so "
        <strong>"drag along a strip"</strong>
        " to a border, and see if it ever comes clean."
      </p>
    </hgroup>
    <ShapePicker/>
    <Inputs chapter="atlas"/>
    <div class="bench">
      <figure class="sheet ladder">
        <p class="formula">{notation.formula(lab.curve)}</p>
        <Plot problem={lab.problem} frame={lab.frame} is_labeled={true}><PlainRun/></Plot>
        <div>
          for depth in 0..lenses.strip_count {
            if depth > 0 {
              <Beam outer={lab.ladder.strips[depth - 1]} inner={lab.ladder.strips[depth]}/>
            }
            <Rung depth={depth}/>
          }
        </div>
      </figure>
      <div class="side">
        <Caption problem={lab.problem} run={lab.run}/>
        <button class="primary" disabled={not @has_borders} on.click={find_tangle()}>
          "Find a tangled border"
        </button>
        <div class="census">
          <h3>"The top strip’s {@top_samples.size} starts"</h3>
          <Key problem={lab.problem} samples={@top_samples} shows_all={true}/>
          <p class="hint">"The taller the deep color stands, the more steps that start took."</p>
        </div>
        <MethodControls/>
      </div>
    </div>
  </section>
}

fn scale_of(strip: Strip) -> Scale {
  Scale { from: strip.first, to: strip.last(), step: strip.spacing }
}

// Spreads from the lens on one strip to the ends of the next.
view Beam(outer: Strip, inner: Strip) {
  live above = scale_of(outer)

  <div class="beam">
    <svg viewBox="0 0 100 100" preserveAspectRatio="none" aria-hidden="true">
      <path d="M{@above.percent(inner.first)} 0H{@above.percent(inner.last())}L100 100H0Z"/>
    </svg>
    <span>{guess_text(inner.first)}</span>
    <span>{guess_text(inner.last())}</span>
  </div>
}

view Rung(depth: Depth) {
  live strip = lab.ladder.strips[depth]
  live scale = scale_of(@strip)

  <div class="rung" id="rung-{depth}">
    <Ribbon problem={lab.problem} strip={@strip}/>
    <Slider
      label="Guess, magnified {10.pow(depth)}×"
      value={lab.guess}
      value_text={guess_text(lab.guess)}
      low={@strip.first}
      high={@strip.last()}
      scale={@scale}
      is_surface={true}
      on.change={lab.drag_guess(start.limited(value), depth: depth)}
      on.settle={lab.settle_guess()}
      on.cancel={lab.cancel_guess()}
    >
      if lab.ladder.strips.get(depth + 1) is some(inner) {
        <span class="lens" style.left="{@scale.percent(inner.first)}%"></span>
      }
      <span class="knob needle" style.left="{@scale.percent(lab.guess)}%"></span>
    </Slider>
  </div>
}
