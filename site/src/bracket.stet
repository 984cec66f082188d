// Chapter 4. Two walls keep the method from leaping, bouncing or stalling.
import ./basins
import ./caption { Caption }
import ./controls { ShapePicker, MethodControls }
import ./fence
import ./funnel { Funnel, Gap, WallHandles }
import ./guess { Guess }
import ./inputs { Inputs }
import ./lab
import ./narration
import ./notation
import ./plot { Plot }
import ./range { Range }
import ./ribbon { Key, Ribbon }
import ./safeguard { Refusal }
import ./slider { tenths_across }
import ./trail { Trail }
import ./verdict

pub view SafeBracket() {
  <section id="bracket" class="chapter">
    <hgroup>
      <p class="kicker">"4 · The cure"</p>
      <h2>"Build two walls"</h2>
      <p>
        "If the curve is below the axis at one wall and above it at the other, a root is trapped. Follow the "
        "tangent while it behaves. When it’s flat, slow or heading out, "
        <strong>"go to the middle instead"</strong>
        ". Either way, a wall moves in to where you stand. Given enough steps, that promises a root, "
        "though not the nearest."
      </p>
    </hgroup>
    <ShapePicker/>
    <Inputs chapter="bracket"/>
    <div class="bench">
      <Figure/>
      <div class="side">
        if fence.refusal is some(refusal) { <NoBracket refusal={refusal}/> } else { <Readings/> }
        <MethodControls/>
      </div>
    </div>
  </section>
}

view Figure() {
  live guarded = fence.guarded
  live halvings =
    List.filled_by(@guarded.steps.size, i => i).filter(i => @guarded.steps[i].move != :tangent)

  <figure class="sheet fenced">
    <p class="formula">{notation.formula(lab.curve)}</p>
    <Plot problem={lab.problem} frame={lab.frame} is_labeled={true}>
      if fence.refusal is none {
        if fence.shown > 0 {
          <Gap bracket={@guarded.steps[fence.shown - 1].bracket} frame={lab.frame}/>
        }
        <Trail
          class={trail.tone_of(@guarded.run)}
          problem={lab.problem}
          run={@guarded.run}
          frame={lab.frame}
          progress={F64(fence.shown)}
          halvings={@halvings}
        />
        <Guess
          curve={lab.curve}
          frame={lab.frame}
          guess={fence.guess}
          on.change={lab.drag_guess(fence.current.confine(value))}
          on.settle={lab.settle_guess()}
          on.cancel={lab.cancel_guess()}
        />
      }
      <WallHandles/>
    </Plot>
    <div class="below {trail.tone_of(@guarded.run)}">
      if fence.refusal is none {
        <p class="hint">
          "Each row is one step’s bracket. A brass step turned down its dashed tangent."
        </p>
        <Funnel guarded={@guarded} frame={lab.frame} shown={fence.shown}/>
        <Outcomes title="Every start, unguarded" method={:plain}/>
        <Outcomes title="Every start, with the walls" method={:guarded(fence.current.bracket())}/>
      } else {
        <p class="hint waiting">"The steps appear here once the walls trap a root."</p>
      }
    </div>
  </figure>
}

view Outcomes(title: Str, method: basins.Method) {
  live samples = basins.survey(lab.problem, fence.current.strip(), method)

  <div class="outcomes">
    <div class="heading"><b>{title}</b><Key problem={lab.problem} samples={@samples}/></div>
    <div
      style.margin-left="{tenths_across.percent(fence.current.left)}%"
      style.margin-right="{100.0 - tenths_across.percent(fence.current.right)}%"
    >
      <Ribbon problem={lab.problem} strip={fence.current.strip()} method={method}/>
    </div>
  </div>
}

view Readings() {
  live steps = fence.guarded.steps.size

  <div>
    <p class="kicker">"Unguarded"</p>
    <p class="unguarded {trail.tone_of(fence.plain)}">
      {verdict.verdict_of(lab.problem, fence.plain).headline}
    </p>
    <p class="kicker">"With the walls"</p>
    <Caption problem={lab.problem} run={fence.guarded.run} is_guarded={true}/>
  </div>
  <button class="primary" on.click={fence.pick_worst_start()}>"Try the worst start"</button>
  if @steps > 0 {
    <div class="walk">
      <label>
        <span>"Step " <b>"{fence.shown}"</b> " of {@steps}"</span>
        <Range
          label="Guarded step"
          setting={fence.shown}
          low={0}
          high={@steps}
          on.change={fence.show_step(value)}
        />
      </label>
      <p class="hint" role="status">
        {narration.guarded_step(lab.problem, fence.guarded, fence.shown)}
      </p>
    </div>
  }
}

view NoBracket(refusal: Refusal) {
  <div class="refusal" role="status">
    <h3>"No bracket yet"</h3>
    <p class="hint">{narration.refusal_text(lab.problem, fence.current.bracket(), refusal)}</p>
    if fence.suggestion is not none {
      <button class="primary" on.click={fence.take_suggestion()}>"Place the walls for me"</button>
    }
  </div>
}
