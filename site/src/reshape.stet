// Chapter 2. The reader bends the curve, and sees what that does to the method.
import ./caption { Caption }
import ./controls { PlainRun, ShapePicker, MethodControls }
import ./inputs { Inputs }
import ./lab
import ./notation { fixed, root_letter }
import ./pegs { FlatSpots, Pegs }
import ./plot { Plot, tone }
import ./progress { DigitChart, StepTable }
import ./verdict

pub view Reshape() {
  <section id="reshape" class="chapter">
    <hgroup>
      <p class="kicker">"2 · Treachery"</p>
      <h2>"Bend the curve"</h2>
      <p>
        "This curve is threaded through brass pegs. Slide one onto another to make a "
        <strong>"double root"</strong>
        ", and the doubling of digits slows to a crawl. Then move the rail. One way "
        "the root splits in two, and the other way it vanishes, leaving a "
        <strong>"flat spot"</strong>
        " that throws any guess that comes near."
      </p>
    </hgroup>
    <ShapePicker/>
    <Inputs chapter="reshape"/>
    <div class="bench">
      <figure class="sheet">
        <p class="formula">{notation.formula(lab.curve)}</p>
        <Plot problem={lab.problem} frame={lab.frame} is_labeled={true}>
          <FlatSpots/>
          <PlainRun/>
          if lab.pegged is some(shape) { <Pegs shape={shape}/> }
        </Plot>
        <div class="choices">
          <button class="small" disabled={not lab.can_add_peg} on.click={lab.add_peg()}>
            "Add a peg"
          </button>
          <button class="small" disabled={not lab.can_remove_peg} on.click={lab.remove_peg()}>
            "Remove a peg"
          </button>
          <button class="small" disabled={not lab.can_undo} on.click={lab.undo_change()}>
            "Undo"
          </button>
        </div>
        if lab.pegged is none {
          <p class="hint">
            "A typed curve has no pegs or rail. A ready-made curve brings them back."
          </p>
        }
      </figure>
      <div class="side">
        <Caption problem={lab.problem} run={lab.run}/>
        <DigitChart problem={lab.problem} run={lab.run}/>
        <MethodControls/>
        <RootList/>
      </div>
    </div>
    <StepTable problem={lab.problem} run={lab.run}/>
  </section>
}

view RootList() {
  live places = notation.telling_places(lab.problem.roots.map(root => root.x))

  <ul class="root-list" aria-label="Roots">
    for index, root in lab.problem.roots key index {
      <li class={tone(:root(index))}>
        <b>{root_letter(index)}</b>
        " {fixed(root.x, @places)}"
        if root.multiplicity > 1 { ", {verdict.multiplicity_word(root.multiplicity)}" }
      </li>
    }
    if lab.problem.roots.is_empty() { <li>"The curve never meets the axis."</li> }
  </ul>
}
