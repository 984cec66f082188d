// The end of the page: a link to the reader's own curve, and what the page's words mean.
import ./link

pub view Ending() {
  <footer class="chapter">
    <hgroup>
      <h2>"Fast when close, blind when far"</h2>
      <p>
        "A tangent knows only the point that it touches. Beside a simple root that’s enough to double your digits "
        "at every step, and anywhere else it’s a gamble. So working solvers keep the tangent for speed, and "
        "a bracket for safety."
      </p>
    </hgroup>
    <button on.click={link.copy_to_clipboard()}>"Copy a link to my curve and guess"</button>
    <dl aria-label="What the five outcomes mean">
      <div class="tone-a">
        <dt>"Reaches a root"</dt>
        <dd>
          "x is within the tolerance of a root, and f(x) is within it of zero. The roots are found separately, "
          "without Newton’s method. The first two figures use 10⁻¹², 60 steps and no multiplier."
        </dd>
      </div>
      <div class="tone-cycle">
        <dt>"Bounces forever"</dt>
        <dd>
          "x has come back to an earlier value, to the very last digit. From there the same steps have to repeat."
        </dd>
      </div>
      <div class="tone-flat">
        <dt>"Flat tangent"</dt>
        <dd>
          "The slope is zero, or so near it that the tangent wouldn’t meet the axis within a billion units. "
          "That’s checked before any division."
        </dd>
      </div>
      <div class="tone-runaway">
        <dt>"Runs away"</dt>
        <dd>
          "The same rule stops a run more than a million from zero. There’s no flat spot there: stretched "
          "steps have thrown x too far out."
        </dd>
      </div>
      <div class="tone-undecided">
        <dt>"Undecided"</dt>
        <dd>
          "None of the others happened within the step limit. It might arrive later, or it might never."
        </dd>
      </div>
    </dl>
  </footer>
}
