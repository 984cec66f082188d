// The words under a figure that say how its run ended.
import ./newton { Run }
import ./problem { Problem }
import ./trail
import ./verdict

pub view Caption(problem: Problem, run: Run, is_guarded: Bool = false) {
  live words = if is_guarded {
    verdict.guarded_verdict(problem, run)
  } else {
    verdict.verdict_of(problem, run)
  }

  <div class="caption {trail.tone_of(run)}" role="status">
    <strong>{@words.headline}</strong>
    <p>{@words.detail}</p>
  </div>
}
