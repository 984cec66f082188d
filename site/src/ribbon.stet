// A colored strip of outcomes, and its key.
import browser
import ./basins { Fate, Method, Sample, Strip }
import ./plot { tone }
import ./problem { Problem }
import ./verdict

// A pale veil comes down to each start's count of steps, on a log scale, so slow starts stand tall.
fn veil_path(samples: [Sample], step_limit: Int) -> Text {
  var path = "M0 0"
  for i, sample in samples {
    if samples.get(i + 1)?.steps == sample.steps { continue }
    share = F64(sample.steps + 1).ln() / F64(step_limit + 1).ln()
    path += "V{(100.0 - 100.0 * share).round()}H{i + 1}"
  }

  path + "V0Z"
}

// Hundreds of runs go into a ribbon, which would slow a drag in another chapter. So it's only
// worked out while it's near the screen.
pub view Ribbon(problem: Problem, strip: Strip, method: Method = :plain) {
  var is_near = false

  fn watch(element: HTMLElement) {
    observer = IntersectionObserver(entries => {
      for entry in entries { @is_near = entry.is_intersecting }
    }, root_margin: "200px")

    observer.observe(element)
  }

  <div class="ribbon" on.mount={watch(element)}>
    if @is_near {
      <Bands problem={problem} strip={strip} method={method}/>
    }
  </div>
}

// The first and last starts are at the very edges, as they are on a plot.
view Bands(problem: Problem, strip: Strip, method: Method) {
  live samples = basins.survey(problem, strip, method)

  <svg viewBox="0.5 0 {strip.count - 1} 100" preserveAspectRatio="none" aria-hidden="true">
    for i, band in basins.bands(@samples) key i {
      <rect class={tone(band.fate)} x={band.from} width={band.to - band.from} height="100"/>
    }
    <path class="veil" d={veil_path(@samples, problem.stopping.step_limit)}/>
  </svg>
}

fn name_of(problem: Problem, fate: Fate) -> Text {
  match fate {
    :root(index) => verdict.root_name(problem, index)
    :cycle => "bounces forever"
    :flat => "flat tangent"
    :runaway => "runs away"
    :undecided => "undecided"
  }
}

// Unless it `shows_all`, it leaves out what no start does.
pub view Key(problem: Problem, samples: List<Sample>, shows_all: Bool = false) {
  live counts = basins.tally(samples)

  <ul class="key" class.full={shows_all}>
    for i, fate in basins.fates(problem) key i {
      count = @counts.get(fate) else 0
      if count > 0 or shows_all {
        <li class={tone(fate)} class.unused={count == 0}>
          <span>"{name_of(problem, fate)} "</span><b>"{count}"</b>
        </li>
      }
    }
  </ul>
}

test "the veil steps down where the count of steps changes" {
  samples = [0, 0, 3, 15].map(steps => Sample { outcome: :flat, steps })
  expect veil_path(samples, 15) == "M0 0V100H2V50H3V0H4V0Z"
}
