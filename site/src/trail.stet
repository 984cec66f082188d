// Draws a run on a plot. Each step is a riser from the axis to the curve, and a tangent back down.
// A stretched step then goes on along the axis.
import ./basins
import ./curve { Curve }
import ./frame { Frame, Spot, line_path }
import ./newton { Run }
import ./notation { rough, x_name }
import ./plot { Dot, Layer, tone }
import ./point { Point }
import ./problem { Problem }

// The share of a step's time that goes to its riser.
const rising = 0.35

// Labels that are nearer than this, in percent of the plot's width, would overlap.
const label_room = 3.2

// `progress` is how many steps are drawn, and may stop partway through one. `halvings` are the
// steps that went to the middle of a bracket.
pub view Trail(
  problem: Problem,
  run: Run,
  frame: Frame,
  progress: F64,
  halvings: List<Int> = [],
  ...div,
) {
  live landed = progress.floor().to_int_clamped(0, run.steps())
  live is_finished = @landed == run.steps()

  <div class="trail" aria-hidden="true" ...>
    <Layer>
      for i in 0..min(@landed + 1, run.steps()) {
        (from, to) = (run.points[i], run.points[i + 1])
        if not halvings.has(i) {
          <StepLines
            problem={problem}
            frame={frame}
            from={from}
            to={to}
            share={min(progress - F64(i), 1.0)}
          />
        } else if i < @landed {
          <Halving problem={problem} frame={frame} from={run.point(i)} to={to}/>
        }
      }
      if @is_finished {
        <OutcomeLines problem={problem} run={run} frame={frame}/>
      }
    </Layer>
    for i in 0..@landed {
      if halvings.has(i) { continue }
      crossing = crossing_on(problem, run.points[i], run.points[i + 1])
      if crossing != run.points[i + 1] { <Dot class="crossing" spot={frame.spot(crossing, 0.0)}/> }
    }
    for i in 0..=@landed {
      if F64(i) + rising <= progress and i < run.steps() {
        <Dot class="touch" spot={frame.spot(run.points[i], problem.curve.height(run.points[i]))}/>
      }
      <Dot class="landing" spot={frame.spot(run.points[i], 0.0)}/>
    }
    <Labels curve={problem.curve} points={run.points[..@landed + 1]} frame={frame}/>
  </div>
}

pub fn tone_of(run: Run) -> Literal { tone(basins.fate_of(run.outcome)) }

// Where the tangent of a step that was taken meets the axis.
fn crossing_on(problem: Problem, from: F64, to: F64) -> F64 {
  if problem.multiplier == 1 { to } else { from + (to - from) / F64(problem.multiplier) }
}

view StepLines(problem: Problem, frame: Frame, from: F64, to: F64, share: F64) {
  live foot = frame.spot(from, 0.0)
  live touch = frame.spot(from, problem.curve.height(from))
  live crossing = crossing_on(problem, from, to)

  <path class="riser" d={line_path(@foot, @foot.toward(@touch, min(share / rising, 1.0)))}/>
  if share > rising {
    tip = @touch.toward(frame.spot(@crossing, 0.0), (share - rising) / (1.0 - rising))
    <path class="tangent" d={line_path(@touch, tip)}/>
  }
  if share >= 1.0 and to != @crossing {
    <path class="stretch" d={frame.axis_path(@crossing, to)}/>
  }
}

// The tangent that was turned down, with any stretch, and a hop along the axis in its place.
view Halving(problem: Problem, frame: Frame, from: Point, to: F64) {
  live tangent = problem.tangent(from)
  live touch = frame.spot(from.x, @tangent.height)
  live aim = if newton.crossing(@tangent) is some(x) {
    frame.spot(x, 0.0)
  } else {
    frame.spot(frame.right, @tangent.height)
  }

  <path class="riser" d={line_path(frame.spot(from.x, 0.0), @touch)}/>
  <path class="refused tone-flat" d={line_path(@touch, @aim)}/>
  if problem.multiplier > 1
      and newton.crossing(@tangent) is some(crossing)
      and newton.landing(@tangent, problem.multiplier) is some(landing) {
    <path class="refused stretch tone-flat" d={frame.axis_path(crossing, landing)}/>
  }
  <path class="hop" d={frame.hop_path(from.x, to)}/>
}

// A flat tangent is drawn right across the plot, and a cycle's loop is set moving.
view OutcomeLines(problem: Problem, run: Run, frame: Frame) {
  match run.outcome {
    :flat => {
      touch = frame.spot(run.end(), problem.curve.height(run.end()))
      <path class="riser" d={line_path(frame.spot(run.end(), 0.0), touch)}/>
      <path
        class="tangent level"
        d={line_path(Spot { ..touch, across: 0.0 }, Spot { ..touch, across: 100.0 })}
      />
    }
    :cycle(period) => <path
      class="orbit"
      d={loop_path(problem, frame, run.points[run.steps() - period..])}
    />
    else => {}
  }
}

fn loop_path(problem: Problem, frame: Frame, points: [F64]) -> Text {
  var path = ""
  for i in 1..points.size {
    touch = frame.spot(points[i - 1], problem.curve.height(points[i - 1]))
    path += line_path(frame.spot(points[i - 1], 0.0), touch)
    crossing = crossing_on(problem, points[i - 1], points[i])
    path += line_path(touch, frame.spot(crossing, 0.0))
    if points[i] != crossing { path += frame.axis_path(crossing, points[i]) }
  }

  path
}

// The steps in view, up to the first whose label would run into an earlier one.
fn labeled_steps(points: [F64], frame: Frame) -> List<Size> {
  var chosen = List<Size>()
  for i, x in points {
    across = frame.across(x)
    if not (1.0 < across < 99.0) { continue }
    if chosen.any(other => (frame.across(points[other]) - across).abs() < label_room) { break }
    chosen.push(i)
  }

  chosen
}

view Labels(curve: Curve, points: [F64], frame: Frame) {
  for i in labeled_steps(points, frame) {
    <span
      class="step-label"
      class.above={curve.height(points[i]) < 0.0}
      style.left="{frame.across(points[i])}%"
      style.top="{frame.down(0.0)}%"
    >
      {x_name(i)}
    </span>
  }

  // When the whole range is in view, a sign at the edge says how far a leap went.
  if frame.width() > 5.0 {
    if points.min() is some(x) and x < frame.left {
      <span class="off-plot" style.top="{frame.down(0.0)}%">"← out to {rough(x)}"</span>
    }
    if points.max() is some(x) and x > frame.right {
      <span class="off-plot right" style.top="{frame.down(0.0)}%">"out to {rough(x)} →"</span>
    }
  }
}
