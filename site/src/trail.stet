// Draws a run on a plot. Each step is a riser from the axis to the curve, and a tangent back down.
// A stretched step then goes on along the axis.
import ./basins
import ./curve { Curve }
import ./frame { Frame, Spot, line_path }
import ./newton { Run }
import ./notation { rough, x_name }
import ./plot { Dot, Layer, tone }
import ./problem { Multiplier }

// The share of a step's time that goes to its riser.
const rising = 0.35

// Labels that are nearer than this, in percent of the plot's width, would overlap.
const label_room = 3.2

// `progress` is how many steps are drawn, and may stop partway through one. `halvings` are the
// steps that went to the middle of a bracket, and `multiplier` gives the steps that they replaced.
pub view Trail(
  curve: Curve,
  run: Run,
  frame: Frame,
  progress: F64,
  halvings: List<Int> = [],
  multiplier: Multiplier = 1,
  ...div,
) {
  live landed = progress.floor().to_int_clamped(0, run.steps())
  live is_finished = @landed == run.steps()

  <div class="trail" aria-hidden="true" ...>
    <Layer>
      for i in 0..min(@landed + 1, run.steps()) {
        (from, to) = (run.points[i], run.points[i + 1])
        if not halvings.has(i) {
          <StepLines
            curve={curve}
            frame={frame}
            from={from}
            to={to}
            share={min(progress - F64(i), 1.0)}
          />
        } else if i < @landed {
          <Halving curve={curve} frame={frame} from={from} to={to} multiplier={multiplier}/>
        }
      }
      if @is_finished { <Ending curve={curve} run={run} frame={frame}/> }
    </Layer>
    for i in 0..@landed {
      if halvings.has(i) { continue }
      crossing = crossing_from(curve, run.points[i])
      if crossing != run.points[i + 1] { <Dot class="crossing" spot={frame.spot(crossing, 0.0)}/> }
    }
    for i in 0..=@landed {
      if F64(i) + rising <= progress and i < run.steps() {
        <Dot class="touch" spot={frame.spot(run.points[i], curve.height(run.points[i]))}/>
      }
      <Dot class="landing" spot={frame.spot(run.points[i], 0.0)}/>
    }
    <Labels curve={curve} points={run.points[..@landed + 1]} frame={frame}/>
  </div>
}

pub fn tone_of(run: Run) -> Literal { tone(basins.fate_of(run.outcome)) }

fn crossing_from(curve: Curve, x: F64) -> F64 {
  newton.crossing(curve.tangent(x)) else panic("a tangent that was followed isn't flat")
}

view StepLines(curve: Curve, frame: Frame, from: F64, to: F64, share: F64) {
  live foot = frame.spot(from, 0.0)
  live touch = frame.spot(from, curve.height(from))
  live crossing = crossing_from(curve, from)

  <path class="riser" d={line_path(@foot, @foot.toward(@touch, min(share / rising, 1.0)))}/>
  if share > rising {
    tip = @touch.toward(frame.spot(@crossing, 0.0), (share - rising) / (1.0 - rising))
    <path class="tangent" d={line_path(@touch, tip)}/>
  }
  if share >= 1.0 and to != @crossing {
    <path class="stretch" d={frame.axis_path(@crossing, to)}/>
  }
}

// The tangent that was turned down, with any stretch, and a hop along the axis in its place.
view Halving(curve: Curve, frame: Frame, from: F64, to: F64, multiplier: Multiplier) {
  live tangent = curve.tangent(from)
  live touch = frame.spot(from, @tangent.height)
  live aim = if newton.crossing(@tangent) is some(x) {
    frame.spot(x, 0.0)
  } else {
    frame.spot(frame.right, @tangent.height)
  }

  <path class="riser" d={line_path(frame.spot(from, 0.0), @touch)}/>
  <path class="refused tone-flat" d={line_path(@touch, @aim)}/>
  if multiplier > 1
      and newton.crossing(@tangent) is some(crossing)
      and newton.landing(@tangent, multiplier) is some(landing) {
    <path class="refused stretch tone-flat" d={frame.axis_path(crossing, landing)}/>
  }
  <path class="hop" d={frame.hop_path(from, to)}/>
}

// A flat tangent is drawn right across the plot, and a cycle's loop is set moving.
view Ending(curve: Curve, run: Run, frame: Frame) {
  match run.outcome {
    :flat => {
      touch = frame.spot(run.end(), curve.height(run.end()))
      <path class="riser" d={line_path(frame.spot(run.end(), 0.0), touch)}/>
      <path
        class="tangent level"
        d={line_path(Spot { ..touch, across: 0.0 }, Spot { ..touch, across: 100.0 })}
      />
    }
    :cycle(period) => <path
      class="orbit"
      d={loop_path(curve, frame, run.points[run.steps() - period..])}
    />
    else => {}
  }
}

fn loop_path(curve: Curve, frame: Frame, points: [F64]) -> Text {
  var path = ""
  for i in 1..points.size {
    touch = frame.spot(points[i - 1], curve.height(points[i - 1]))
    path += line_path(frame.spot(points[i - 1], 0.0), touch)
    crossing = crossing_from(curve, points[i - 1])
    path += line_path(touch, frame.spot(crossing, 0.0))
    if points[i] != crossing { path += frame.axis_path(crossing, points[i]) }
  }

  path
}

// The steps in view, up to the first whose label would run into an earlier one.
fn labeled_steps(points: [F64], frame: Frame) -> List<Size> {
  var chosen = List<Size>()
  for i, x in points {
    across = frame.across(x)
    if not (1.0 < across < 99.0) { continue }
    if chosen.any(other => (frame.across(points[other]) - across).abs() < label_room) { break }
    chosen.push(i)
  }

  chosen
}

view Labels(curve: Curve, points: [F64], frame: Frame) {
  for i in labeled_steps(points, frame) {
    <span
      class="step-label"
      class.above={curve.height(points[i]) < 0.0}
      style.left="{frame.across(points[i])}%"
      style.top="{frame.down(0.0)}%"
    >
      {x_name(i)}
    </span>
  }

  // When the whole range is in view, a sign at the edge says how far a leap went.
  if frame.width() > 5.0 {
    if points.min() is some(x) and x < frame.left {
      <span class="off-plot" style.top="{frame.down(0.0)}%">"← out to {rough(x)}"</span>
    }
    if points.max() is some(x) and x > frame.right {
      <span class="off-plot right" style.top="{frame.down(0.0)}%">"out to {rough(x)} →"</span>
    }
  }
}
