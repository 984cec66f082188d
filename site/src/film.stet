// Turns a run into scenes to scroll through, and moves the camera from one to the next.
import ./curve { Curve }
import ./frame { Frame }
import ./newton { Run }

// A long run shows this many steps at its start and at its end, and skips through the rest.
const opening_steps = 4
const closing_steps = 4

// A step that's shorter than this gets a close-up.
const short_step = 0.25

// Any narrower, and the floats themselves would show as stairs.
const narrowest = 1e-12

// What's drawn once `step` has been taken.
pub data Scene { step: Size, frame: Frame }

// What's drawn at some point in the scroll. `progress` counts steps, and may be partway through
// one.
pub data Shot { frame: Frame, progress: F64 }

// The first scene is the guess alone, and the last is the whole run.
pub fn scenes(curve: Curve, run: Run, overview: Frame) -> List<Scene> {
  var found: List<Scene> = [Scene { step: 0, frame: overview }]
  for step in 1..=run.steps() {
    if opening_steps < step < run.steps() - closing_steps { continue }
    found.push(Scene {
      step,
      frame: framing(curve, run.points[step - 1], run.points[step], overview),
    })
  }

  found.push(Scene { step: run.steps(), frame: overview })
  found
}

// A frame that holds the whole of one step. The axis stays where it is in the overview.
fn framing(curve: Curve, from: F64, to: F64, overview: Frame) -> Frame {
  height = curve.height(from)
  stretch = 1.3 * height / (if height > 0.0 { overview.top } else { overview.bottom })
  if (to - from).abs() < short_step {
    (middle, half) = ((from + to) / 2.0, max(1.5 * (to - from).abs(), narrowest / 2.0))
    return stretched(overview, middle - half, middle + half, 1.5 * stretch)
  }

  margin = 0.08 * max(from.abs(), to.abs())
  left = min(overview.left, min(from, to) - margin)
  right = max(overview.right, max(from, to) + margin)
  stretched(overview, left, right, max(stretch, 1.0))
}

fn stretched(frame: Frame, left: F64, right: F64, stretch: F64) -> Frame {
  Frame { left, right, bottom: frame.bottom * stretch, top: frame.top * stretch }
}

// Rises smoothly from 0 to 1 as t goes from `begin` to `end`.
fn eased(t: F64, begin: F64, end: F64) -> F64 {
  share = ((t - begin) / (end - begin)).clamp(0.0, 1.0)
  share * share * (3.0 - 2.0 * share)
}

// Zooms at a steady rate about the one point that's at the same place in both frames.
fn blend(from: Frame, to: Frame, share: F64) -> Frame {
  if share >= 1.0 { return to }
  zoom = to.width() / from.width()
  width = from.width() * zoom.pow(share)
  panned = if (zoom - 1.0).abs() < 0.01 { share } else { (zoom.pow(share) - 1.0) / (zoom - 1.0) }
  left = from.left + (to.left - from.left) * panned
  stretched(from, left, left + width, (to.top / from.top).pow(share))
}

// `position` counts scenes. Between two, the camera moves first, and then the next step is drawn.
pub fn shot_at(film: [Scene], position: F64) -> Shot {
  require film.size >= 2

  index = position.floor().to_int_clamped(0, film.size - 2)
  (before, after, t) = (film[index], film[index + 1], position - F64(index))
  Shot {
    frame: blend(before.frame, after.frame, eased(t, 0.1, 0.55)),
    progress: F64(before.step) + F64(after.step - before.step) * eased(t, 0.35, 0.85),
  }
}

// Where a line falls among the middles of the cards, as a count of cards.
pub fn position_among(middles: [F64], line: F64) -> F64 {
  next = middles.find_where(middle => middle > line) else return F64(max(middles.size - 1, 0))
  if next == 0 { return 0.0 }
  F64(next - 1) + (line - middles[next - 1]) / (middles[next] - middles[next - 1])
}
