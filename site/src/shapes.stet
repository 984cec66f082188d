// Ready-made curves, each with a guess that shows what's special about it.
import ./curve { Curve, Pegged, pegged }
import ./frame { Frame }
import ./roots
import ./start { Start }

pub table Shape | label: Str    | curve: Curve                            | guess: Start {
  four_roots    | "Four roots"  | pegged([-18, -7, 5, 17])                | 4_000
  five_roots    | "Five roots"  | pegged([-20, -10, 0, 10, 20])           | 155_000
  double_root   | "Double root" | pegged([-15, 8, 8])                     | 175_000
  triple_root   | "Triple root" | pegged([5, 5, 5])                       | 200_000
  flat_spot     | "Flat spot"   | pegged([-15, 8, 8], lift: 10)           | 80_000
  trap          | "A trap"      | pegged([-19, -8, -8, 10, 20], lift: 23) | -40_000
  no_roots      | "No roots"    | pegged([0, 0], lift: 10)                | 150_000
}

// How far above and below the axis a plot of this curve goes, in tenths. It doesn't depend on the
// lift, so the scale holds still while the rail is dragged.
pub fn reach(shape: Pegged) -> Int {
  claim result >= 40

  on_axis = pegged(shape.pegs)
  tallest = roots.flat_spots(on_axis).map(x => on_axis.height(x).abs()).max() else 0.0
  (11.0 * tallest + 20.0).to_int_clamped(40, 2000)
}

pub fn frame_for(shown: Curve) -> Frame {
  :pegged(shape) = shown else return fitted_frame(shown)
  top = curve.from_tenths(reach(shape))
  frame.overview(-top, top)
}

// A typed curve may be of any size, so its frame is fitted to its heights at each tenth.
fn fitted_frame(shown: Curve) -> Frame {
  heights = List.filled_by(61, i => shown.height(curve.from_tenths(i - 30)))
  turns = roots.flat_spots(shown).filter(x => x.abs() <= 3.0).map(x => shown.height(x))
  limit = clearest_limit(heights, turns.map(height => height.abs()).max() else 0.0)

  var low = 0.0, high = 0.0
  for height in heights.map(each => each.clamp(-limit, limit)) + turns {
    (low, high) = (min(low, height), max(high, height))
  }

  // The axis needs more room than the curve, for the labels on each side of it.
  span = high - low
  frame.overview(min(low - 0.12 * span, -0.3 * span), max(high + 0.12 * span, 0.3 * span))
}

// How far from the axis a curve is followed. Its steep ends would flatten the hills and valleys
// between them, of which the furthest from the axis is at `relief`.
fn clearest_limit(heights: [F64], relief: F64) -> F64 {
  sizes = heights.map(height => height.abs()).sorted()
  (least, most, whole) = (sizes[sizes.size / 20], sizes[sizes.size * 2 / 3], sizes[sizes.size - 1])

  // Small hills get a close scale, unless that would leave in view only a sliver of the curve.
  close = 4.0 * relief
  limit = max(relief, if least < close < most { close } else { most })
  if whole <= 2.0 * limit { max(whole, limit) } else { limit }
}

// A place for one more peg, as far from the others as it can be.
pub fn roomiest_place(shape: Pegged) -> curve.Peg {
  var best: curve.Peg = 0, most_room = 0
  for place in -curve.peg_limit..=curve.peg_limit {
    room = shape.pegs.map(peg => (peg - place).abs()).min() else 0
    if room > most_room { (best, most_room) = (place, room) }
  }

  best
}

expect roomiest_place(Pegged { pegs: [-20, 20, -10] }) == 5
