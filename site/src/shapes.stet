// Ready-made curves, each with a guess that shows what's special about it.
import ./curve { Curve, Pegged, pegged }
import ./frame { Frame }
import ./roots
import ./start { Start }

pub table Shape | label: Str    | curve: Curve                            | guess: Start {
  four_roots    | "Four roots"  | pegged([-18, -7, 5, 17])                | 4_000
  five_roots    | "Five roots"  | pegged([-20, -10, 0, 10, 20])           | 155_000
  double_root   | "Double root" | pegged([-15, 8, 8])                     | 175_000
  triple_root   | "Triple root" | pegged([5, 5, 5])                       | 200_000
  flat_spot     | "Flat spot"   | pegged([-15, 8, 8], lift: 10)           | 80_000
  trap          | "A trap"      | pegged([-19, -8, -8, 10, 20], lift: 23) | -40_000
  no_roots      | "No roots"    | pegged([0, 0], lift: 10)                | 150_000
}

// How far above and below the axis a plot of this curve goes, in tenths. It doesn't depend on the
// lift, so the scale holds still while the rail is dragged.
pub fn reach(shape: Pegged) -> Int {
  claim result >= 40

  on_axis = pegged(shape.pegs)
  tallest = roots.flat_spots(on_axis).map(x => on_axis.height(x).abs()).max() else 0.0
  (11.0 * tallest + 20.0).to_int_clamped(40, 2000)
}

pub fn frame_for(shown: Curve) -> Frame {
  :pegged(shape) = shown else return frame.overview(-4.0, 4.0)
  top = curve.from_tenths(reach(shape))
  frame.overview(-top, top)
}

// A place for one more peg, as far from the others as it can be.
pub fn roomiest_place(shape: Pegged) -> curve.Peg {
  var best: curve.Peg = 0, most_room = 0
  for place in -curve.peg_limit..=curve.peg_limit {
    room = shape.pegs.map(peg => (peg - place).abs()).min() else 0
    if room > most_room { (best, most_room) = (place, room) }
  }

  best
}

expect roomiest_place(Pegged { pegs: [-20, 20, -10] }) == 5
