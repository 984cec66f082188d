import ./curve { Pegged }
import ./samples { Sketch, hard_curves, typed_curve }

fn check_frame(shown: Curve) {
  seen = frame_for(shown)
  expect (seen.left, seen.right) == (-3.0, 3.0) and 15.0 < seen.down(0.0) < 85.0
  expect seen.gridlines().size >= 3 and seen.gridlines().any(gridline => gridline.label == "0")
  for x in roots.flat_spots(shown) {
    if x.abs() <= 3.0 { expect 5.0 < seen.down(shown.height(x)) < 95.0 }
  }

  // The curve isn't lost on the axis, or reduced to an upright line.
  spots = List.filled_by(601, i => {
    x = F64(i - 300) / 100.0
    seen.spot(x, shown.height(x))
  })

  expect spots.any(spot => (spot.down - seen.down(0.0)).abs() > 35.0)
  expect spots.count(spot => spot.is_in_view()) >= 4
}

test "a typed curve's frame has the axis and every turning point in it" (sketch: Sketch) {
  check_frame(sketch.curve() else return)
}

test "the frame of each of the hardest typed curves has the axis and every turning point in it" {
  for shown in hard_curves() { check_frame(shown) }
}

test "a hill stands well above its valley, whether the curve is large or tiny" {
  for text in [
    "x^3 - 2x + 2",
    "x^3 - 2x - 5",
    "100x^3 - 25x",
    "0.00001x^5 - 0.00001x",
    "x^4 - 4x^2 + 4",
    "x^3 - 2x^2 - 11x + 12",
  ] {
    shown = typed_curve(text)
    turns = roots.flat_spots(shown).map(x => frame_for(shown).down(shown.height(x)))
    expect (turns[0] - turns[1]).abs() > 10.0
  }
}

test "a dip that's too small to see doesn't set the scale, and a line is shown whole" {
  parabola = typed_curve("x^2 - 0.00001x")
  expect frame_for(parabola).spot(2.0, parabola.height(2.0)).is_in_view()
  seen = frame_for(typed_curve("2x - 1"))
  expect -9.0 < seen.bottom < -7.0 and 5.0 < seen.top < 7.0
}

// A longer one would widen the sheet's margin in the middle of a drag.
test "a pegged curve's scale has only short labels" (shape: Pegged) {
  expect frame_for(:pegged(shape)).gridlines().all(gridline => gridline.label.char_count() <= 4)
}
