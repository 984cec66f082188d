import ./samples { square_minus_two }

fn path_between(from: (F64, F64), to: (F64, F64)) -> Text {
  line_path(Spot { across: from.0, down: from.1 }, Spot { across: to.0, down: to.1 })
}

test "a line is cut to what's in view" {
  expect path_between((10.0, 20.0), (30.0, 40.0)) == "M10 20L30 40"
  expect path_between((50.0, 50.0), (250.0, 150.0)) == "M50 50L100 75"
  expect path_between((20.0, 50.0), (20.0, -1e40)) == "M20 50L20 0"
  expect path_between((120.0, 50.0), (120.0, 0.0)) == ""
  expect path_between((-50.0, 10.0), (10.0, -50.0)) == ""
}

test "the curve is drawn through its own points" {
  // x² − 2 is at (−3, 7), (0, −2) and (1.5, 0.25).
  path = overview(-3.0, 7.0).curve_path(square_minus_two)
  expect path.starts_with("M0 0L") and path.contains("L50 90L") and path.contains("L75 67.5L")
}

test "ticks are round numbers at any magnification" {
  expect overview(-1.0, 1.0).ticks().map(tick => tick.label) == ["−2", "−1", "0", "1", "2"]
  close_up = Frame { left: 1.4142131, right: 1.4142143, bottom: -1.0, top: 1.0 }
  expect close_up.ticks().map(tick => tick.label) == ["1.4142135", "1.4142140"]
}

test "gridlines are round numbers at any size" {
  for (bottom, top, labels) in [
    (-4.0, 4.0, "3 2 1 0 −1 −2 −3"),
    (-0.3, 1.2, "1.0 0.8 0.6 0.4 0.2 0 −0.2"),
    (-31_000.0, 14_000.0, "10000 0 −10000 −20000 −30000"),
    (-1.3e-7, 1.3e-7, "10×10⁻⁸ 5×10⁻⁸ 0 −5×10⁻⁸ −10×10⁻⁸"),
  ] {
    expect overview(bottom, top).gridlines().map(gridline => gridline.label).join(" ") == labels
  }

  expect overview(-1.0, 7.0).gridlines()[0] == Gridline { down: 12.5, label: "6" }
}
