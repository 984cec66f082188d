import test_tabs { BrowserTab, css, open_tab }
import ./helpers { slider }

with test_tabs

// The label of the slider that a press on a plot takes hold of, at a place in the window.
fn taken_at(tab: BrowserTab, plot: Str, x: F64, y: F64) -> Text {
  corner = tab.bounding_box(plot)
  tab.point_at(plot, x - corner.x, y - corner.y)
  tab.pointer_down()
  label = tab.attribute(css(".slider.held"), "aria-label") else panic("a slider has a label")
  tab.pointer_up()
  label
}

// Presses just inside both sides of each knob, wherever no later knob is drawn over it. The knobs
// are given in the order that they're drawn, by their slider's label and their class.
fn check_knobs(tab: BrowserTab, chapter: Str, knobs: [(Str, Str)]) {
  plot = css("{chapter} .plot")
  tab.hover(plot)
  boxes = knobs.map(((label, kind)) => {
    tab.bounding_box(css("{chapter} [aria-label='{label}'] .{kind}"))
  })

  for i, box in boxes {
    y = box.y + box.height / 2.0
    for x in [box.x + 3.0, box.x + box.width - 3.0] {
      is_covered = boxes[i + 1..].any(over => {
        over.x - 1.0 <= x <= over.x + over.width + 1.0 and over.y <= y <= over.y + over.height
      })

      if not is_covered { expect taken_at(tab, plot, x, y) == knobs[i].0 }
    }
  }
}

test "a press takes the knob that's seen under it, however near the others are" {
  set_time_limit(5m)
  for width in [1280, 360] {
    for gap in [1, 3] {
      tab = open_tab("/?setup={-150_000 + gap * 10_000}_12_60_0_-20_{-20 + gap}_-15")
      tab.resize(width, 800)
      check_knobs(tab, "#reshape", [
        ("Starting guess", "bead"),
        ("Lift", "lift"),
        ("Peg 1", "peg"),
        ("Peg 2", "peg"),
        ("Peg 3", "peg"),
      ])

      tab.press_in(slider("#bracket", "Left wall"), "end")
      for _ in 1..gap { tab.press_in(slider("#bracket", "Left wall"), "left") }
      check_knobs(tab, "#bracket", [("Left wall", "grip"), ("Right wall", "grip")])
      tab.close()
    }
  }
}

test "a knob that stands alone is caught from a little way off" {
  tab = open_tab("/")
  plot = css("#reshape .plot")
  tab.hover(plot)
  box = tab.bounding_box(css("[aria-label='Peg 1'] .peg"))
  expect taken_at(tab, plot, box.x - 6.0, box.y - 6.0) == "Peg 1"
}
