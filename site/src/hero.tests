import test_tabs { css, open_tab, wait }
import ./helpers { headlines, open_still, point_in, reading, share_of, slider, x_middle }

with test_tabs

const guess_slider = slider(".hero", "Starting guess")

test "each example does what its button says" {
  tab = open_tab("/")
  for (button, headline) in [
    ("Leap", "Leaps to root B"),
    ("Bounce", "Bounces forever"),
    ("Stall", "Stalls on a flat tangent"),
    ("Home in", "Homes in on root B"),
  ] {
    tab.click(button)
    expect headlines(tab, ".hero") == [headline]
  }
}

test "the opening run is drawn a step at a time, and a move shows the new run at once" {
  tab = open_tab("/")
  wait(700ms)
  expect tab.count(css(".hero .tangent")) == 1
  tab.press_in(guess_slider, "end")
  expect tab.count(css(".hero .tangent")) == 8
  wait(100ms)
  expect tab.count(css(".hero .tangent")) == 8
}

test "with reduced motion, a run is drawn whole at once" {
  tab = open_still("/")
  expect tab.count(css(".hero .tangent")) == 6
  tab.click("Bounce")
  expect tab.count(css(".hero .orbit")) == 1
}

test "the first tangent goes from the curve to where it should meet the axis" {
  tab = open_tab("/")
  tab.click("Leap")
  wait(5s)

  // f(−1.5) = 4.015 and f′(−1.5) = −1.7885, so it lands at 0.7449. The plot is 6 by 10.
  expect tab.attribute(css(".hero .tangent:nth-child(2)"), "d") == "M25 24.85L62.41 65"
}

test "the guess follows a drag, stops at the edge, and stays put afterward" {
  tab = open_tab("/")
  point_in(tab, guess_slider, share_of(0.4))
  tab.pointer_down()
  expect reading(tab, guess_slider) == "0.40"
  expect headlines(tab, ".hero") == ["Leaps to root C"]
  expect tab.texts(css(".hero .off-plot")) == ["out to 9.46 →"]
  point_in(tab, guess_slider, 1.02)
  tab.pointer_up()
  point_in(tab, guess_slider, 0.3)
  expect reading(tab, guess_slider) == "3.00"
}

test "the keys move the guess" {
  tab = open_tab("/")
  tab.press_in(guess_slider, "left")
  tab.press("shift+right")
  expect reading(tab, guess_slider) == "0.79"
  tab.press("home")
  tab.press("left")
  expect reading(tab, guess_slider) == "−3.00"
}

test "Page Up and Page Down move the guess a tenth, and an arrow with Ctrl doesn't move it" {
  tab = open_tab("/")
  for (key, after) in [
    ("pageup", "0.80"),
    ("pagedown", "0.70"),
    ("pagedown", "0.60"),
    ("ctrl+right", "0.60"),
  ] {
    tab.press_in(guess_slider, key)
    expect reading(tab, guess_slider) == after
  }
}

test "an interrupted touch puts the guess back, and a second finger is ignored" {
  tab = open_tab("/")
  width = tab.bounding_box(guess_slider).width
  tab.finger_down(guess_slider, width / 4.0, 20.0)
  tab.finger_move(guess_slider, width / 2.0, 20.0)
  tab.finger_down(guess_slider, width * 0.9, 20.0, finger: 2)
  tab.finger_up(finger: 2)
  expect reading(tab, guess_slider) == "0.00"
  tab.cancel_touch()
  expect reading(tab, guess_slider) == "0.70"
}

test "the roots, the bead and the steps' labels are drawn where they belong" {
  tab = open_tab("/")
  wait(5s)
  plot = css(".hero .plot")
  pins = ["a", "b", "c"].map(tone => x_middle(tab, css(".hero .root-pin.tone-{tone}"), plot))
  expect pins == [-2.03, 1.23, 1.91]
  expect x_middle(tab, css(".hero .step-label", text: "x₁"), plot) == 1.54
  expect x_middle(tab, css(".hero .bead"), plot) == 0.7

  // f(0.7) is 4.5815, and the plot runs down from 6.5 to −3.5.
  (bead, box) = (tab.bounding_box(css(".hero .bead")), tab.bounding_box(plot))
  expect (bead.y + bead.height / 2.0).is_near(box.y + box.height * 0.19185, 1.0)
}
