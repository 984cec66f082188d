import test_tabs { BrowserTab, css, open_tab, wait }
import ./helpers {
  button, field, headlines, point_in, reading, slider, type_curve, type_guess, x_middle, x_range,
}

with test_tabs

const chapter = "#atlas"

fn census(tab: BrowserTab) -> List<Text> { tab.texts(css(".census li")) }
fn ends(tab: BrowserTab) -> List<Text> { tab.texts(css(".beam span")) }

// The counts in this file were worked out separately, in exact fractions.
test "the key counts every start once" {
  tab = open_tab("/")
  tab.click(button(chapter, "A trap"))
  expect census(tab) == [
    "root A 205",
    "root B 97",
    "root C 196",
    "bounces forever 102",
    "flat tangent 1",
    "runs away 0",
    "undecided 0",
  ]
}

// Four starts are on a root, and the tangent at −1.3 happens to meet the axis exactly at root C.
test "with one step allowed, nearly every start is undecided" {
  tab = open_tab("/")
  tab.type(field(chapter, "Step limit"), "1")
  expect census(tab) == [
    "root A 1", "root B 1", "root C 2", "root D 1", "bounces forever 0", "flat tangent 0",
    "runs away 0",
    "undecided 596",
  ]
}

test "a parabola's strip is two halves, with a flat start between them" {
  tab = open_tab("/")
  tab.click(button(chapter, "No roots"))
  for _ in 0..3 { tab.press_in(slider("#reshape", "Lift"), "shift+down") }
  tab.hover(css("#rung-1"))
  wait(100ms)
  expect tab.count(css("#rung-0 rect")) == 3
  for (tone, x, width) in [("a", "0", "300"), ("flat", "300", "1"), ("b", "301", "300")] {
    band = css("#rung-0 rect.tone-{tone}")
    expect tab.attribute(band, "x") == x and tab.attribute(band, "width") == width
  }

  // The closer strips are around the guess of 1.5, where every start goes right.
  expect tab.count(css("#rung-1 rect")) == 1 and tab.count(css("#rung-1 rect.tone-b")) == 1
}

test "a press on a strip moves the guess and the strips below, but not that strip" {
  tab = open_tab("/")
  expect ends(tab) == ["−0.26", "0.34", "0.01", "0.07", "0.037", "0.043"]
  tenfold = slider(chapter, "Guess, magnified 10×")
  point_in(tab, tenfold, 0.25)
  tab.pointer_down()
  tab.pointer_up()
  tab.press_in(tenfold, "right")
  expect reading(tab, slider("#reshape", "Starting guess")) == "−0.109"
  expect ends(tab) == ["−0.26", "0.34", "−0.139", "−0.079", "−0.112", "−0.106"]
  expect headlines(tab, chapter) == ["Leaps to root A"]
}

test "at a tangled border, the next start along ends somewhere else" {
  tab = open_tab("/")
  tab.click("Find a tangled border")
  before = tab.attribute(css("#atlas .caption"), "class")
  tab.press_in(slider(chapter, "Guess, magnified 1000×"), "left")
  expect tab.attribute(css("#atlas .caption"), "class") != before
}

test "a line's starts all reach its root, so there's no border to find" {
  tab = open_tab("/")
  type_curve(tab, "2x - 1", chapter: chapter)
  expect census(tab)[0] == "root A 601" and tab.is_disabled("Find a tangled border")
}

test "the strip lines up with the plot, and its lens is around the guess" {
  tab = open_tab("/")
  tab.click(button(chapter, "Five roots"))
  plot = css("#atlas .plot")
  expect x_range(tab, css("#rung-0"), plot) == (-3.0, 3.0)
  expect x_middle(tab, css("#rung-0 .needle"), plot) == 1.55
  expect x_range(tab, css("#rung-0 .lens"), plot) == (1.25, 1.85)
}

test "a guess that's pushed past a strip's end stops there, and stays on every strip" {
  tab = open_tab("/")
  hundredfold = slider(chapter, "Guess, magnified 100×")
  tab.press_in(hundredfold, "end")
  tab.press_in(hundredfold, "shift+right")
  expect reading(tab, hundredfold) == "0.07"
  expect ends(tab) == ["−0.26", "0.34", "0.01", "0.07", "0.064", "0.07"]

  tab.press_in(slider(chapter, "Guess, magnified 1×"), "home")
  expect ends(tab) == ["−3.00", "−2.40", "−3.00", "−2.94", "−3.00", "−2.994"]
}

test "the key counts the two starts of an exact cycle as their captions do" {
  tab = open_tab("/")
  type_curve(tab, "x^3 - 0.05x", chapter: chapter)
  expect census(tab)[..4] == ["root A 290", "root B 19", "root C 290", "bounces forever 2"]
  for guess in ["0.1", "-0.1"] {
    type_guess(tab, guess, chapter: chapter)
    expect headlines(tab, chapter) == ["Bounces forever"]
    expect tab.count(css("#atlas .stretch, #atlas .crossing")) == 0
  }
}
