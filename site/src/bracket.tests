import test_tabs { BrowserTab, css, open_tab, wait }
import ./helpers {
  button, detail, field, headlines, point_in, reading, share_of, slider, type_curve, type_guess,
  wall_readings, x_range,
}

with test_tabs

const chapter = "#bracket"
const left_wall = slider(chapter, "Left wall")
const right_wall = slider(chapter, "Right wall")

fn explain_step(tab: BrowserTab, step: Int) -> Text {
  tab.type("Guarded step", "{step}")
  tab.texts(css(".walk .hint")).join("")
}

// The steps and counts in this file were worked out separately, in exact fractions.
test "a start that stalls is brought to a root, and each choice is explained" {
  tab = open_tab("/")
  tab.click(button(chapter, "Flat spot"))
  expect tab.texts(css(".unguarded")) == ["Stalls on a flat tangent"]
  expect headlines(tab, chapter) == ["Reaches root A"]
  expect tab.count(css(".tier")) == 5 and tab.count(css(".tier.halved")) == 2
  expect explain_step(tab, 1)
    == "The bracket is 3.30 wide. The tangent at x₀ is flat and has no crossing, so the step goes to the middle."
  expect tab.count(css("#bracket .hop")) == 1 and tab.count(css("#bracket .tangent")) == 0
  expect explain_step(tab, 2)
    .starts_with("The bracket is 1.65 wide. The tangent at x₁ would leave it")
  expect explain_step(tab, 3)
    == "The bracket is 0.825 wide. The tangent at x₂ lands inside it, so it’s followed."

  // Another run is shown whole.
  tab.click(button(chapter, "Four roots"))
  expect tab.texts(css(".walk label")) == ["Step 5 of 5"]
}

test "the funnel's first row runs from the left wall to the guess, and is marked at its middle" {
  tab = open_tab("/")
  funnel = tab.bounding_box(css(".funnel"))
  span = tab.bounding_box(css(".tier:first-child .span"))
  mark = tab.bounding_box(css(".tier:first-child .mark"))
  for (pixel, x) in [
    (span.x, -1.3),
    (span.x + span.width, 0.04),
    (mark.x + mark.width / 2.0, -0.63),
  ] {
    expect pixel.is_near(funnel.x + funnel.width * share_of(x), 1.0)
  }
}

test "with the walls, no start in the trap bounces or stalls" {
  tab = open_tab("/")
  tab.click(button(chapter, "A trap"))
  expect tab.texts(css(".outcomes .key")) == [
    "root A 155 root B 97 root C 146 bounces forever 102 flat tangent 1",
    "root A 398 root C 103",
  ]
  tab.press_in(slider(chapter, "Starting guess"), "end")
  expect tab.texts(css(".unguarded")) == ["Homes in on root C"]
  tab.click("Try the worst start")
  expect tab.texts(css(".unguarded")) == ["Bounces forever"]
}

test "a wall pushes the guess ahead of it, and stops short of the other wall" {
  tab = open_tab("/")
  point_in(tab, left_wall, share_of(-1.3), 0.3)
  tab.pointer_down()
  point_in(tab, left_wall, share_of(1.0))
  expect reading(tab, slider(chapter, "Starting guess")) == "1.00"
  expect headlines(tab, chapter) == ["Reaches root D"]
  expect tab.texts(css(".unguarded")) == ["Homes in on root C"]
  point_in(tab, left_wall, share_of(2.9))
  tab.pointer_up()
  expect reading(tab, left_wall) == "2.4" and reading(tab, right_wall) == "2.5"
}

test "walls that trap nothing are explained, and nothing is run between them" {
  tab = open_tab("/")
  tab.press_in(left_wall, "home")
  expect tab.has_text(css(".refusal"), "The curve is above the axis at both walls")
  expect headlines(tab, chapter).is_empty() and tab.count(css("#bracket .trail, .outcomes")) == 0
  tab.click("Place the walls for me")
  expect reading(tab, left_wall) == "−1.3"
  for _ in 0..5 { tab.press_in(left_wall, "left") }
  expect tab.has_text(css(".refusal"), "A wall is standing on root A")
}

test "a wall that's exactly on the tolerance's edge is refused, until the tolerance is finer" {
  tab = open_tab("/")
  tab.type(field(chapter, "Digits of tolerance"), "3")
  type_curve(tab, "x - 2.999", chapter: chapter)
  type_guess(tab, "0", chapter: chapter)
  tab.press_in(right_wall, "end")
  expect tab.has_text(css(".refusal"), "A wall is standing on root A")
  standing = wall_readings(tab)
  tab.type(field(chapter, "Digits of tolerance"), "4")
  expect wall_readings(tab) == standing and standing[1] == "3"
  expect detail(tab, chapter).starts_with("After 1 step, x = 2.9990 passes")
}

test "a curve that only touches the axis, or misses it, has no bracket" {
  tab = open_tab("/")
  tab.click(button(chapter, "No roots"))
  expect tab.has_text(css(".refusal"), "no root to trap") and tab.count(css(".refusal button")) == 0
  tab.press_in(slider("#reshape", "Lift"), "shift+down")
  expect tab.has_text(css(".refusal"), "touches the axis without crossing it")
}

test "the reader isn't told to drag a wall when no place for it would do" {
  // The roots of the first are 0.5 and 0.6, and the second's only one is −3.14.
  for setup in ["0_12_60_0_5_6", "0_12_60_15_-20_-20_-20"] {
    tab = open_tab("/?setup={setup}")
    expect tab.has_text(css(".refusal"), "Moving them won’t help.")
    expect not tab.has_text(css(".refusal"), "Drag a wall")
    tab.close()
  }
}

test "the guarded method can run out of steps too" {
  tab = open_tab("/")
  tab.type(field(chapter, "Step limit"), "4")
  expect headlines(tab, chapter) == ["Undecided after 4 steps"]
}

test "a triple root that outlasts the step limit is explained, and more steps reach it" {
  tab = open_tab("/")
  tab.click(button(chapter, "Triple root"))
  expect tab.has_text(css("#bracket hgroup"), "Given enough steps, that promises a root")
  expect headlines(tab, chapter) == ["Undecided after 60 steps"]
  expect tab.has_text(css("#bracket .caption"), "A root is still trapped, so raise the step limit.")
  tab.type(field(chapter, "Step limit"), "100")
  expect headlines(tab, chapter) == ["Reaches triple root A"]
}

test "the strips span the walls, and only the unguarded one has the colors of failure" {
  tab = open_tab("/")
  plot = css("#bracket .plot")
  expect x_range(tab, css(".outcomes:last-child .ribbon"), plot) == (-1.3, 2.5)
  tab.type("Guarded step", "2")
  expect x_range(tab, css("#bracket .gap"), plot) == (-1.3, -0.63)

  tab.click(button(chapter, "A trap"))
  tab.hover(css(".outcomes:last-child"))
  wait(100ms)
  expect tab.count(css(".outcomes:not(:last-child) rect.tone-flat")) == 1
  expect tab.count(css(".outcomes:last-child rect:not(.tone-a, .tone-c)")) == 0
  expect tab.count(css(".outcomes:last-child rect.tone-c")) > 0
}

test "a halving is drawn as a hop from the guess to the middle" {
  // That's from 0.04 to −0.63, on a plot that's 6 wide with its axis halfway down.
  expect open_tab("/").attribute(css("#bracket .hop"), "d") == "M50.67 50Q45.08 27.67 39.5 50"
}

test "a guess that's exactly on a flat spot has a slope of 0, and its step goes to the middle" {
  tab = open_tab("/")
  type_curve(tab, "x^3 + 0.94985x^2 - 4.90049x + 2.95064", chapter: chapter)
  type_guess(tab, "1.0001", chapter: chapter)
  tab.press_in(left_wall, "home")
  tab.press_in(right_wall, "end")
  expect tab.texts(css(".unguarded")) == ["Stalls on a flat tangent"]
  expect explain_step(tab, 1)
    .ends_with("The tangent at x₀ is flat and has no crossing, so the step goes to the middle.")
  tab.click("Show the numbers")
  expect tab.texts(css(".numbers tbody tr")) == ["0 1.000100000000000 −3.95×10⁻⁸ 0 4"]
}
