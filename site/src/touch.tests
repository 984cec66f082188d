import test_tabs { BrowserTab, css, open_blank_tab, wait }
import ./helpers {
  button, field, headlines, reading, share_of, slider, type_curve, type_guess, wall_readings, words,
}

with test_tabs

const hero_plot = slider(".hero", "Starting guess")
const reshape_plot = slider("#reshape", "Starting guess")
const bracket_plot = slider("#bracket", "Starting guess")
const top_strip = slider("#atlas", "Guess, magnified 1×")
const second_strip = slider("#atlas", "Guess, magnified 10×")
const bottom_strip = slider("#atlas", "Guess, magnified 1000×")

// Each slider that takes a press anywhere on it.
const surfaces: List<Text> = [
  hero_plot,
  slider("#predict", "Starting guess"),
  reshape_plot,
  slider("#atlas", "Starting guess"),
  top_strip,
  second_strip,
  slider("#atlas", "Guess, magnified 100×"),
  bottom_strip,
  bracket_plot,
]

// A slider that's only taken by its knob.
data Handle { slider: Text, knob: Text }

fn handle(chapter: Str, label: Str) -> Handle {
  Handle { slider: slider(chapter, label), knob: css("{chapter} [aria-label='{label}'] .knob") }
}

const rail = handle("#reshape", "Lift")
const second_peg = handle("#reshape", "Peg 2")
const left_wall = handle("#bracket", "Left wall")
const right_wall = handle("#bracket", "Right wall")
const handles: List<Handle> = [rail, second_peg, left_wall, right_wall]
const knobs = handles.map(each => each.knob)

const ranges: List<Text> = [
  field("#reshape", "Digits of tolerance"),
  field("#atlas", "Step limit"),
  field("#bracket", "Step multiplier"),
  field("#bracket", "Guarded step"),
]

fn open_phone(address: Str) -> BrowserTab {
  tab = open_blank_tab()
  tab.add_touch_screen()
  tab.resize(390, 780)
  tab.visit(address)
  tab
}

// Brings the target to the middle of the screen first, so that the finger has room to move.
fn touch(tab: BrowserTab, target: Str, x: F64) {
  tab.hover(target)
  tab.scroll_by(target, 0.0, tab.bounding_box(target).y - 300.0)
  tab.finger_down(target, x, 8.0)
}

// The browser takes this for a scroll, once the page has heard the first move or two.
fn swipe_up(tab: BrowserTab, target: Str) {
  tab.finger_down(target, 40.0, 30.0)
  tab.finger_move(target, 41.0, 27.0)
  tab.finger_move(target, 42.0, -60.0)
  tab.finger_up()
}

test "scrolling over chapter 4's plot keeps a guess that's outside its walls" {
  tab = open_phone("/")
  type_guess(tab, "-2")
  swipe_up(tab, bracket_plot)
  expect reading(tab, reshape_plot) == "−2.00"

  type_curve(tab, "x^2 - 2")
  type_guess(tab, "1")
  swipe_up(tab, bracket_plot)
  expect tab.value(field("#bracket", "Guess")) == "1.00"
  expect headlines(tab, "#reshape") == ["Homes in on root B"]
  tab.click("Copy a link to my curve and guess")
  expect tab.copied()?.ends_with("/?setup=100000_12_60_t_-200000_0_100000#reshape") == true
}

// Nothing here could be rebuilt from a slider's own value. The guess is outside the walls and off
// the middle of the strips, two fields hold text that isn't in use, and there's nothing to undo.
fn open_untidy() -> BrowserTab {
  tab = open_phone("/?setup=m2_-200000_9_50_0_-18_-7_5_17")
  wait(5s)
  tab.press_in(bottom_strip, "shift+right")
  type_curve(tab, "sin(x)", chapter: "#atlas")
  tab.type(field("#bracket", "Guess"), "1.2")
  tab
}

// All that the page says, and the value of each slider, since a peg or a wall has no words.
fn state_of(tab: BrowserTab) -> List<Text> {
  tab.screen().lines().map(line => "{line}") + handles.map(each => reading(tab, each.slider))
}

// A real finger seldom starts straight up or down.
fn scroll_from(tab: BrowserTab, target: Str) {
  touch(tab, target, 12.0)
  tab.finger_move(target, 15.0, 9.0)
  tab.finger_move(target, 17.0, 90.0)
  tab.finger_up()
}

test "a scroll that starts on any plot, strip or setting leaves the whole page as it was" {
  set_time_limit(5m)
  tab = open_untidy()
  before = state_of(tab)
  for target in surfaces + ranges {
    scroll_from(tab, target)
    expect state_of(tab) == before
  }
}

test "a canceled drag on any plot, strip, setting or knob leaves the whole page as it was" {
  set_time_limit(5m)
  tab = open_untidy()
  before = state_of(tab)
  for target in surfaces + ranges + knobs {
    touch(tab, target, 8.0)
    tab.finger_move(target, if ranges.has(target) { 90.0 } else { 50.0 }, 28.0)
    expect state_of(tab) != before
    tab.cancel_touch()
    expect state_of(tab) == before
  }
}

test "two fingers that are canceled together leave the whole page as it was" {
  set_time_limit(5m)
  tab = open_untidy()
  before = state_of(tab)
  for (one, other) in [
    (top_strip, second_strip),
    (rail.knob, second_peg.knob),
    (left_wall.knob, right_wall.knob),
  ] {
    tab.finger_down(one, 8.0, 8.0)
    tab.finger_move(one, 50.0, 28.0)
    tab.finger_down(other, 8.0, 8.0, finger: 2)
    tab.finger_move(other, -40.0, 8.0, finger: 2)
    expect state_of(tab) != before
    tab.cancel_touch()
    expect state_of(tab) == before
  }
}

test "a tap or a finished drag stays, through a later touch that's canceled" {
  set_time_limit(5m)
  tab = open_untidy()
  for i, target in surfaces + ranges + knobs {
    before = state_of(tab)
    if surfaces.has(target) {
      touch(tab, target, 100.0 + 15.0 * F64(i))
    } else {
      touch(tab, target, 8.0)
      tab.finger_move(target, 20.0, 18.0)
    }

    tab.finger_up()
    after = state_of(tab)
    tab.finger_down(target, 8.0, 8.0)
    tab.finger_move(target, 60.0, 28.0)
    tab.cancel_touch()
    expect after != before and state_of(tab) == after
  }
}

test "a wall that's let go stays, though the other wall's finger is canceled" {
  tab = open_phone("/")
  tab.finger_down(left_wall.knob, 8.0, 8.0)
  tab.finger_move(left_wall.knob, 30.0, 8.0)
  tab.finger_down(right_wall.knob, 8.0, 8.0, finger: 2)
  tab.finger_move(right_wall.knob, -14.0, 8.0, finger: 2)
  tab.finger_up(finger: 2)
  let_go = reading(tab, right_wall.slider)
  tab.cancel_touch()
  expect let_go != "2.5" and wall_readings(tab) == ["−1.3", let_go]
}

test "a wall that's let go where the other one stood stays, and the canceled one stops beside it" {
  // Each grip is taken by its left edge, so its wall stays a tenth to the right of the finger.
  tab = open_phone("/")
  (plot, width) = (css("#bracket .plot"), tab.bounding_box(css("#bracket .plot")).width)
  touch(tab, left_wall.knob, 8.0)
  tab.finger_move(plot, 2.0, 30.0)
  tab.finger_down(right_wall.knob, 8.0, 8.0, finger: 2)
  tab.finger_move(plot, width * share_of(-2.2), 30.0, finger: 2)
  tab.finger_up(finger: 2)
  expect wall_readings(tab) == ["−2.9", "−2.1"]
  tab.cancel_touch()
  expect wall_readings(tab) == ["−2.2", "−2.1"]
}

test "a peg that's let go stays, though the rail's finger is canceled" {
  tab = open_phone("/")
  touch(tab, rail.knob, 8.0)
  tab.finger_move(rail.knob, 8.0, 40.0)
  tab.finger_down(second_peg.knob, 8.0, 8.0, finger: 2)
  tab.finger_move(second_peg.knob, 40.0, 8.0, finger: 2)
  tab.finger_up(finger: 2)
  let_go = reading(tab, second_peg.slider)
  expect let_go != "−0.7" and reading(tab, rail.slider) != "0"
  tab.cancel_touch()
  expect reading(tab, second_peg.slider) == let_go and reading(tab, rail.slider) == "0"
}

test "a guess that's let go on one strip stays, though the finger on another is canceled" {
  tab = open_phone("/")
  touch(tab, top_strip, 8.0)
  tab.finger_move(top_strip, 50.0, 8.0)
  tab.finger_down(second_strip, 8.0, 8.0, finger: 2)
  tab.finger_move(second_strip, 90.0, 8.0, finger: 2)
  tab.finger_up(finger: 2)
  let_go = state_of(tab)
  tab.cancel_touch()
  expect reading(tab, top_strip) != "0.04" and state_of(tab) == let_go
}

test "a canceled drag of a peg brings back the reader's wall, and leaves nothing to undo" {
  tab = open_phone("/")
  tab.press_in(right_wall.slider, "end")
  touch(tab, second_peg.knob, 8.0)
  tab.finger_move(second_peg.knob, 40.0, 8.0)
  expect reading(tab, second_peg.slider) != "−0.7" and reading(tab, right_wall.slider) != "3"
  tab.cancel_touch()
  expect reading(tab, second_peg.slider) == "−0.7" and reading(tab, right_wall.slider) == "3"
  expect tab.is_disabled("Undo")
}

test "a canceled drag of the rail adds no step to undo" {
  tab = open_phone("/")
  tab.click(button("#reshape", "Double root"))
  touch(tab, rail.knob, 8.0)
  tab.finger_move(rail.knob, 8.0, 40.0)
  expect reading(tab, rail.slider) != "0"
  tab.cancel_touch()
  expect reading(tab, rail.slider) == "0"
  tab.click("Undo")
  expect words(tab, "#reshape .shapes [aria-pressed=true]") == "Four roots"
  expect tab.is_disabled("Undo")
}

test "suggested walls still follow the tolerance after a canceled drag" {
  // At 10⁻³ a wall at −3 would stand on the root −2.9996.
  tab = open_phone("/")
  type_curve(tab, "0.1x^3 - 0.89976x", chapter: "#bracket")
  tab.finger_down(left_wall.knob, 8.0, 8.0)
  tab.finger_move(left_wall.knob, 40.0, 8.0)
  tab.cancel_touch()
  expect reading(tab, left_wall.slider) == "−3"
  tab.type(field("#bracket", "Digits of tolerance"), "3")
  expect reading(tab, left_wall.slider) == "−1.5"
}

test "a scroll doesn't cut short the opening figure's animation" {
  tab = open_phone("/")
  tab.click("Bounce")
  scroll_from(tab, hero_plot)
  expect tab.count(css(".hero .orbit")) == 0
  wait(10s)
  expect tab.count(css(".hero .orbit")) == 1
}

test "a finger that heads down a plot doesn't move the guess even for a moment" {
  tab = open_phone("/")
  touch(tab, reshape_plot, 12.0)
  tab.finger_move(reshape_plot, 13.0, 16.0)
  expect reading(tab, reshape_plot) == "0.04"
}

test "a drag whose slider goes from under the finger is canceled then, and not by a later scroll" {
  tab = open_phone("/")
  touch(tab, bracket_plot, 220.0)
  tab.finger_move(bracket_plot, 240.0, 8.0)
  expect reading(tab, reshape_plot) != "0.04"
  tab.finger_down(left_wall.knob, 8.0, 8.0, finger: 2)
  tab.finger_move(left_wall.knob, -50.0, 8.0, finger: 2)
  tab.finger_up(finger: 2)
  tab.finger_up()
  expect tab.count(css(".refusal")) == 1
  before = reading(tab, reshape_plot)
  scroll_from(tab, reshape_plot)
  expect [before, reading(tab, reshape_plot)] == ["0.04", "0.04"]
}
