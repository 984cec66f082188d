import test_tabs { BrowserTab, css, open_blank_tab, wait }
import ./helpers { enter, field, headlines, reading, slider }

with test_tabs

fn open_phone(address: Str) -> BrowserTab {
  tab = open_blank_tab()
  tab.add_touch_screen()
  tab.resize(390, 780)
  tab.visit(address)
  tab
}

// The browser takes this for a scroll, once the page has heard the first move or two.
fn swipe_up(tab: BrowserTab, target: Str) {
  tab.finger_down(target, 40.0, 30.0)
  tab.finger_move(target, 41.0, 27.0)
  tab.finger_move(target, 42.0, -60.0)
  tab.finger_up()
}

test "scrolling over chapter 4's plot keeps a guess that's outside its walls" {
  tab = open_phone("/")
  enter(tab, "#reshape", "Guess", "-2")
  swipe_up(tab, slider("#bracket", "Starting guess"))
  expect reading(tab, slider("#reshape", "Starting guess")) == "−2.00"

  enter(tab, "#reshape", "Curve", "x^2 - 2")
  enter(tab, "#reshape", "Guess", "1")
  swipe_up(tab, slider("#bracket", "Starting guess"))
  expect tab.value(field("#bracket", "Guess")) == "1.00"
  expect headlines(tab, "#reshape") == ["Homes in on root B"]
  tab.click("Copy a link to my curve and guess")
  expect tab.copied()?.ends_with("/?setup=100000_12_60_t_-200000_0_100000#reshape") == true
}
