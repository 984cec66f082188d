import test_tabs { BrowserTab, css, wait }
import ./helpers { open_still, reading, slider }

with test_tabs

const guess_slider = slider("#predict", "Starting guess")

fn press(tab: BrowserTab, button: Str) {
  tab.click(button)
  wait(100ms)
}

test "nothing is given away before a prediction, and the guess is locked after it" {
  tab = open_still("/")
  tab.press_in(guess_slider, "right")
  expect tab.is_visible("Where will −1.72 end up?") and tab.is_disabled("Next step")
  expect tab.count(css("#predict .trail, #predict .step-card, #predict .answer")) == 0
  press(tab, "Root A")
  expect tab.count(guess_slider) == 0 and tab.is_disabled("Root B") and tab.is_disabled("Sly")
  expect tab.count(css("#predict .step-card")) == 6
}

test "the digits multiply from card to card" {
  tab = open_still("/")
  press(tab, "Root A")
  expect tab.texts(css(".gain")) == [
    "0 correct digits",
    "0 → 1 correct digit",
    "1 → 2 correct digits",
    "2 → 4 correct digits",
    "4 → 8 correct digits",
    "8 → 15 correct digits",
  ]
  press(tab, "Skip to the end")
  expect tab.texts(css(".ledger mark"))
    == ["−1.9", "−1.91", "−1.9084", "−1.90838762", "−1.908387615178216"]
  expect tab.texts(css(".answer .kicker, .answer h3, .score"))
    == ["You said: Root A", "You called it.", "1 of 1 right"]
}

test "scrolling draws the steps and zooms in, and scrolling back undoes them" {
  tab = open_still("/")
  press(tab, "Root A")
  press(tab, "Next step")
  expect tab.count(css(".ledger small")) == 2 and tab.count(css(".zoom")) == 0
  card = tab.bounding_box(css("#card-1")).height
  tab.scroll_by(css(".stage"), 0.0, 3.0 * card)
  wait(100ms)
  expect tab.count(css(".ledger small")) == 5 and tab.count(css("#predict .tangent")) == 4
  expect tab.texts(css(".zoom")) == ["magnified 403×"]
  press(tab, "Back")
  expect tab.count(css(".ledger small")) == 4
}

test "each round is marked once, and leads on to the next challenge" {
  tab = open_still("/")
  tab.double_click("Root A")
  press(tab, "Try another guess")
  expect reading(tab, guess_slider) == "1.50" and tab.count(css(".ledger small")) == 1
  press(tab, "Root C")
  expect tab.texts(css(".answer .kicker, .answer h3, .answer strong, .score"))
    == ["You said: Root C", "It fooled you.", "Leaps to root A", "1 of 2 right"]
  expect tab.is_visible("Step 10, skipping 5")
  press(tab, "Try another guess")
  press(tab, "No root")
  expect tab.texts(css(".answer .kicker, .answer h3, .answer strong, .score"))
    == ["You said: No root", "You called it.", "Bounces forever", "2 of 3 right"]
}

test "with smooth scrolling too, a new round starts at its question" {
  tab = test_tabs.open_tab("/")
  for step in ["Root B", "Skip to the end", "Try another guess"] {
    tab.click(step)
    wait(2s)
  }

  question = tab.bounding_box(css("#question"))
  expect tab.is_focused(css("#question")) and 0.0 < question.y < 800.0
}

test "a double click on the next round's button doesn't make its prediction too" {
  tab = open_still("/")
  press(tab, "Root A")
  press(tab, "Skip to the end")
  tab.double_click("Try another guess")
  wait(100ms)
  expect tab.is_enabled("Root A")
}
