import test_tabs { css, open_tab, wait }
import ./helpers { button, field, formula, headlines }

with test_tabs

test "a copied link brings back the curve, the guess and the stopping rule" {
  tab = open_tab("/")
  tab.click(button("#atlas", "Triple root"))
  tab.type(field("#atlas", "Step limit"), "7")
  tab.click("Copy a link to my curve and guess")
  expect tab.copied()?.ends_with("/?setup=200000_12_7_0_5_5_5#reshape") == true

  tab.visit("/?setup=200000_12_7_0_5_5_5#reshape")
  wait(100ms)
  expect formula(tab, "#reshape") == "f(x) = (x − 0.5)³"
  expect headlines(tab, "#reshape") == ["Undecided after 7 steps"] and tab.is_disabled("Undo")
}

test "a damaged link says so, and leaves the usual curve" {
  tab = open_tab("/?setup=1_2")
  wait(100ms)
  expect tab.has_text(css(".toasts"), "couldn’t be read")
  expect headlines(tab, "#reshape") == ["Leaps to root B"]
}
