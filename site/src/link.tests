import test_tabs { css, open_tab, wait }
import ./helpers {
  button, detail, expect_multiplier, expect_shown, field, formula, headlines, open_still,
  set_multiplier, table_points, type_curve, type_guess, words,
}

with test_tabs

test "a copied link brings back the curve, the guess and the stopping rule" {
  tab = open_tab("/")
  tab.click(button("#atlas", "Triple root"))
  tab.type(field("#atlas", "Step limit"), "7")
  tab.click("Copy a link to my curve and guess")
  expect tab.copied()?.ends_with("/?setup=200000_12_7_0_5_5_5#reshape") == true

  tab.visit("/?setup=200000_12_7_0_5_5_5#reshape")
  wait(100ms)
  expect formula(tab, "#reshape") == "f(x) = (x − 0.5)³"
  expect headlines(tab, "#reshape") == ["Undecided after 7 steps"] and tab.is_disabled("Undo")
}

test "Newton's own cubic is tidied, and its link opens on the same run" {
  tab = open_tab("/")
  type_curve(tab, "-5 - x + x³ − 1*x")
  type_guess(tab, "2")
  tab.click("Copy a link to my curve and guess")
  link = "/?setup=200000_12_60_t_-500000_-200000_0_100000#reshape"
  expect tab.copied()?.ends_with(link) == true

  for each in [tab, open_tab(link)] {
    wait(100ms)
    expect formula(each, "#reshape") == "f(x) = x³ − 2x − 5"
    expect detail(each, "#reshape").starts_with("After 4 steps, x = 2.0945514815423 passes")
    expect_shown(each, "x³ − 2x − 5", "2.00")
    each.click("Show the numbers")
    expect each.texts(css(".numbers tbody tr"))[1].starts_with("1 2.100000000000000 ")
  }
}

test "a typed curve, a link and Undo all keep the multiplier" {
  tab = open_tab("/")
  set_multiplier(tab, "#reshape", 2)
  type_curve(tab, "x^4 - 4x^2 + 4")
  type_guess(tab, "2")
  tab.click("Copy a link to my curve and guess")
  link = "/?setup=m2_200000_12_60_t_400000_0_-400000_0_100000#reshape"
  expect tab.copied()?.ends_with(link) == true
  for each in [tab, open_tab(link)] {
    wait(100ms)
    expect_multiplier(each, 2)
    expect detail(each, "#reshape").starts_with("After 5 steps, x = 1.414213562373 passes")
    each.click("Show the numbers")
    expect table_points(each)[1] == "1.500000000000000"
  }

  tab.click("Undo")
  expect words(tab, "#reshape .shapes [aria-pressed=true]") == "Four roots"
  expect_multiplier(tab, 2)
}

test "an old link means a multiplier of 1" {
  tab = open_tab("/?setup=200000_12_60_t_-500000_-200000_0_100000")
  wait(100ms)
  expect_multiplier(tab, 1)
  expect detail(tab, "#reshape").starts_with("After 4 steps, x = 2.0945514815423 passes")
}

test "a shared link opens at the reader's curve" {
  tab = open_still("/?setup=200000_12_7_0_5_5_5#reshape")
  wait(1s)
  expect tab.bounding_box(css("#reshape")).y.abs() < 2.0
}

test "a damaged link says so, and leaves the usual curve" {
  tab = open_tab("/?setup=1_2")
  wait(100ms)
  expect tab.has_text(css(".toasts"), "couldn’t be read")
  expect headlines(tab, "#reshape") == ["Leaps to root B"]
}

test "a link to a curve that would be refused is damaged" {
  tab = open_tab("/?setup=0_12_60_t_-6000000_0_50000")
  wait(100ms)
  expect tab.has_text(css(".toasts"), "couldn’t be read")
  expect_shown(tab, "x⁴ + 0.3x³ − 3.39x² − 0.647x + 1.071", "0.04")
}

test "a link with a multiplier of 6 is damaged" {
  tab = open_tab("/?setup=m6_200000_12_60_0_5_5_5")
  wait(100ms)
  expect tab.has_text(css(".toasts"), "couldn’t be read")
  expect headlines(tab, "#reshape") == ["Leaps to root B"]
  expect_multiplier(tab, 1)
}
