import test_tabs { css, open_blank_tab, open_tab, wait }
import ./helpers {
  button, detail, formula, headlines, open_still, slider, table_points, type_curve, type_guess,
}

with test_tabs

test "the page opens on a curve with its roots" {
  tab = open_tab("/")
  expect tab.texts(css(".hero .root-pin")) == ["A", "B", "C"]
}

test "the example in README.md goes just as it's shown" {
  tab = open_tab("/")
  type_curve(tab, "x^2 - 2")
  type_guess(tab, "1")
  expect headlines(tab, "#reshape") == ["Homes in on root B"]
  expect detail(tab, "#reshape")
    == "After 5 steps, x = 1.414213562373 passes the tolerance of 10⁻¹²."
  tab.click("Show the numbers")
  expect table_points(tab)[..3] == ["1.000000000000000", "1.500000000000000", "1.416666666666667"]
  expect tab.name_of(css(".bars")) == "0, 1, 2, 5, 11, 15"

  type_guess(tab, "0")
  expect headlines(tab, "#reshape") == ["Stalls on a flat tangent"]
  expect headlines(tab, "#bracket") == ["Reaches root A"]
}

test "a chapter's name at the top goes to that chapter, and keeps what the reader has made" {
  tab = open_still("/")
  tab.click(button("#reshape", "Triple root"))
  tab.click("4 · Build two walls")
  wait(1s)
  expect tab.bounding_box(css("#bracket")).y.abs() < 2.0
  expect formula(tab, "#bracket") == "f(x) = (x − 0.5)³"
}

test "the page fits a phone, even with the guess and the walls at the edges" {
  tab = open_blank_tab()
  tab.set_reduced_motion(true)
  tab.resize(360, 740)
  tab.visit("/")
  tab.click(button("#reshape", "Five roots"))
  tab.press_in(slider("#reshape", "Starting guess"), "end")
  tab.press_in(slider("#bracket", "Right wall"), "end")
  tab.click("Show the numbers")
  tab.click("Root A")
  expect not tab.overflows_horizontally(css("html"))
}

test "a reload that shortens the page doesn't hold it at its foot" {
  tab = open_still("/")
  tab.click("Root C")
  tab.click("Copy a link to my curve and guess")
  tab.reload()
  wait(100ms)
  expect 0.0 < tab.bounding_box(css("footer")).y < 800.0
  tab.click("Root A")
  expect tab.is_disabled("Root A")
}

test "a random session breaks nothing" {
  set_time_limit(3m)
  tab = open_still("/")
  tab.run_random_steps(60)
}
