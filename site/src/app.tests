import test_tabs { css, open_blank_tab, open_tab, wait }
import ./helpers { button, formula, open_still, slider }

with test_tabs

test "the page opens on a curve with its roots" {
  tab = open_tab("/")
  expect tab.texts(css(".hero .root-pin")) == ["A", "B", "C"]
}

test "a chapter's name at the top goes to that chapter, and keeps what the reader has made" {
  tab = open_still("/")
  tab.click(button("#reshape", "Triple root"))
  tab.click("4 · Build two walls")
  wait(1s)
  expect tab.bounding_box(css("#bracket")).y.abs() < 2.0
  expect formula(tab, "#bracket") == "f(x) = (x − 0.5)³"
}

test "the page fits a phone, even with the guess and the walls at the edges" {
  tab = open_blank_tab()
  tab.set_reduced_motion(true)
  tab.resize(360, 740)
  tab.visit("/")
  tab.click(button("#reshape", "Five roots"))
  tab.press_in(slider("#reshape", "Starting guess"), "end")
  tab.press_in(slider("#bracket", "Right wall"), "end")
  tab.click("Show the numbers")
  tab.click("Root A")
  expect not tab.overflows_horizontally(css("html"))
}

test "a reload that shortens the page doesn't hold it at its foot" {
  tab = open_still("/")
  tab.click("Root C")
  tab.click("Copy a link to my curve and guess")
  tab.reload()
  wait(100ms)
  expect 0.0 < tab.bounding_box(css("footer")).y < 800.0
  tab.click("Root A")
  expect tab.is_disabled("Root A")
}

test "a random session breaks nothing" {
  set_time_limit(3m)
  tab = open_still("/")
  tab.run_random_steps(60)
}
