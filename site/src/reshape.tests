import test_tabs { css, open_tab }
import ./helpers {
  button, detail, field, formula, headlines, point_in, reading, root_list, share_of, slider,
  type_curve,
}

with test_tabs

const chapter = "#reshape"

test "each ready-made curve does what its name says" {
  tab = open_tab("/")
  for (shape, roots, headline) in [
    ("Five roots", 5, "Leaps to root B"),
    ("Double root", 2, "Homes in on double root B"),
    ("Triple root", 1, "Undecided after 60 steps"),
    ("Flat spot", 1, "Stalls on a flat tangent"),
    ("A trap", 3, "Bounces forever"),
    ("No roots", 0, "Undecided after 60 steps"),
    ("Four roots", 4, "Leaps to root B"),
  ] {
    tab.click(button(chapter, shape))
    expect tab.count(css("#reshape .root-pin")) == roots and headlines(tab, chapter) == [headline]
  }
}

test "dragging one peg onto another makes a double root, and is one step to undo" {
  tab = open_tab("/")
  peg = slider(chapter, "Peg 2")
  point_in(tab, peg, share_of(-0.7), 0.5)
  tab.pointer_down()
  point_in(tab, peg, share_of(0.0), 0.5)
  point_in(tab, peg, share_of(0.52), 0.2)
  tab.pointer_up()
  expect formula(tab, chapter) == "f(x) = (x + 1.8)(x − 0.5)²(x − 1.7)"
  expect root_list(tab) == ["A −1.800", "B 0.500, double", "C 1.700"]
  tab.click("Undo")
  expect reading(tab, peg) == "−0.7" and tab.is_disabled("Undo")
}

test "a peg that's a tenth from another is the one that moves when it's dragged" {
  tab = open_tab("/?setup=200000_12_60_0_4_5")
  peg = slider(chapter, "Peg 1")
  point_in(tab, peg, share_of(0.4), 0.5)
  tab.pointer_down()
  point_in(tab, peg, share_of(0.5), 0.5)
  tab.pointer_up()
  expect formula(tab, chapter) == "f(x) = (x − 0.5)²"
}

test "lifting the rail turns a double root into a flat spot" {
  tab = open_tab("/")
  tab.click(button(chapter, "Double root"))

  // This plot goes from −4 to 4, so a quarter of the way down is 2.
  rail = slider(chapter, "Lift")
  point_in(tab, rail, 0.02, 0.5)
  tab.pointer_down()
  point_in(tab, rail, 0.02, 0.25)
  tab.pointer_up()
  expect formula(tab, chapter) == "f(x) = (x + 1.5)(x − 0.8)² + 2"
  expect root_list(tab) == ["A −1.797"] and tab.count(css(".flat-spot")) == 2
}

test "pegs come and go, from two to five" {
  tab = open_tab("/")
  tab.click("Add a peg")
  expect root_list(tab).size == 5 and tab.is_disabled("Add a peg")
  for _ in 0..3 { tab.click("Remove a peg") }
  expect formula(tab, chapter) == "f(x) = (x + 1.8)(x + 0.7)" and tab.is_disabled("Remove a peg")
  tab.press_in(slider(chapter, "Lift"), "end")
  expect root_list(tab) == ["The curve never meets the axis."]
}

test "more steps or a looser tolerance settle an undecided run" {
  tab = open_tab("/")
  tab.click(button(chapter, "Triple root"))

  // The error is 1.5 × (2/3)ⁿ, which is under 10⁻¹² at 70 steps and under 10⁻³ at 19.
  tab.type(field(chapter, "Step limit"), "69")
  expect headlines(tab, chapter) == ["Undecided after 69 steps"]
  tab.type(field(chapter, "Step limit"), "70")
  expect headlines(tab, chapter) == ["Homes in on triple root A"]
  tab.type(field(chapter, "Digits of tolerance"), "3")
  expect detail(tab, chapter) == "After 19 steps, x = 0.501 passes the tolerance of 10⁻³."
}

test "the list of roots has as many places as it takes to tell them apart" {
  tab = open_tab("/")
  type_curve(tab, "x^2 - 100")
  expect root_list(tab) == ["A −10.000", "B 10.000"]
  type_curve(tab, "x^2 - 0.00001x")
  expect root_list(tab) == ["A 0.00000", "B 0.00001"]
}
