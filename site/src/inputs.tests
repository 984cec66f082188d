import test_tabs { BrowserTab, css, open_tab, wait }
import ./helpers {
  button, chapters, detail, expect_shown, field, formula, headlines, point_in, reading, root_list,
  share_of, slider, submit_field, type_curve, type_guess, wall_readings, words, x_middle,
}

with test_tabs

test "the classic bounce can be typed, and walls cure it" {
  tab = open_tab("/")
  type_curve(tab, "x^3 - 2x + 2")
  type_guess(tab, "0")
  expect root_list(tab) == ["A −1.769"] and headlines(tab, "#reshape") == ["Bounces forever"]
  tab.click("Show the numbers")
  expect tab.texts(css(".numbers tbody tr")) == [
    "0 0.000000000000000 2.00 −2.00 0",
    "1 1.000000000000000 1.00 1.00 0",
    "2 0.000000000000000 2.00 −2.00 0",
  ]

  tab.press_in(slider("#bracket", "Left wall"), "home")
  tab.press_in(slider("#bracket", "Right wall"), "end")
  expect detail(tab, "#bracket").starts_with("After 6 steps, x = −1.7692923542386 passes")
  tab.type("Guarded step", "1")
  expect words(tab, ".walk .hint").ends_with("so the step goes to the middle.")
  expect x_middle(tab, css(".tier:first-child .mark"), css(".funnel")) == -1.5
}

test "typed triple and double roots are found as such" {
  tab = open_tab("/")
  type_curve(tab, "27x^3 - 27x^2 + 9x - 1")
  type_guess(tab, "1")
  expect root_list(tab) == ["A 0.333, triple"]
  expect headlines(tab, "#reshape") == ["Undecided after 60 steps"]
  tab.type(field("#reshape", "Step limit"), "100")
  expect detail(tab, "#reshape").starts_with("After 68 steps, x = 0.333333333334 passes")

  type_curve(tab, "x^4 - 4x^2 + 4")
  expect root_list(tab) == ["A −1.414, double", "B 1.414, double"]
  expect tab.has_text(css(".refusal"), "no bracket can catch")
  type_guess(tab, "0")
  expect headlines(tab, "#reshape") == ["Stalls on a flat tangent"]
  type_guess(tab, "2")
  expect detail(tab, "#reshape").starts_with("After 40 steps, x = 1.414213562374 passes")
  type_curve(tab, "x^4 - 4x^2 + 4.00001")
  expect root_list(tab) == ["The curve never meets the axis."]
}

test "a typed guess is used exactly, and the strips move to it" {
  tab = open_tab("/")
  type_curve(tab, "x^3 - 2x^2 - 11x + 12", chapter: "#atlas")
  expect root_list(tab) == ["A −3.000", "B 1.000", "C 4.000"]
  for (guess, root, steps) in [("2.35287", "C", 15), ("2.35284", "A", 14), ("2.35283", "B", 10)] {
    type_guess(tab, guess, chapter: "#atlas")
    expect words(tab, "#atlas .caption strong").ends_with("root {root}")
    expect detail(tab, "#atlas").contains("After {steps} steps")
  }

  expect tab.texts(css(".beam span"))[4..] == ["2.34983", "2.35583"]
}

test "entering the curve in use keeps its pegs, and another is one step to undo" {
  tab = open_tab("/")
  tab.click(button("#reshape", "Double root"))
  expect_shown(tab, "x³ − 0.1x² − 1.76x + 0.96", "1.75")
  tab.press_in(slider("#bracket", "Right wall"), "end")
  tab.click(css("#reshape .entry-curve button"))
  type_curve(tab, "0.96 - 1.76x - 0.1x^2 + x^3")
  expect_shown(tab, "x³ − 0.1x² − 1.76x + 0.96", "1.75")
  expect tab.count(css(".peg")) == 3 and wall_readings(tab) == ["−2.5", "3"]

  line = "A typed curve has no pegs or rail. A ready-made curve brings them back."
  type_curve(tab, "2x - 1")
  expect tab.count(css(".peg, .rail")) == 0 and tab.is_visible(line)
  expect tab.is_disabled("Add a peg") and tab.is_disabled("Remove a peg")
  expect detail(tab, "#reshape").starts_with("After 1 step, x = 0.500000000000 passes")
  expect_shown(tab, "2x − 1", "1.75")

  type_curve(tab, "-1 + 2x")
  tab.click("Undo")
  expect words(tab, "#reshape .shapes [aria-pressed=true]") == "Double root"
  expect tab.count(css(".peg")) == 3 and not tab.is_visible(line)
  tab.click("Undo")
  expect tab.is_disabled("Undo")
}

test "a refusal says why, keeps her text, and changes nothing else" {
  tab = open_tab("/")
  before = (formula(tab, "#reshape"), detail(tab, "#reshape"))
  for (label, text, reason) in [
    ("Curve", "sin(x)", "“sin(x)” couldn’t be read."),
    ("Curve", "(x-1)^2", "“(x-1)^2” couldn’t be read."),
    ("Curve", "", "There’s nothing to read."),
    ("Curve", "x^6 - 1", "The degree must be 1 to 5"),
    ("Curve", "x - x + 2", "The degree must be 1 to 5"),
    ("Curve", "101x", "Each coefficient must be"),
    ("Curve", "x^2 - 0.000001", "Each coefficient must be"),
    ("Curve", "0.5x^2 - 60", "Every real root must be from −10 to 10."),
    ("Curve", "x^5 - 9x^4", "The slope at each root must be"),
    ("Curve", "100x^5 - 100x^2 + 0.2x - 0.0001", "Different real roots must be"),
    ("Guess", "3.1", "The guess must be from −3 to 3."),
    ("Guess", "0.123456", "The guess can have at most five decimal places."),
    ("Guess", "two", "That couldn’t be read."),
  ] {
    submit_field(tab, "#atlas", label, text)
    expect words(tab, "#atlas-{label.lower_ascii()}-note").starts_with(reason)
    expect tab.value(field("#atlas", label)) == text
    expect tab.attribute(field("#atlas", label), "aria-invalid") == "true"
    expect (formula(tab, "#reshape"), detail(tab, "#reshape")) == before and tab.is_disabled("Undo")
    expect reading(tab, slider("#atlas", "Starting guess")) == "0.04"
  }
}

test "each field follows its own part of the page, over any text that was left in it" {
  tab = open_tab("/?setup=150000_12_60_0_0_10")
  type_curve(tab, "sin(x)")
  type_guess(tab, "two")
  tab.type(field("#bracket", "Curve"), "x^")
  tab.press_in(slider("#atlas", "Starting guess"), "right")
  expect tab.value(field("#reshape", "Guess")) == "1.51"
  expect tab.value(field("#reshape", "Curve")) == "sin(x)" and tab.count(css(".hint.refused")) == 1

  peg = slider("#reshape", "Peg 2")
  point_in(tab, peg, share_of(1.0), 0.5)
  tab.pointer_down()
  point_in(tab, peg, share_of(-2.0), 0.5)
  expect_shown(tab, "x² + 2x", "1.51")
  tab.pointer_up()
  tab.click("Undo")
  expect_shown(tab, "x² − x", "1.51")
  expect tab.count(css(".hint.refused")) == 0
}

test "a typed curve keeps the stopping rule, and its walls are suggested afresh each time" {
  tab = open_tab("/?setup=290000_5_7_0_0_10")
  tab.type(field("#bracket", "Curve"), "x - 1")
  tab.click(css("#bracket .entry-curve button"))
  expect words(tab, "#bracket .method-controls b") == "10⁻⁵ | 7 | 1"
    and wall_readings(tab) == ["−2.5", "2.5"]
  tab.press_in(slider("#bracket", "Left wall"), "home")
  type_curve(tab, "x - 2")
  type_curve(tab, "x - 1")
  expect wall_readings(tab) == ["−2.5", "2.5"]
}

test "a guess that's typed outside the walls starts from the nearer one, in that chapter alone" {
  tab = open_tab("/")
  tab.type(field("#bracket", "Guess"), "-2.71828")
  tab.click(css("#bracket .entry-guess button"))
  expect chapters.map(chapter => reading(tab, slider(chapter, "Starting guess")))
    == ["−2.71828", "−2.71828", "−1.30"]
  expect tab.value(field("#bracket", "Guess")) == "−2.71828"
}

test "the fields fit a phone, and a refusal doesn't move the plot" {
  set_time_limit(2m)
  tab = open_tab("/")
  for width in [1280, 900, 360, 320] {
    tab.resize(width, 740)
    type_curve(tab, "x")
    height = tab.bounding_box(css("#reshape .inputs")).height
    type_curve(tab, "w".repeat(200))
    type_guess(tab, "0.123456")
    expect tab.bounding_box(css("#reshape .inputs")).height == height
    type_curve(tab, "-99.99999x^5 + 88.88888x^4 - 77.77777x^3 + 66.66666x^2 - 55.55555x + 0.00001")
    type_guess(tab, "1")
    expect not tab.overflows_horizontally(css("html"))
    for chapter in chapters {
      expect tab.bounding_box(field(chapter, "Curve")).width > 220.0
      expect not tab.overflows_horizontally(css("{chapter} .inputs"))
    }
  }
}
