import test_tabs { css, open_tab }
import ./helpers {
  button, detail, field, headlines, slider, table_points, type_curve, type_guess, words,
}

with test_tabs

test "the chart shows a double root gaining a digit every three steps or so" {
  tab = open_tab("/")
  tab.click(button("#reshape", "No roots"))
  expect tab.texts(css(".chart .hint")) == ["No digit is correct where this run stops."]

  // Lowering the rail to the axis makes x², so the points are 1.5, 0.75, 0.375 and so on.
  tab.press_in(slider("#reshape", "Lift"), "shift+down")
  expect tab.name_of(css(".bars")).starts_with("0, 0, 0, 0, 1, 1, 1, 1, 2, 2, 2, 3, ")
  expect tab.count(css(".bar")) == 42 and tab.texts(css(".bar b")) == ["12"]
  expect tab.attribute(css(".bar:last-child"), "style")?.contains("height: 80%") == true
  expect tab.texts(css(".chart .hint"))
    == ["At a double root each step leaves 1/2 of the error, so every digit costs 3.3 steps."]
}

test "the table has each step's numbers, and follows the curve" {
  tab = open_tab("/")
  tab.click("Show the numbers")
  tab.click(button("#reshape", "No roots"))

  // This makes x² − 2, and the guess is 1.5.
  for _ in 0..3 { tab.press_in(slider("#reshape", "Lift"), "shift+down") }
  expect tab.texts(css(".numbers tbody tr"))[..3] == [
    "0 1.500000000000000 0.250 3.00 1",
    "1 1.416666666666667 0.00694 2.83 2",
    "2 1.414215686274510 6.01×10⁻⁶ 2.83 5",
  ]
  expect tab.texts(css(".bar b")) == ["1", "2", "5", "11", "15"]
}

test "a leap far to the left has its sign on the plot, and fewer places in the table" {
  tab = open_tab("/")
  type_curve(tab, "x^2 - 2")
  type_guess(tab, "-0.001")
  expect headlines(tab, "#reshape") == ["Strays, then returns to root A"]
  expect detail(tab, "#reshape").starts_with("After 15 steps")
  expect words(tab, "#reshape .off-plot") == "← out to −1000"
  tab.click("Show the numbers")
  points = table_points(tab)
  expect points[2] == "−500.001"
  expect points[5].starts_with("−62.51") and points[5].cut('.').1?.size == 15
}

test "the chart's goal line follows the tolerance" {
  tab = open_tab("/")
  tab.type(field("#reshape", "Digits of tolerance"), "3")
  expect tab.texts(css(".goal")) == ["3 needed"]
  expect tab.attribute(css(".goal"), "style")?.contains("bottom: 20%") == true
}

test "no digit in the table is cut off, even on a phone" {
  tab = open_tab("/")
  tab.click(button("#reshape", "No roots"))
  tab.click("Show the numbers")
  expect not tab.overflows_horizontally(css(".numbers td"))
  tab.resize(360, 740)
  expect not tab.overflows_horizontally(css(".numbers td"))
}

test "the chart's words follow the multiplier" {
  tab = open_tab("/")
  for (shape, multiplier, sentence) in [
    ("Double root", 2, "Close to a double root, each step about doubles the correct digits."),
    (
      "Triple root",
      2,
      "At a triple root each step leaves 1/3 of the error, so every digit costs 2.1 steps.",
    ),
    ("Triple root", 3, "Close to a triple root, each step about doubles the correct digits."),
    (
      "Triple root",
      4,
      "At a triple root each step leaves 1/3 of the error, so every digit costs 2.1 steps.",
    ),
    (
      "Triple root",
      5,
      "At a triple root each step leaves 2/3 of the error, so every digit costs 5.7 steps.",
    ),
  ] {
    tab.click(button("#reshape", shape))
    tab.type(field("#reshape", "Step multiplier"), "{multiplier}")
    expect tab.texts(css(".chart .hint")) == [sentence]
  }

  expect tab.count(css(".bar")) == 61 and tab.texts(css(".bar b")) == ["10"]
}

test "an overshoot is explained whether or not a digit is correct" {
  tab = open_tab("/?setup=m2_100000_12_60_-20_0_0")
  overshoot = "At a simple root each step overshoots by about the whole error or more."
  expect tab.texts(css(".chart .hint")) == ["No digit is correct where this run stops. {overshoot}"]
  type_guess(tab, "1.41")
  expect tab.texts(css(".chart .hint")) == [overshoot]
}

// Each row is a multiplicity and each column a multiplier, from 1 to 5. They were worked by hand.
test "every multiplicity has its pace at every multiplier" {
  rows: List<Text> = [
    "doubles, overshoots, overshoots, overshoots, overshoots",
    "1/2 3.3, doubles,    1/2 3.3,    overshoots, overshoots",
    "2/3 5.7, 1/3 2.1,    doubles,    1/3 2.1,    2/3 5.7",
    "3/4 8.0, 1/2 3.3,    1/4 1.7,    doubles,    1/4 1.7",
    "4/5 10.3, 3/5 4.5,   2/5 2.5,    1/5 1.4,    doubles",
  ]
  for i, row in rows {
    for j, cell in row.split(',').list() {
      phrase = match cell.trim().cut(' ') {
        (share, some(steps)) => "leaves {share} of the error, so every digit costs {steps} steps."
        (word, none) => " {word} "
      }

      expect pace_at_root(i + 1, j + 1).contains(phrase)
    }
  }
}

test "both points of an exact cycle have the places and the digits that they have by hand" {
  tab = open_tab("/")
  tab.click("Show the numbers")
  type_curve(tab, "x^3 - 0.05x")
  type_guess(tab, "0.1")
  expect tab.name_of(css(".bars")) == "1, 1, 1"
  expect tab.texts(css(".numbers tbody tr"))[1] == "1 −0.100000000000000 0.00400 −0.0200 1"

  type_curve(tab, "x^3 - 26.45x")
  type_guess(tab, "2.3")
  expect table_points(tab) == ["2.300000000000000", "−2.300000000000000", "2.300000000000000"]
}
