import test_tabs { css, open_tab }
import ./helpers { chapters, type_curve, x_middle }

with test_tabs

test "only chapters 2 to 4 have a vertical scale" {
  tab = open_tab("/?setup=0_12_60_0_-15_8_8")
  for chapter in chapters {
    expect tab.texts(css("{chapter} .gridline")) == ["3", "2", "1", "0", "−1", "−2", "−3"]
  }

  expect tab.count(css(".hero .gridline, #predict .gridline")) == 0
}

test "a turning point is drawn at its height on the scale" {
  tab = open_tab("/")
  type_curve(tab, "20x^2 - 40")
  valley = tab.bounding_box(css(".flat-spot"))
  label = tab.bounding_box(css("#reshape .gridline span", text: "−40"))
  expect (valley.y + valley.height / 2.0).is_near(label.y + label.height / 2.0, 1.5)
}

test "a root that's beyond the plot is marked at that edge, with its letter and color" {
  tab = open_tab("/")
  type_curve(tab, "x^3 - 2x^2 - 11x + 12")
  for chapter in chapters {
    expect tab.texts(css("{chapter} .root-pin")) == ["A", "B"]
    mark = css("{chapter} .beyond.tone-c")
    expect tab.texts(mark) == ["C"] and x_middle(tab, mark, css("{chapter} .plot")) > 2.8
  }

  // The roots are −5, −4 and 1.
  type_curve(tab, "x^3 + 8x^2 + 11x - 20")
  expect tab.texts(css("#reshape .beyond")) == ["A", "B"]
  expect tab.name_of(css("#reshape .beyond.tone-b")) == "Root B is beyond the left edge"
  expect x_middle(tab, css("#reshape .beyond.tone-a"), css("#reshape .plot")) < -2.8
  upper = tab.bounding_box(css("#reshape .beyond.tone-a"))
  expect upper.y + upper.height <= tab.bounding_box(css("#reshape .beyond.tone-b")).y

  tab.visit("/?setup=0_12_60_15_-20_-20_-20")
  expect tab.texts(css("#reshape .beyond")) == ["A"]
}

test "the scale's labels fit on a phone's sheet, however large or tiny the curve" {
  tab = open_tab("/")
  tab.resize(320, 740)
  for text in ["100x^5", "0.00001x^5 - 0.00001x^4", "x^2 - 100", "100x^4 - 100x^2 - 100"] {
    type_curve(tab, text)
    sheet = tab.bounding_box(css("#reshape .sheet"))
    for label in tab.texts(css("#reshape .gridline")) {
      expect tab.bounding_box(css("#reshape .gridline span", text: label)).x > sheet.x
    }

    expect not tab.overflows_horizontally(css("html"))
  }
}
