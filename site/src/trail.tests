import test_tabs { BrowserTab, css, open_tab }
import ./helpers { headlines, x_middle }

with test_tabs

// The x of each point that a path goes through, on a plot of the whole range.
fn xs_of(tab: BrowserTab, selector: Str) -> List<F64> {
  path = tab.attribute(css(selector), "d") else panic("it's a path")
  path[1..].replace("M", "L").split('L').list().map(point => {
    across = point.cut(' ').0.to_float() else panic("it's a number")
    (across * 0.06 - 3.0).round_to(2)
  })
}

test "a doubled step on x² − 2 is a tangent from 1 to 1.5, and a stretch from there to 2" {
  tab = open_tab("/?setup=m2_100000_12_60_t_-200000_0_100000")
  for chapter in ["#reshape", "#atlas"] {
    expect headlines(tab, chapter) == ["Bounces forever"]
    expect xs_of(tab, "{chapter} .tangent:nth-child(2)") == [1.0, 1.5]
    expect xs_of(tab, "{chapter} .stretch:nth-child(3)") == [1.5, 2.0]
    expect xs_of(tab, "{chapter} .tangent:nth-child(5)") == [2.0, 1.5]
    expect xs_of(tab, "{chapter} .stretch:nth-child(6)") == [1.5, 1.0]
    expect x_middle(tab, css("{chapter} .layer + .crossing"), css("{chapter} .plot")) == 1.5
  }

  // The moving loop keeps to each riser, tangent and stretch.
  expect xs_of(tab, "#reshape .orbit")
    == [1.0, 1.0, 1.0, 1.5, 1.5, 2.0, 2.0, 2.0, 2.0, 1.5, 1.5, 1.0]
  expect tab.count(css(".hero .stretch")) == 0
}

test "a stretch that the walls turn down is drawn to where it would have landed" {
  // On 2x − 1 the tripled step from 2 would end on the left wall, so it goes to the middle.
  tab = open_tab("/?setup=m3_200000_12_60_t_-100000_200000")
  tab.type("Guarded step", "1")
  expect xs_of(tab, "#bracket path.refused:not(.stretch)") == [2.0, 0.5]
  expect xs_of(tab, "#bracket .refused.stretch") == [0.5, -2.5]
  expect tab.count(css("#bracket .hop")) == 1 and tab.count(css("#bracket .stretch")) == 1
}

test "a guarded step that's followed is drawn like a plain one" {
  tab = open_tab("/?setup=m3_200000_12_60_0_5_5_5")
  expect xs_of(tab, "#bracket .tangent") == [2.0, 1.5]
  expect xs_of(tab, "#bracket .stretch") == [1.5, 0.5]
}

test "with a multiplier of 1, no stretch is marked" {
  expect open_tab("/").count(css(".stretch, .crossing")) == 0
}
