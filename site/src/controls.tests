import test_tabs { BrowserTab, css, open_tab, wait }
import ./helpers {
  button, chapters, detail, expect_multiplier, field, headlines, root_list, set_multiplier, slider,
  table_points, type_curve, type_guess, wall_readings, words, x_middle,
}

with test_tabs

test "a multiplier of 2 cures the double root in chapters 2 to 4, and changes nothing above them" {
  tab = open_tab("/")
  tab.click("Root A")
  above = words(tab, ".hero .caption, #predict .cards")
  tab.click(button("#reshape", "Double root"))
  expect_multiplier(tab, 1)
  expect detail(tab, "#reshape").starts_with("After 41 steps")

  set_multiplier(tab, "#reshape", 2)
  expect_multiplier(tab, 2)
  for chapter in chapters[..2] {
    expect headlines(tab, chapter) == ["Homes in on double root B"]
    expect detail(tab, chapter).starts_with("After 4 steps, x = 0.800000000001 passes")
  }

  tab.click("Show the numbers")
  expect table_points(tab)[1].to_float()?.to_fixed(5) == "0.92114"
  expect words(tab, ".hero .caption, #predict .cards") == above
}

test "a multiplier of 3 takes every start to the triple root, with or without walls" {
  tab = open_tab("/")
  set_multiplier(tab, "#atlas", 3)
  tab.click(button("#atlas", "Triple root"))
  for chapter in chapters {
    expect detail(tab, chapter).starts_with("After 1 step, x = 0.500000000000 passes")
  }

  expect tab.texts(css(".census li"))[0] == "triple root A 601"
  expect wall_readings(tab) == ["−2.5", "2.5"]
  expect words(tab, ".outcomes .key") == "triple root A 501 | triple root A 501"
}

test "a multiplier of 5 reaches a quintuple root in one step" {
  tab = open_tab("/")
  set_multiplier(tab, "#reshape", 5)
  type_curve(tab, "x^5")
  type_guess(tab, "1")
  expect headlines(tab, "#reshape") == ["Homes in on quintuple root A"]
  expect detail(tab, "#reshape").starts_with("After 1 step, ")
  expect root_list(tab) == ["A 0.000, quintuple"]
}

test "a flat tangent still stalls, and the walls' step to the middle isn't stretched" {
  tab = open_tab("/")
  type_curve(tab, "6x^5 - 15x^4 + 10x^3")
  type_guess(tab, "1")
  tab.press_in(slider("#bracket", "Left wall"), "home")
  tab.press_in(slider("#bracket", "Right wall"), "end")
  set_multiplier(tab, "#bracket", 3)
  expect words(tab, ".unguarded") == "Stalls on a flat tangent"
  expect detail(tab, "#reshape").starts_with("At x₀ = 1.00 the tangent runs level")
  expect detail(tab, "#bracket").starts_with("After 6 steps, x = 0.000000000000 passes")
  expect x_middle(tab, css(".tier:first-child .mark"), css(".funnel")) == -1.0
  expect x_middle(tab, css(".tier:nth-child(2) .mark"), css(".funnel")).is_near(-0.225, 0.006)
  tab.type("Guarded step", "2")
  expect words(tab, ".walk .hint")
    == "The bracket is 2.00 wide. Stretched 3×, the step from the tangent at x₁ lands inside it, so it’s followed."
}

test "a run that runs away has its own caption, color and count" {
  tab = open_tab("/")
  type_curve(tab, "2x - 1")
  type_guess(tab, "2")
  set_multiplier(tab, "#reshape", 3)
  expect words(tab, ".caption.tone-runaway strong, .unguarded")
    == "Runs away | Runs away | Runs away"
  expect detail(tab, "#reshape").starts_with("After 30 steps, x is out at about 1.61×10⁹.")
  expect tab.count(css("#reshape .level")) == 0
  tab.click("Show the numbers")
  expect table_points(tab)[1..4]
    == ["−2.500000000000000", "6.500000000000000", "−11.500000000000000"]
  expect words(tab, ".census li")
    == "root A 1 | bounces forever 0 | flat tangent 0 | runs away 600 | undecided 0"
  expect words(tab, ".outcomes .key") == "root A 1 runs away 500 | root A 501"

  tab.hover(css("#rung-1"))
  wait(100ms)
  expect tab.count(css("#rung-0 rect")) == 3 and tab.count(css("#rung-0 rect.tone-runaway")) == 2
}

test "the multiplier stands beside the step limit, even on a phone" {
  tab = open_tab("/?setup=m5_200000_12_100_t_-100000_200000")
  for width in [1280, 360, 320] {
    tab.resize(width, 740)
    expect not tab.overflows_horizontally(css("html"))
    for chapter in chapters {
      limit = tab.bounding_box(field(chapter, "Step limit"))
      box = tab.bounding_box(field(chapter, "Step multiplier"))
      expect box.y == limit.y and box.x > limit.x + limit.width and box.width > 120.0
    }
  }
}

test "the multiplier holds still under the pointer, though the words above it change" {
  tab = open_tab("/?setup=200000_12_60_t_-100000_200000")
  for width in [1280, 320] {
    tab.resize(width, 740)
    var places = List<List<F64>>()
    for multiplier in 1..=3 {
      set_multiplier(tab, "#reshape", multiplier)
      places.push(chapters.map(chapter => tab.bounding_box(css("{chapter} .side")).height.round()))
    }

    expect places[1] == places[0] and places[2] == places[0]
  }
}
