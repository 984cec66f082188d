import test_tabs { BrowserTab, css, open_tab }
import ./helpers { button, detail, field, headlines, reading, slider }

with test_tabs

fn open_trap(guess: Int, digits: Int) -> BrowserTab {
  open_tab("/?setup={guess}_{digits}_60_23_-19_-8_-8_10_20")
}

test "the opening figure's x passes as it's printed" {
  // One place fewer would leave f(x) at 2.5×10⁻¹².
  expect detail(open_tab("/"), ".hero")
    == "After 6 steps, x = 1.2315782723782 passes the tolerance of 10⁻¹²."
}

test "the x on the last card of a prediction passes as it's printed" {
  tab = open_tab("/")
  tab.click("Root A")
  expect detail(tab, ".answer")
    == "After 6 steps, x = −1.9083876151782 passes the tolerance of 10⁻¹²."
}

test "x gets as many places as it needs, and is the run's own point and not the root" {
  for (guess, digits, sentence) in [
    (-250_000, 3, "After 4 steps, x = −2.0257 passes the tolerance of 10⁻³."),
    // Both 1.9096 and 1.90960 leave f(x) at 0.000102.
    (-88_000, 4, "After 5 steps, x = 1.909596 passes the tolerance of 10⁻⁴."),
    // The root is 1.2315783.
    (150_000, 5, "After 3 steps, x = 1.2315773 passes the tolerance of 10⁻⁵."),
  ] {
    tab = open_trap(guess, digits)
    expect detail(tab, "#reshape").ends_with(sentence)
    expect detail(tab, "#atlas").ends_with(sentence)
    tab.close()
  }
}

test "the x that's reached with the walls passes as it's printed" {
  tab = open_tab("/")
  tab.click(button("#bracket", "A trap"))
  tab.type(field("#bracket", "Digits of tolerance"), "3")
  sliders = ["Left wall", "Starting guess", "Right wall"].map(label => slider("#bracket", label))
  expect sliders.map(target => reading(tab, target)) == ["−2.5", "−0.40", "2.5"]
  expect detail(tab, "#bracket") == "After 6 steps, x = −2.0257 passes the tolerance of 10⁻³."
}

test "a start that passes already is given to the fewest places that pass" {
  tab = open_trap(123_158, 3)
  expect headlines(tab, "#reshape") == ["Starts on root B"]
  expect detail(tab, "#reshape") == "After 0 steps, x = 1.2316 passes the tolerance of 10⁻³."
}

test "x never has fewer places than the tolerance" {
  expect detail(open_tab("/"), "#reshape")
    .ends_with("After 6 steps, x = −0.700000000000 passes the tolerance of 10⁻¹².")
}

// From this start the run leaps, takes 11 steps, and needs 15 places.
const long_result = "/?setup=158800_12_60_23_-19_-8_-8_10_20"

test "a long x fits on a phone" {
  tab = open_tab(long_result)
  tab.click("Root A")
  expect detail(tab, "#reshape").contains("x = −2.025690241290155 passes")
  for width in [320, 360, 390] {
    tab.resize(width, 740)
    expect not tab.overflows_horizontally(css("html"))
    for chapter in [".hero", ".answer", "#reshape", "#atlas", "#bracket"] {
      sentence = css("{chapter} .caption p")
      (box, caption) = (tab.bounding_box(sentence), tab.bounding_box(css("{chapter} .caption")))
      expect not tab.overflows_horizontally(sentence)
        and 0.0 <= box.x
        and box.x + box.width <= F64(width)
      expect box.y + box.height <= caption.y + caption.height + 0.5
    }
  }
}
