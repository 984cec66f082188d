// What the page tests share: ways to find the page's parts, to read them and to work them.
import test_tabs { BrowserTab, css, open_blank_tab }

// The chapters that share the reader's curve.
pub const chapters: List<Text> = ["#reshape", "#atlas", "#bracket"]

// With reduced motion nothing is animated, and scrolling is instant.
pub fn open_still(address: Str) -> BrowserTab {
  tab = open_blank_tab()
  tab.set_reduced_motion(true)
  tab.visit(address)
  tab
}

// Moves the pointer over an element, to shares of its width and height.
pub fn point_in(tab: BrowserTab, target: Str, across: F64, down: F64 = 0.9) {
  box = tab.bounding_box(target)
  tab.point_at(target, box.width * across, box.height * down)
}

// How far across a plot of the whole range x is.
pub fn share_of(x: F64) -> F64 { (x + 3.0) / 6.0 }

pub fn slider(chapter: Str, label: Str) -> Text {
  css("{chapter} [role=slider][aria-label='{label}']")
}

pub fn reading(tab: BrowserTab, target: Str) -> Text {
  tab.attribute(target, "aria-valuetext") else panic("a slider says what its value is")
}

pub fn wall_readings(tab: BrowserTab) -> List<Text> {
  ["Left wall", "Right wall"].map(label => reading(tab, slider("#bracket", label)))
}

// The text of every element that matches, with bars between them.
pub fn words(tab: BrowserTab, selector: Str) -> Text { tab.texts(css(selector)).join(" | ") }

pub fn headlines(tab: BrowserTab, chapter: Str) -> List<Text> {
  tab.texts(css("{chapter} .caption strong"))
}

pub fn detail(tab: BrowserTab, chapter: Str) -> Text { words(tab, "{chapter} .caption p") }
pub fn formula(tab: BrowserTab, chapter: Str) -> Text { words(tab, "{chapter} .formula") }
pub fn root_list(tab: BrowserTab) -> List<Text> { tab.texts(css(".root-list li")) }
pub fn table_points(tab: BrowserTab) -> List<Text> { tab.texts(css(".numbers .digits")) }

pub fn button(chapter: Str, label: Str) -> Text { css("{chapter} button", text: label) }

pub fn field(chapter: Str, label: Str) -> Text { css("{chapter} input[aria-label='{label}']") }

// Where an element's edges are, as values of x on a plot or a strip of the whole range.
pub fn x_range(tab: BrowserTab, target: Str, within: Str) -> (F64, F64) {
  (box, whole) = (tab.bounding_box(target), tab.bounding_box(within))
  left = (box.x - whole.x) / whole.width * 6.0 - 3.0
  (left.round_to(2), (left + box.width / whole.width * 6.0).round_to(2))
}

pub fn x_middle(tab: BrowserTab, target: Str, within: Str) -> F64 {
  (box, whole) = (tab.bounding_box(target), tab.bounding_box(within))
  ((box.x + box.width / 2.0 - whole.x) / whole.width * 6.0 - 3.0).round_to(2)
}

// Types in one of a chapter's two fields, and presses Enter.
pub fn submit_field(tab: BrowserTab, chapter: Str, label: Str, text: Str) {
  tab.type(field(chapter, label), text)
  tab.press_in(field(chapter, label), "enter")
}

pub fn type_curve(tab: BrowserTab, text: Str, chapter: Str = "#reshape") {
  submit_field(tab, chapter, "Curve", text)
}

pub fn type_guess(tab: BrowserTab, text: Str, chapter: Str = "#reshape") {
  submit_field(tab, chapter, "Guess", text)
}

// Each chapter's two fields show this curve and this guess.
pub fn expect_shown(tab: BrowserTab, curve: Str, guess: Str) {
  for chapter in chapters {
    expect tab.value(field(chapter, "Curve")) == curve
    expect tab.value(field(chapter, "Guess")) == guess
  }
}

pub fn set_multiplier(tab: BrowserTab, chapter: Str, multiplier: Int) {
  tab.type(field(chapter, "Step multiplier"), "{multiplier}")
}

pub fn expect_multiplier(tab: BrowserTab, multiplier: Int) {
  for chapter in chapters {
    expect tab.value(field(chapter, "Step multiplier")) == "{multiplier}"
    expect tab.texts(css("{chapter} .method-controls label")).has("Step multiplier {multiplier}")
  }
}
