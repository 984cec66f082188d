// How numbers and formulas are written on the page.
import ./curve { Curve, Pegged, from_tenths, pegged }
import ./polynomial { Polynomial }
import ./start

const subscripts: List<Text> = ["₀", "₁", "₂", "₃", "₄", "₅", "₆", "₇", "₈", "₉"]
pub const superscripts: List<Text> = ["⁰", "¹", "²", "³", "⁴", "⁵", "⁶", "⁷", "⁸", "⁹"]

fn small_digits(n: Int, digits: [Text]) -> Text {
  "{n.abs()}".bytes.map(digit => digits[Int(digit - '0')]).join("")
}

fn superscript(n: Int) -> Text {
  (if n < 0 { "⁻" } else { "" }) + small_digits(n, superscripts)
}

pub fn x_name(step: Int) -> Text { "x" + small_digits(step, subscripts) }
pub fn power_of_ten(exponent: Int) -> Text { "10" + superscript(exponent) }

pub fn root_letter(index: Size) -> Text { "ABCDE"[index..index + 1] }

// As many as `to_fixed` can write.
pub const most_places = 100

// With a real minus sign, which is left off a number that rounds to zero.
pub fn fixed(x: F64, places: Int) -> Text {
  require 0 <= places <= most_places

  digits = x.abs().to_fixed(places)
  if x < 0.0 and digits.to_float() != 0.0 { "−" + digits } else { digits }
}

spec fn are_told_apart(numbers: [F64], places: Int) -> Bool {
  require 0 <= places <= most_places

  every i in 1..numbers.size { fixed(numbers[i - 1], places) != fixed(numbers[i], places) }
}

// The fewest places, three or more, at which no two of these look alike. They're in order.
pub fn telling_places(numbers: [F64]) -> Int {
  claim 3 <= result <= most_places and are_told_apart(numbers, result)
  claim every fewer in 3..result { not are_told_apart(numbers, fewer) }

  for places in 3..=most_places {
    var has_twins = false
    for i in 1..numbers.size {
      if fixed(numbers[i - 1], places) == fixed(numbers[i], places) { has_twins = true }
    }

    if not has_twins { return places }
  }

  panic("different roots are at least a millionth apart")
}

// About three significant digits, for a number of any size.
pub fn rough(x: F64) -> Text {
  if x == 0.0 { return "0" }
  exponent = (x.abs() * 1.0005).log10().floor().to_int_clamped(-400, 400)
  if -3 <= exponent < 5 { return fixed(x, max(0, 2 - exponent)) }
  "{fixed(x / F64.from_decimal(1, exponent), 2)}×{power_of_ten(exponent)}"
}

// `units` times a power of ten, which is written out unless that takes a long row of zeros.
pub fn round_text(units: Int, exponent: Int) -> Text {
  if units == 0 { return "0" }
  if exponent < -3 { return "{fixed(F64(units), 0)}×{power_of_ten(exponent)}" }
  fixed(F64.from_decimal(units, exponent), max(0, -exponent))
}

// Two decimal places, or as many more as it takes to be exact.
pub fn guess_text(guess: Int) -> Text {
  places = if guess % 1000 == 0 {
    2
  } else if guess % 100 == 0 {
    3
  } else if guess % 10 == 0 {
    4
  } else {
    5
  }

  fixed(start.x_of(guess), places)
}

pub fn tenths_text(tenths: Int) -> Text {
  fixed(from_tenths(tenths), if tenths % 10 == 0 { 0 } else { 1 })
}

fn signed_term(tenths: Int) -> Text {
  if tenths == 0 { return "" }
  " {if tenths < 0 { "−" } else { "+" }} {tenths_text(tenths.abs())}"
}

// With the highest power first.
pub fn sum_text(sum: Polynomial) -> Text {
  var text = ""
  for power, coefficient in reverse sum.coefficients {
    if coefficient == 0 { continue }
    if not text.is_empty() {
      text += if coefficient < 0 { " − " } else { " + " }
    } else if coefficient < 0 {
      text += "−"
    }

    if power == 0 or coefficient.abs() != polynomial.per_unit {
      text += F64.from_decimal(coefficient.abs(), -polynomial.places).without_exponent()
    }

    if power > 0 { text += "x" }
    if power > 1 { text += superscript(power) }
  }

  text
}

fn product_text(curve: Pegged) -> Text {
  var factors = ""
  for (peg, count) in curve.stacks() {
    factors += if peg == 0 { "x" } else { "(x{signed_term(-peg)})" }
    if count > 1 { factors += superscript(count) }
  }

  "{factors}{signed_term(curve.lift)}"
}

pub fn formula(curve: Curve) -> Text {
  match curve {
    :pegged(shape) => "f(x) = {product_text(shape)}"
    :typed(own) => "f(x) = {sum_text(own.polynomial)}"
  }
}

expect formula(pegged([20, -8, 0, -8], lift: -23)) == "f(x) = (x + 0.8)²x(x − 2) − 2.3"
expect sum_text(pegged([-15, 8, 8]).multiplied_out()) == "x³ − 0.1x² − 1.76x + 0.96"

expect sum_text(Polynomial { coefficients: [-100_000, 1, 0, 10_000_000, -100_000] })
  == "−x⁴ + 100x³ + 0.00001x − 1"

expect [fixed(-1.256, 2), fixed(-0.004, 2)] == ["−1.26", "0.00"]

expect [0.0, -250.79, 0.012345, 0.99999, 1.5e-9, -9.9999e7].map(x => rough(x))
  == ["0", "−251", "0.0123", "1.00", "1.50×10⁻⁹", "−1.00×10⁸"]

expect [-150_000, 12_300, 12_340, 1].map(guess => guess_text(guess))
  == ["−1.50", "0.123", "0.1234", "0.00001"]

expect telling_places([]) == 3 and telling_places([-1.0, 0.0004, 0.0006]) == 3
expect telling_places([-0.00004, 0.00004, 2.0]) == 5 and telling_places([-1.0, 0.0, 1e-6]) == 6

expect x_name(12) == "x₁₂" and power_of_ten(-12) == "10⁻¹²"
