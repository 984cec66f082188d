import ./notation { guess_text, sum_text }

fn tidied(text: Str) -> Text { sum_text(read_polynomial(text)) }

test "terms come in any order and spelling, and like ones are added" {
  for (text, sum) in [
    ("x^3 - 2x + 2", "x³ − 2x + 2"),
    ("0.5*x² − 1", "0.5x² − 1"),
    ("-5 - x + x³ − 1*x", "x³ − 2x − 5"),
    ("+.5X^02–3.", "0.5x² − 3"),
    ("\u{a0}- 2 * x ^ 2\u{2009}+\tx ¹ + 7x⁰ ", "−2x² + x + 7"),
    ("0.1x + 0.2x - 0.3x + x^2", "x²"),
  ] {
    expect tidied(text) == sum
  }
}

test "the limits are on the sum, and not on its terms" {
  huge = "9".repeat(6000)
  for (text, sum) in [
    ("x^6 + x - x⁶", "x"),
    ("0x^7 + 250x - 150x", "100x"),
    ("0.000004x + 0.0000060x - 100.0000000", "0.00001x − 100"),
    ("{huge}x^{huge} + x - {huge}.0x^0{huge}", "x"),
  ] {
    expect tidied(text) == sum
  }
}

test "what isn't a sum of terms is refused, from the term that's wrong" {
  for text in [
    "sin(x)", "(x-1)^2", "x/2", "x2", "2x3", "x 2", "1 2x", "1. 5x", "1.2.3x", "1,5x", "1e2x", "xx",
    "x*x", "x*2", "x**2", "*x", "2*", "x^", "x^-1", "x^2.5", "x^2 3", "x² ³", "x²3", "x^²", "x²^2",
    "x⁻¹", "2²", "2^2", "--x", "-", ".x", "y", "x = 0", "f(x) = x", "٣x",
  ] {
    expect read_polynomial(text) fails CurveRefusal.unreadable(text)
  }

  expect read_polynomial("x^2 + 3y - 1") fails CurveRefusal.unreadable("+ 3y - 1")
  expect read_polynomial("x + -2") fails CurveRefusal.unreadable("+ -2")
  expect read_polynomial("x +") fails CurveRefusal.unreadable("+")
  for text in ["", "  "] { expect read_polynomial(text) fails CurveRefusal.empty }
}

test "the degree is checked, and then the coefficients" {
  for text in ["x^6 - 1", "x - x + 2", "0", "101", "101x^6", "x¹⁰", "x + x^18446744073709551617"] {
    expect read_polynomial(text) fails CurveRefusal.broken(:degree)
  }

  for text in [
    "101x", "x^2 - 0.000001", "x - 100.00001", "60x + 60x", "0.000001x^5 + x",
    "1.00000000000000000001x", "18446744073709551617x",
  ] {
    expect read_polynomial(text) fails CurveRefusal.broken(:coefficient)
  }
}

type Power = Int where 0 <= it <= 5
type Part = Int where -1_000_000 <= it <= 1_000_000
data Written { part: Part, power: Power, gap: Bool, star: Bool, is_typeset: Bool }

test "any sum of terms means exactly their total" (
  first: Written,
  others: [Written; 9],
  count: u8,
) {
  var text = "", totals = List.filled(6, 0)
  for term in [first] + others[..Int(count) % 10] {
    totals[term.power] += term.part
    size = term.part.abs()
    text += [
      if term.part >= 0 { "+" } else if term.is_typeset { "−" } else { "-" },
      "{size / 100_000}.{(size % 100_000).zero_pad(5)}",
      if term.star { "*x" } else { "x" },
      if term.is_typeset { superscripts[term.power] } else { "^{term.power}" },
    ].join(if term.gap { " " } else { "" })
  }

  while totals.last() == 0 { _ = totals.pop() }
  if totals.size < 2 {
    expect read_polynomial(text) fails CurveRefusal.broken(:degree)
  } else {
    expect read_polynomial(text).coefficients.map(each => Int(each)) == totals
  }
}

test "a polynomial reads back as it's shown" (sum: Polynomial) {
  expect read_polynomial(sum_text(sum)) == sum
}

test "any text is either read or refused" (text: Text) {
  _ = read_polynomial(text) catch refusal { expect refusal.sentence().ends_with(".") }
  _ = read_guess(text) catch refusal { expect refusal.sentence().ends_with(".") }
}

test "a long text is quoted only in part" {
  expect CurveRefusal.unreadable("+ 1/3 x⁴ − 2x³ + 17x² − 4")
    .sentence()
    .starts_with("“+ 1/3 x⁴ −…” couldn’t be read.")
}

test "a guess is read exactly" {
  for (text, guess) in [
    ("2.35287", 235_287),
    (" − 3 ", -300_000),
    ("+3.0000000", 300_000),
    ("-.00001", -1),
    ("-0", 0),
  ] {
    expect read_guess(text) == guess
  }
}

test "a guess reads back as it's shown" (guess: Start) {
  expect read_guess(guess_text(guess)) == guess
}

test "a guess is refused if it's unreadable, too far out or too fine" {
  for text in ["two", "", "-", ".", "1,5", "1 2", "1/2", "1e-3", "1+1", "x"] {
    expect read_guess(text) fails GuessRefusal.unreadable
  }

  for text in ["3.1", "-3.00001", "3.000001", "9".repeat(30)] {
    expect read_guess(text) fails GuessRefusal.too_far
  }

  for text in ["0.123456", "-2.999999"] { expect read_guess(text) fails GuessRefusal.too_fine }
}
