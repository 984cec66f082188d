// Curves for other files' tests.
import ./curve { Curve, pegged }
import ./entry
import ./polynomial { Coefficient, Polynomial }
import ./typed { Typed }

pub const square_minus_two = pegged([0, 0], lift: -20)

// The opening figure's curve, which is also "A trap". The runs that tests expect on it were worked
// out separately, in exact fractions.
pub const trap_curve = pegged([-19, -8, -8, 10, 20], lift: 23)

// Chapter 1's curve.
pub const quiz_curve = pegged([-20, -9, 4, 10, 18], lift: -23)

pub fn typed_curve(text: Str) -> Curve { :typed(Typed(entry.read_polynomial(text))) }

// The curve with these coefficients, in hundred-thousandths, if the reader could type it.
pub fn curve_of(take terms: List<Int>) -> Curve? {
  while terms.last() == 0 { _ = terms.pop() }
  if terms.size < 2 { return none }
  var coefficients = List<Coefficient>()
  for term in terms { coefficients.push(try Coefficient.of(term)) }
  :typed(Typed(Polynomial { coefficients }) catch _ { return none })
}

pub fn hard_curves() -> List<Curve> {
  [
    // Multiple roots that no float is on, near and far.
    "27x^3 - 27x^2 + 9x - 1",
    "2.43x^5 - 4.05x^4 + 2.7x^3 - 0.9x^2 + 0.15x - 0.01",
    "x^4 - 4x^2 + 4",
    "0.01x^4 - 1.98x^2 + 98.01",
    "0.027x^3 - 0.783x^2 + 7.569x - 24.389",
    // Steep roots, where floats are furthest apart, and shallow ones.
    "x^4 - 9.99999x^3",
    "x^5 - 15x^3 - 100x",
    "0.00001x^2 - 0.00099",
    "0.00003x + 0.00029",
    // Roots that are as close as they may be, and valleys that all but touch.
    "10x^2 - 0.00001x",
    "10x^5 + 0.00001x^4",
    "0.00001x^4 + 100x^2 - 0.2x + 0.0001",
    "x^4 - 4x^2 + 4.00001",
    "100x^5 + 100x^2 - 0.2x + 0.0001",
    // The largest and the smallest.
    "100x^5 - 100x^4 + 100x^3 - 100x^2 + 100x - 100",
    "0.00001x^5",
  ].map(text => typed_curve(text))
}

type Top = Int where -29 <= it <= 29
type Bottom = Int where 1 <= it <= 7
type Nudge = Int where -3 <= it <= 3

// A factor is bottom × x − top, or bottom × x² − top.
pub type Factor = line(Top, Bottom) | square(Top, Bottom) | same_again

// Drawn coefficients would seldom be accepted, and never have a multiple root. So this is a product
// of factors, made as large or as small as will fit, whose constant may then be nudged.
pub data Sketch { first: (Top, Bottom), others: [Factor; 4], is_large: Bool, nudge: Nudge? }

pub fn Sketch.curve(self) -> Curve? {
  var factor: List<Int> = [-@first.0, @first.1]
  var product = factor
  for other in @others {
    if other is :line(top, bottom) { factor = [-top, bottom] }
    if other is :square(top, bottom) { factor = [-top, 0, bottom] }
    if product.size + factor.size > 7 { break }
    var next = List.filled(product.size + factor.size - 1, 0)
    for i, a in product {
      for j, b in factor { next[i + j] += a * b }
    }

    product = next
  }

  largest = product.map(each => each.abs()).max() else 1
  scale = if @is_large { max(1, 9_999_990 / largest) } else { 1 }
  var terms = product.map(each => each * scale)
  terms[0] += @nudge else 0
  curve_of(terms)
}
