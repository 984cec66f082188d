// Answers about a curve in exact arithmetic, for the tests and slow/ to compare with. The page
// never imports this file, and this file uses none of the page's arithmetic.
import big { Integer }
import ./curve { Curve }
import ./roots { Root }

// A typed coefficient has five decimal places.
const scale = 100_000

// The curve as a polynomial in 10x, with the highest coefficient first. To be whole, it's
// multiplied by `scale`, and by 10 to the power of its degree.
fn whole_coefficients(curve: Curve) -> List<Integer> {
  var terms: List<Int> = [scale]
  match curve {
    :pegged(shape) => {
      for peg in shape.pegs {
        terms.push(0)
        for i in reverse 1..terms.size { terms[i] -= peg * terms[i - 1] }
      }

      terms[terms.size - 1] += shape.lift * scale * 10.pow(shape.pegs.size - 1)
    }
    :typed(own) => {
      highest_first = own.polynomial.coefficients.reversed()
      terms = List.filled_by(highest_first.size, i => highest_first[i] * 10.pow(i))
    }
  }

  terms.map(term => Integer.from_int(term))
}

// A positive multiple of minus the remainder.
fn next_in_chain(dividend: [Integer], divisor: [Integer]) -> List<Integer> {
  var rest = dividend.map(term => term.neg())
  while rest.size >= divisor.size {
    factor = rest[0].mul_int(divisor[0].sign())
    for edit term in rest { term = term.mul(divisor[0].abs()) }
    for i, term in divisor { rest[i] = rest[i].sub(term.mul(factor)) }
    while rest.size > 0 and rest[0].is_zero() { _ = rest.remove(0) }
  }

  rest
}

fn derivative_of(terms: [Integer]) -> List<Integer> {
  degree = terms.size - 1
  List.filled_by(degree, i => terms[i].mul_int(degree - i))
}

fn chain_of(terms: [Integer]) -> List<List<Integer>> {
  var chain: List<List<Integer>> = [terms]
  var next = derivative_of(terms)
  while not next.is_empty() {
    chain.push(next)
    next = next_in_chain(chain[chain.size - 2], chain[chain.size - 1])
  }

  chain
}

fn ten_to(power: Size) -> Integer { Integer.from_int(10).pow(power) }

// The polynomial's value where 10x is top / bottom, times `bottom` to the power of its degree.
fn value_at(terms: [Integer], top: Integer, bottom: Integer) -> Integer {
  var value = terms[0], power = Integer.from_int(1)
  for term in terms[1..] {
    power = power.mul(bottom)
    value = value.mul(top).add(term.mul(power))
  }

  value
}

// How many distinct roots are left of where 10x is top / bottom, which mustn't be one of them. It's
// the chain's changes of sign far left, less those there.
fn roots_before(chain: [List<Integer>], top: Integer, bottom: Integer) -> Int {
  far_left = chain.map(terms => terms[0].sign() * (if terms.size % 2 == 0 { -1 } else { 1 }))
  there = chain.map(terms => value_at(terms, top, bottom).sign()).filter(sign => sign != 0)
  changes_of_sign(far_left) - changes_of_sign(there)
}

fn changes_of_sign(signs: [Int]) -> Int {
  List.filled_by(signs.size, i => i).count(i => i > 0 and signs[i - 1] != signs[i])
}

// Floats are read in units of 2⁻¹²⁰, which is exact for any that's over 10⁻²⁰.
const float_scale = 2.0.powi(120)
const float_bottom = Integer.from_int(1).shl(120)

// The top of 10x, over `float_bottom`.
fn float_top(x: F64) -> Integer {
  (Integer.from_float(x * float_scale) else panic("x is finite")).mul_int(10)
}

// How many roots lie between two places, with a double root as two. A chain ends in a polynomial
// that has each of the first one's roots one time fewer.
fn multiplicity_between(chain: [List<Integer>], low: Integer, high: Integer) -> Int {
  distinct = roots_before(chain, high, float_bottom) - roots_before(chain, low, float_bottom)
  repeated = chain[chain.size - 1]
  distinct
    + (if repeated.size > 1 { multiplicity_between(chain_of(repeated), low, high) } else { 0 })
}

// Whether these are all of the curve's real roots, in order and with the right multiplicities, and
// each is within `error` of the true one.
pub fn are_the_roots(curve: Curve, found: [Root], error: F64) -> Bool {
  (chain, reach) = (chain_of(whole_coefficients(curve)), float_top(error))
  for i, root in found {
    if i > 0 and not (root.x - found[i - 1].x > 4.0 * error) { return false }
    middle = float_top(root.x)
    multiplicity = multiplicity_between(chain, middle.sub(reach), middle.add(reach))
    if multiplicity == 0 or multiplicity != root.multiplicity { return false }
  }

  found.size == roots_before(chain, Integer.from_int(1000), Integer.from_int(1))
}

// The floats that are nearest to the true height and slope at x.
pub fn true_tangent(curve: Curve, x: F64) -> (F64, F64) {
  terms = whole_coefficients(curve)
  degree = terms.size - 1
  unit = float_bottom.mul_int(10)
  height =
    value_at(terms, float_top(x), float_bottom).divide_to_float(unit.pow(degree).mul_int(scale))
  slope = value_at(derivative_of(terms), float_top(x), float_bottom)
    .divide_to_float(unit.pow(degree - 1).mul_int(scale))
  (height else panic("it's finite"), slope else panic("it's finite"))
}

// A number such as "−2.0257", as −20257 and 4 places.
fn units_and_places(number: Str) -> (Integer, Size) {
  (whole, some(decimals)) = number.replace("−", "-").cut('.') else panic("it has a point")
  (Integer.parse_decimal(whole + decimals) else panic("it's a number"), decimals.size)
}

// Whether the slope at such a number is exactly zero.
pub fn is_level_by_hand(curve: Curve, number: Str) -> Bool {
  (units, places) = units_and_places(number)
  value_at(derivative_of(whole_coefficients(curve)), units, ten_to(places - 1)).is_zero()
}

// Whether such a number is within 10 to the minus `digits` of the root at `index`. The very edge
// counts as within.
pub fn is_within_by_hand(curve: Curve, index: Size, digits: Size, number: Str) -> Bool {
  (units, places) = units_and_places(number)
  chain = chain_of(whole_coefficients(curve))

  // Each end is moved out by 1 in a far later place, so that a root on the edge is between them.
  (middle, bottom) = (units.mul(ten_to(20)), ten_to(places + 19))
  reach = ten_to(places + 20 - digits).add_int(1)
  roots_before(chain, middle.sub(reach), bottom)
    <= index
    < roots_before(chain, middle.add(reach), bottom)
}

// What a reader finds who checks it: is it that near to the root, and is f of it that near to zero?
pub fn passes_by_hand(curve: Curve, index: Size, digits: Size, number: Str) -> Bool {
  (units, places) = units_and_places(number)
  terms = whole_coefficients(curve)
  height = value_at(terms, units, ten_to(places - 1))
  height.abs().compare(ten_to(places * (terms.size - 1) - digits).mul_int(scale)) <= 0
    and is_within_by_hand(curve, index, digits, number)
}

// Whether two steps lead from a guess, in hundred-thousandths, to somewhere else and back. They do
// if neither tangent is level, and the second step is the first one reversed.
pub fn comes_back_by_hand(curve: Curve, multiplier: Int, guess: Int) -> Bool {
  terms = whole_coefficients(curve)
  (top, bottom) = (Integer.from_int(guess), Integer.from_int(scale / 10))
  (rise, slope) = (value_at(terms, top, bottom), value_at(derivative_of(terms), top, bottom))
  if rise.is_zero() or slope.is_zero() { return false }

  (next_top, next_bottom) = (top.mul(slope).sub(rise.mul_int(multiplier)), bottom.mul(slope))
  next_rise = value_at(terms, next_top, next_bottom)
  next_slope = value_at(derivative_of(terms), next_top, next_bottom)
  not next_slope.is_zero() and next_rise.add(rise.mul(next_slope)).is_zero()
}
