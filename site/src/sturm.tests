// Answers about a curve in exact arithmetic, for tests to compare with. They use none of the page's
// own arithmetic, and none of the roots that it finds.
import big { Integer }
import ./curve { Curve }

// The curve's coefficients as a polynomial in 10x, scaled to be whole, with the highest first.
fn whole_coefficients(curve: Curve) -> List<Integer> {
  var terms: List<Int> = [1]
  for peg in curve.pegs {
    terms.push(0)
    for i in reverse 1..terms.size { terms[i] -= peg * terms[i - 1] }
  }

  terms[terms.size - 1] += curve.lift * 10.pow(curve.pegs.size - 1)
  terms.map(term => Integer.from_int(term))
}

// A positive multiple of minus the remainder.
fn next_in_chain(dividend: [Integer], divisor: [Integer]) -> List<Integer> {
  var rest = dividend.map(term => term.neg())
  while rest.size >= divisor.size {
    factor = rest[0].mul_int(divisor[0].sign())
    for edit term in rest { term = term.mul(divisor[0].abs()) }
    for i, term in divisor { rest[i] = rest[i].sub(term.mul(factor)) }
    while rest.size > 0 and rest[0].is_zero() { _ = rest.remove(0) }
  }

  rest
}

fn chain_of(curve: Curve) -> List<List<Integer>> {
  terms = whole_coefficients(curve)
  degree = terms.size - 1
  var chain: List<List<Integer>> = [terms]
  var next = List.filled_by(degree, i => terms[i].mul_int(degree - i))
  while not next.is_empty() {
    chain.push(next)
    next = next_in_chain(chain[chain.size - 2], chain[chain.size - 1])
  }

  chain
}

fn ten_to(power: Size) -> Integer { Integer.from_int(10).pow(power) }

// The polynomial's value where 10x is top / bottom, times `bottom` to the power of its degree.
fn value_at(terms: [Integer], top: Integer, bottom: Integer) -> Integer {
  var value = Integer.from_int(0)
  for i, term in terms { value = value.mul(top).add(term.mul(bottom.pow(i))) }
  value
}

// How many distinct roots are left of where 10x is top / bottom, which mustn't be one of them. It's
// the chain's changes of sign far left, less those there.
fn roots_before(chain: [List<Integer>], top: Integer, bottom: Integer) -> Int {
  far_left = chain.map(terms => terms[0].sign() * (if terms.size % 2 == 0 { -1 } else { 1 }))
  there = chain.map(terms => value_at(terms, top, bottom).sign()).filter(sign => sign != 0)
  changes_of_sign(far_left) - changes_of_sign(there)
}

fn changes_of_sign(signs: [Int]) -> Int {
  List.filled_by(signs.size, i => i).count(i => i > 0 and signs[i - 1] != signs[i])
}

// The number of distinct real roots.
pub fn count_by_sturm(curve: Curve) -> Int {
  roots_before(chain_of(curve), ten_to(9), Integer.from_int(1))
}

// What a reader finds who checks a number such as "−2.0257": is it within 10 to the minus `digits`
// of the root at `index`, and is f of it that near to zero? The very edge counts as within.
pub fn passes_by_hand(curve: Curve, index: Size, digits: Size, number: Str) -> Bool {
  (whole, some(decimals)) = number.replace("−", "-").cut('.') else panic("it has a point")
  units = Integer.parse_decimal(whole + decimals) else panic("it's a number")
  (chain, degree) = (chain_of(curve), curve.pegs.size)
  height = value_at(chain[0], units, ten_to(decimals.size - 1))
  if height.abs().compare(ten_to(decimals.size * degree - digits)) > 0 { return false }

  // Each end is moved out by 1 in a far later place, so that a root on the edge is between them.
  (middle, bottom) = (units.mul(ten_to(20)), ten_to(decimals.size + 19))
  reach = ten_to(decimals.size + 20 - digits).add_int(1)
  roots_before(chain, middle.sub(reach), bottom)
    <= index
    < roots_before(chain, middle.add(reach), bottom)
}

test "a number is checked for both its distance and its height, up to the very edge" {
  cube = Curve { pegs: [-5, -5, -5] }
  expect ["−0.5011", "−0.501", "−0.499", "−0.4989"].map(x => passes_by_hand(cube, 0, 3, x))
    == [false, true, true, false]

  // x² − 2 is −0.00117 at 1.4138, and −0.00089 at 1.4139.
  square = Curve { pegs: [0, 0], lift: -20 }
  expect ["1.4138", "1.4139", "−1.4139"].map(x => passes_by_hand(square, 1, 3, x))
    == [false, true, false]
}
