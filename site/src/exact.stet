// Polynomials in whole numbers of any size, and their real roots.
//
// A typed curve can have a root on the very edge of a limit, or miss the axis by less than any
// float could show. So what's true of its roots is decided here, with no rounding.
import big { Integer }
import ./numeral { Numeral, ten_to }
import ./polynomial { Polynomial }

// The term in xⁿ is at position n. The last isn't zero, so zero itself has no terms.
pub type Exact { terms: List<Integer> }

pub fn Exact.new(terms: [Int]) -> Exact { trimmed(terms.map(term => Integer.from_int(term))) }

// In hundred-thousandths.
pub fn Exact.of(sum: Polynomial) -> Exact { Exact(sum.coefficients.map(each => Int(each))) }

fn trimmed(take terms: List<Integer>) -> Exact {
  while terms.last() is some(top) and top.is_zero() { _ = terms.pop() }
  Exact { terms }
}

pub fn Exact.derivative(self) -> Exact {
  Exact { terms: List.filled_by(max(@terms.size - 1, 0), i => @terms[i + 1].mul_int(i + 1)) }
}

pub fn Exact.plus(self, constant: Int) -> Exact {
  var terms = @terms + [Integer.from_int(0)]
  terms[0] = terms[0].add_int(constant)
  trimmed(terms)
}

fn Exact.times(self, other: Exact) -> Exact {
  var terms = List.filled(@terms.size + other.terms.size, Integer.from_int(0))
  for i, mine in @terms {
    for j, theirs in other.terms { terms[i + j] = terms[i + j].add(mine.mul(theirs)) }
  }

  trimmed(terms)
}

pub data Fraction { top: Integer, bottom: Integer } where bottom.sign() > 0

pub fn Fraction.of(x: F64) -> Fraction {
  bits = max(0, 53 - x.frexp().1)
  Fraction {
    top: Integer.from_float(x.ldexp(bits)) else panic("x is finite"),
    bottom: Integer.from_int(1).shl(bits),
  }
}

pub fn Fraction.of_numeral(x: Numeral) -> Fraction {
  Fraction { top: x.units, bottom: ten_to(x.places) }
}

// It's none if the bottom is zero.
pub fn Fraction.of_ratio(take top: Integer, take bottom: Integer) -> Fraction? {
  if bottom.is_zero() { return none }
  if bottom.sign() > 0 { return Fraction { top, bottom } }
  Fraction { top: top.neg(), bottom: bottom.neg() }
}

pub fn Fraction.minus(self, other: Fraction) -> Fraction {
  Fraction {
    top: @top.mul(other.bottom).sub(other.top.mul(@bottom)),
    bottom: @bottom.mul(other.bottom),
  }
}

pub fn Fraction.over(self, divisor: Int) -> Fraction {
  Fraction { top: @top, bottom: @bottom.mul_int(divisor) }
}

pub fn Fraction.nearest_float(self) -> F64 {
  @top.divide_to_float(@bottom) else panic("it's finite")
}

// The result isn't reduced, so its bottom is x's to the power of the degree.
pub fn Exact.at(self, x: Fraction) -> Fraction {
  var top = @terms.last() else Integer.from_int(0), bottom = Integer.from_int(1)
  for power in reverse 0..@terms.size - 1 {
    bottom = bottom.mul(x.bottom)
    top = top.mul(x.top).add(@terms[power].mul(bottom))
  }

  Fraction { top, bottom }
}

pub fn Exact.sign_at(self, x: Fraction) -> Int { @at(x).top.sign() }

// Roots are found on a grid of cells that are 10⁻⁴⁰ wide. By Mahler's bound, no two roots of a
// typed curve, or of its slope, are within 10⁻³⁵ of each other, so each has a cell to itself.
const grid_places = 40
const cells_per_unit = ten_to(grid_places)

// The sign just to the right of a cell's end, which is never zero.
fn Exact.sign_after(self, cell: Integer) -> Int {
  sign = @sign_at(Fraction { top: copy cell, bottom: cells_per_unit })
  if sign == 0 { @derivative().sign_after(cell) } else { sign }
}

// Minus the remainder, in its lowest terms.
fn Exact.negated_remainder(self, divisor: Exact) -> Exact {
  lead = divisor.terms[divisor.terms.size - 1]
  var rest = Exact { terms: @terms.map(term => term.neg()) }
  while rest.terms.size >= divisor.terms.size {
    shift = rest.terms.size - divisor.terms.size
    factor = rest.terms[rest.terms.size - 1].mul_int(lead.sign())
    var terms = rest.terms.map(term => term.mul(lead.abs()))
    for i, term in divisor.terms { terms[shift + i] = terms[shift + i].sub(term.mul(factor)) }
    rest = trimmed(terms)
  }

  var common = big.Nat.zero()
  for term in rest.terms { common = common.gcd(term.magnitude) }
  whole = common.to_integer()
  Exact {
    terms: rest.terms.map(
      term => (term.div_rem_floor(whole) else panic("a term isn't zero")).quotient
    ),
  }
}

// The Sturm–Tarski chain. From left to right, its changes of sign drop by the sign of `weight` at
// each different root.
fn Exact.chain(self, weight: Exact) -> List<Exact> {
  var chain: List<Exact> = [self], next = @derivative().times(weight)
  while not next.terms.is_empty() {
    chain.push(next)
    next = chain[chain.size - 2].negated_remainder(next)
  }

  chain
}

fn changes_after(chain: [Exact], cell: Integer) -> Int {
  signs = chain.map(link => link.sign_after(cell))
  List.filled_by(signs.size - 1, i => i).count(i => signs[i] != signs[i + 1])
}

// A root of `source` that's at the end of `cell`, or else inside it.
pub type ExactRoot { source: Exact, cell: Integer }

// The different real roots, from left to right.
pub fn Exact.roots(self) -> List<ExactRoot> {
  // By Cauchy's bound, no root is as far out as this.
  var far = cells_per_unit
  for term in @terms { far = far.add(term.abs().mul(cells_per_unit)) }

  chain = @chain(Exact([1]))
  at_left = changes_after(chain, far.neg())
  List.filled_by(at_left - changes_after(chain, far), index => {
    var low = far.neg(), high = far
    while high.sub(low).compare(Integer.from_int(1)) > 0 {
      middle = low.add(high).shr(1)
      if at_left - changes_after(chain, middle) > index { high = middle } else { low = middle }
    }

    ExactRoot { source: self, cell: high }
  })
}

pub fn ExactRoot.nearest_float(self) -> F64 {
  Fraction { top: @cell, bottom: cells_per_unit }.nearest_float()
}

// The sign of another polynomial at the root itself, even if that's irrational.
pub fn ExactRoot.sign_of(self, other: Exact) -> Int {
  chain = @source.chain(other)
  changes_after(chain, @cell.sub_int(1)) - changes_after(chain, @cell)
}

// Whether another polynomial is from −`limit` to `limit` at the root.
pub fn ExactRoot.keeps_within(self, other: Exact, limit: Int) -> Bool {
  @sign_of(other.plus(limit)) >= 0 and @sign_of(other.plus(-limit)) <= 0
}

pub fn ExactRoot.multiplicity(self) -> Int {
  var count = 1, derivative = @source.derivative()
  while @sign_of(derivative) == 0 { (count, derivative) = (count + 1, derivative.derivative()) }
  count
}

// Whether `next` is at least 10 to the power of minus `places` further right, to the nearest cell.
// Roots that are exactly so far apart always count.
pub fn ExactRoot.is_clear_of(self, next: ExactRoot, places: Size) -> Bool {
  next.cell.sub(@cell).compare(ten_to(grid_places - places)) >= 0
}
