// The polynomials that a reader can make, by typing one or with pegs.
//
// A pegged curve is f(x) = (x − p₁)(x − p₂)…(x − pₙ) + lift. It's threaded through its pegs, which
// sit on a rail at the height of the lift. Pegs and lift are whole numbers of tenths, so that a
// double root is exactly one, and not a near miss.
import ./polynomial { Coefficient, Polynomial }
import ./typed { Typed }
import ./wide { Wide }

pub const peg_limit = 20
pub const lift_limit = 30
pub const fewest_pegs = 2
pub const most_pegs = 5

pub type Peg = Int where -peg_limit <= it <= peg_limit
pub type Lift = Int where -lift_limit <= it <= lift_limit
pub data Pegged { pegs: List<Peg>, lift: Lift = 0 } where fewest_pegs <= pegs.size <= most_pegs

pub type Curve = pegged(Pegged) | typed(Typed)

pub fn pegged(take pegs: List<Peg>, lift: Lift = 0) -> Curve { :pegged(Pegged { pegs, lift }) }

// A point of the curve, and the slope there.
pub data Tangent { x: F64, height: F64, slope: F64 }

pub fn from_tenths(tenths: Int) -> F64 { F64(tenths) / 10.0 }

pub fn Curve.tangent(self, x: F64) -> Tangent {
  claim identical(result.x, x)

  match self {
    :pegged(shape) => shape.tangent(x)
    :typed(own) => own.tangent(x)
  }
}

pub fn Curve.height(self, x: F64) -> F64 { @tangent(x).height }

pub fn Curve.multiplied_out(self) -> Polynomial {
  match self {
    :pegged(shape) => shape.multiplied_out()
    :typed(own) => own.polynomial
  }
}

pub fn Pegged.tangent(self, x: F64) -> Tangent {
  claim identical(result.x, x)

  // Each factor is 10x − peg, since a peg is exact in tenths. `scale` takes the tens out again.
  x_in_tenths = wide.exact_product(x, 10.0)
  var product = Wide { head: 1.0 }, derivative = Wide { head: 0.0 }, scale = 1.0
  for peg in @pegs {
    factor = x_in_tenths.plus(Wide { head: -F64(peg) })
    derivative = derivative.times(factor).plus(product)
    product = product.times(factor)
    scale *= 10.0
  }

  lifted = product.plus(Wide { head: F64(@lift) * scale / 10.0 })
  Tangent { x, height: lifted.head / scale, slope: derivative.head * 10.0 / scale }
}

// Five pegs in tenths give five decimal places at most, so no division here leaves a remainder.
fn Pegged.multiplied_out(self) -> Polynomial {
  var product: List<Int> = [polynomial.per_unit]
  for peg in @pegs {
    product.insert(0, 0)
    for power in 0..product.size - 1 { product[power] -= product[power + 1] * peg / 10 }
  }

  product[0] += @lift * polynomial.per_unit / 10
  Polynomial { coefficients: product.map(each => Coefficient(each)) }
}

pub fn Pegged.with_peg(self, index: Size, place: Peg) -> Pegged {
  var pegs = copy @pegs
  pegs[index] = place
  Pegged { pegs, lift: @lift }
}

// The places that have a peg, from left to right, and how many pegs each one has.
pub fn Pegged.stacks(self) -> List<(Peg, Int)> {
  var counts = Map<Peg, Int>()
  for peg in @pegs.sorted() { counts.get_or_insert(peg, 0) += 1 }
  counts.map((peg, count) => (peg, count))
}
