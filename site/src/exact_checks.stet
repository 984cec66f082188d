// What's true of a number just as it's written: a guess, a printed result or a stall's x.
//
// Its decimals are checked in whole numbers. The float that's nearest to them won't do, since on a
// steep curve its height can differ from theirs by a twentieth of the finest tolerance.
import ./curve { Curve }
import ./exact { Exact, Fraction }
import ./notation { fixed }
import ./numeral { Numeral, ten_to }
import ./polynomial
import ./roots { Root }

// A gap between a root's float and a number's that's wider than this is real. On a pegged curve the
// first is at most 4.5e-16 from the true root, as slow/every_curve.stet checks, and the second is
// at most 2.3e-16 from that number. On a typed one each is the nearest float, at most 8.9e-16 off,
// so they can't be in the wrong order. No other root or flat spot is nearly so close.
pub const blur = 1e-15

// In hundred-thousandths.
fn height_of(curve: Curve) -> Exact { Exact.of(curve.multiplied_out()) }

// Whether the slope at x is exactly zero.
pub fn is_level(curve: Curve, x: Numeral) -> Bool {
  height_of(curve).derivative().sign_at(Fraction.of_numeral(x)) == 0
}

// −1 to the left of the true root, 1 to its right, and 0 on it.
fn side_of_root(curve: Curve, root: Root, x: Fraction) -> Int {
  gap = x.nearest_float() - root.x
  if gap.abs() > blur {
    return if gap < 0.0 { -1 } else { 1 }
  }

  // Whatever its multiplicity, the curve heads for the axis before a root, and away after it.
  height = height_of(curve)
  side = height.sign_at(x)
  if side == 0 { 0 } else { side * height.derivative().sign_at(x) }
}

// The number that's 10 to the power of minus `digits` from x, on its left for a `side` of −1 and on
// its right for 1.
fn beside(x: Numeral, side: Int, digits: Size) -> Fraction {
  Fraction.of_numeral(x.plus(Numeral(side, digits)))
}

// Whether x is within 10 to the power of minus `digits` of the true root. The very edge is within.
pub fn is_near_root(curve: Curve, root: Root, digits: Size, x: Numeral) -> Bool {
  side_of_root(curve, root, beside(x, -1, digits)) <= 0
    and side_of_root(curve, root, beside(x, 1, digits)) >= 0
}

// Whether it's so near, with a height that's as near to zero.
pub fn passes_exactly(curve: Curve, root: Root, digits: Size, x: Numeral) -> Bool {
  height = height_of(curve).at(Fraction.of_numeral(x)).over(polynomial.per_unit)
  height.top.abs().mul(ten_to(digits)).compare(height.bottom) <= 0
    and is_near_root(curve, root, digits, x)
}

// Whether x is the float of a number that's exactly 10 to the power of minus `digits` from a true
// root, as 0.51 is from 0.5. The floats themselves may be a hair further apart.
pub fn is_on_edge(curve: Curve, digits: Size, x: F64) -> Bool {
  if x.to_fixed(digits).to_float() != x { return false }
  (height, number) = (height_of(curve), Numeral.of_printed(fixed(x, digits)))
  [-1, 1].any(side => height.sign_at(beside(number, side, digits)) == 0)
}
