// Rounds a result so that it passes the tolerance just as it's printed.
//
// The printed digits are checked in whole numbers. The float that's nearest to them won't do, since
// on a steep curve its height can differ from theirs by a twentieth of the finest tolerance.
import big { Integer }
import ./curve { Curve }
import ./notation { fixed, most_places }
import ./numeral { Numeral, ten_to }
import ./polynomial
import ./roots { Root }

// A gap between a root's float and a number's that's wider than this is real. On a pegged curve the
// first is at most 4.5e-16 from the true root, as slow/every_curve.stet checks, and the second is
// at most 2.3e-16 from that number. On a typed one each is the nearest float, at most 8.9e-16 off,
// so they can't be in the wrong order. No other root or flat spot is nearly so close.
pub const blur = 1e-15

// The height at x, and a positive multiple of the slope there.
fn exact_tangent(curve: Curve, x: Numeral) -> (Numeral, Integer) {
  sum = curve.multiplied_out()
  var height = Integer.from_int(0), derivative = Integer.from_int(0), scale = Integer.from_int(1)
  unit = ten_to(x.places)
  for _, coefficient in reverse sum.coefficients {
    derivative = derivative.mul(x.units).add(height)
    height = height.mul(x.units).add(scale.mul_int(coefficient))
    scale = scale.mul(unit)
  }

  (Numeral { units: height, places: x.places * sum.degree() + polynomial.places }, derivative)
}

// Whether the slope at the number in `text` is exactly zero.
pub fn is_level(curve: Curve, text: Str) -> Bool {
  exact_tangent(curve, Numeral.of_printed(text)).1.is_zero()
}

// −1 to the left of the true root, 1 to its right, and 0 on it.
fn side_of_root(curve: Curve, root: Root, x: Numeral) -> Int {
  gap = (x.units.divide_to_float(ten_to(x.places)) else panic("x is finite")) - root.x
  if gap.abs() > blur {
    return if gap < 0.0 { -1 } else { 1 }
  }

  // Whatever its multiplicity, the curve heads for the axis before a root, and away after it.
  (height, slope) = exact_tangent(curve, x)
  height.units.sign() * slope.sign()
}

// Whether the number in `text` is within 10 to the power of minus `digits` of the true root. The
// very edge is within.
pub fn is_within(curve: Curve, root: Root, digits: Size, text: Str) -> Bool {
  x = Numeral.of_printed(text)
  tolerance = ten_to(x.places - digits)
  side_of_root(curve, root, Numeral { ..x, units: x.units.sub(tolerance) }) <= 0
    and side_of_root(curve, root, Numeral { ..x, units: x.units.add(tolerance) }) >= 0
}

// Whether it's so near, with a height that's as near to zero.
pub fn passes_as_printed(curve: Curve, root: Root, digits: Size, text: Str) -> Bool {
  (height, _) = exact_tangent(curve, Numeral.of_printed(text))
  height.units.abs().compare(ten_to(height.places - digits)) <= 0
    and is_within(curve, root, digits, text)
}

// Whether x is the float of a number that's exactly 10 to the power of minus `digits` from a true
// root, as 0.51 is from 0.5. The floats themselves may be a hair further apart.
pub fn is_on_edge(curve: Curve, digits: Size, x: F64) -> Bool {
  if x.to_fixed(digits).to_float() != x { return false }
  number = Numeral.of_printed(fixed(x, digits))
  [-1, 1].any(side => {
    (height, _) = exact_tangent(curve, Numeral { ..number, units: number.units.add_int(side) })
    height.units.is_zero()
  })
}

// x rounded to the fewest places at which it passes, and no fewer than the tolerance has.
pub fn passing_text(curve: Curve, root: Root, digits: Size, x: F64) -> Text? {
  claim if result is some(text) { passes_as_printed(curve, root, digits, text) }
  claim if result is some(text) {
    any places in digits..=most_places {
      text == fixed(x, places) and every fewer in digits..places {
        not passes_as_printed(curve, root, digits, fixed(x, fewer))
      }
    }
  }

  claim if result is none {
    every places in digits..=most_places {
      not passes_as_printed(curve, root, digits, fixed(x, places))
    }
  }

  for places in digits..=most_places {
    text = fixed(x, places)
    if passes_as_printed(curve, root, digits, text) { return text }
  }

  none
}
