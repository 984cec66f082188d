// A polynomial that the reader has typed, and that keeps to the limits on its roots.
import ./curve { Tangent }
import ./exact { Exact, Fraction }
import ./polynomial { Polynomial, per_unit }
import ./roots { Root }
import ./wide { Wide }

const furthest_root = 10

// The float that's nearest to a root may be 8.9×10⁻¹⁶ off, and its height has to be under 10⁻¹².
const steepest_slope = 1000

// Different roots are at least 10 to the power of minus this apart.
const gap_places = 6

// In the order that they're checked.
pub type Limit = degree | coefficient | far_root | steep_root | close_roots

// The same polynomial in powers of the distance from `x`, with the constant first.
//
// Beside a triple root, the terms that were typed cancel to more than even a Wide's 32 digits.
// Measured from the nearest root or flat spot, they hardly cancel at all.
data Anchor { x: F64, terms: List<Wide> }

// Exact arithmetic is too slow to repeat during a drag, so all that it finds is kept here.
pub type Typed {
  pub readonly polynomial: Polynomial,
  pub readonly roots: List<Root>,
  pub readonly flat_spots: List<F64>,
  anchors: List<Anchor>,
}

pub fn Typed.new(take sum: Polynomial) -> Typed fails Limit {
  claim if succeeds { result.polynomial == old sum }

  height = Exact.of(sum)
  (slope, found) = (height.derivative(), height.roots())
  if not found.all(root => root.keeps_within(Exact([0, 1]), furthest_root)) { fail Limit.far_root }
  if not found.all(root => root.keeps_within(slope, steepest_slope * per_unit)) {
    fail Limit.steep_root
  }

  for i in 1..found.size {
    if not found[i - 1].is_clear_of(found[i], gap_places) { fail Limit.close_roots }
  }

  roots = found.map(root => Root { x: root.nearest_float(), multiplicity: root.multiplicity() })
  flat_spots = slope.roots().map(spot => spot.nearest_float())
  anchors = (roots.map(root => root.x) + flat_spots).map(x => anchor_at(sum, x))
  Typed { polynomial: sum, roots, flat_spots, anchors }
}

// By Taylor's theorem, term n is the nth derivative over n factorial.
fn anchor_at(sum: Polynomial, x: F64) -> Anchor {
  var terms = List<Wide>(), derivative = Exact.of(sum), divisor = per_unit
  for n in 0..=sum.degree() {
    term = derivative.at(Fraction.of(x)).over(divisor)
    head = term.nearest_float()
    terms.push(Wide { head, tail: term.minus(Fraction.of(head)).nearest_float() })
    (derivative, divisor) = (derivative.derivative(), divisor * (n + 1))
  }

  Anchor { x, terms }
}

pub fn Typed.tangent(self, x: F64) -> Tangent {
  claim identical(result.x, x)

  anchor = @anchors.min_by(each => (x - each.x).abs())
    else panic("an odd degree has a root, and an even one has a flat spot")
  distance = Wide { head: x }.plus(Wide { head: -anchor.x })
  var height = Wide { head: 0.0 }, slope = Wide { head: 0.0 }
  for _, term in reverse anchor.terms {
    slope = slope.times(distance).plus(height)
    height = height.times(distance).plus(term)
  }

  Tangent { x, height: height.head, slope: slope.head }
}
