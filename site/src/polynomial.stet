// A curve that's multiplied out, which is how the reader types one.

pub const most_degree = 5

// A coefficient is a whole number of hundred-thousandths, so that a decimal means just what it
// says.
pub const places = 5
pub const per_unit = 100_000
pub type Coefficient = Int where -100 * per_unit <= it <= 100 * per_unit

// The coefficient of xⁿ is at position n. The last isn't zero, so equal polynomials are equal
// values.
pub data Polynomial { coefficients: List<Coefficient> }
  where 2 <= coefficients.size <= most_degree + 1 and coefficients[coefficients.size - 1] != 0

pub fn Polynomial.degree(self) -> Size { @coefficients.size - 1 }
