// Steps from a guess in fractions, which take its decimals at their word.
//
// Numbers of any size are far too slow for every start on a strip. So each question is first put to
// their remainders by a prime. A number whose remainder isn't zero isn't zero, and that settles
// nearly every start.
import big { Integer }
import ./exact { Exact, Fraction }
import ./polynomial { Polynomial }
import ./problem { Multiplier }
import ./start { Start, per_unit }

pub type ExactSteps {
  sum: Polynomial,
  height: Exact,
  slope: Exact,
  multiplier: Multiplier,
  // On some curves no start misses, as with a doubled step on any parabola. Remainders would rule
  // out none of those, so that's found once for the curve.
  never_misses: Bool = false,
}

pub fn ExactSteps.new(take sum: Polynomial, multiplier: Multiplier) -> ExactSteps {
  (degree, height) = (sum.degree(), Exact.of(sum))
  var steps = ExactSteps { sum, slope: height.derivative(), height, multiplier }

  // Two steps miss by a fraction whose top is a polynomial in the guess, of degree at most the
  // square of the curve's, plus one. If that's zero at more guesses, it's zero at all of them. Up
  // to `degree` − 1 of these may be flat spots, or have the remainders of one, and are passed over.
  guesses = List.filled_by(degree * degree + degree + 1, i => Start(i + 1))
  steps.never_misses =
    guesses.all(guess => steps.come_back_to(guess) or not steps.is_surely_sloped_at(guess))
  steps
}

fn fraction_of(guess: Start) -> Fraction {
  Fraction { top: Integer.from_int(guess), bottom: Integer.from_int(per_unit) }
}

// Where a step from x lands, or none if the slope there is zero.
fn ExactSteps.step(self, x: Fraction) -> Fraction? {
  // The height's bottom is x's times the slope's, so only their tops are needed.
  (height, slope) = (@height.at(x).top, @slope.at(x).top)
  Fraction.of_ratio(x.top.mul(slope).sub(height.mul_int(@multiplier)), x.bottom.mul(slope))
}

fn ExactSteps.lead_back_to(self, x: Fraction) -> Bool {
  next = @step(x) else return false
  end = @step(next) else return false
  end.top.mul(x.bottom) == x.top.mul(end.bottom)
}

// It's larger than any coefficient, and small enough that a float holds a sum of two products
// exactly.
const prime = 33_554_393.0

// Remainders are kept in floats, since a browser's own `%` is several times as slow.
fn remainder(whole: F64) -> F64 { whole - (whole / prime).floor() * prime }

// Those of a fraction. After a step from a flat spot, the bottom is zero, and stays so.
data Remainders { top: F64, bottom: F64 }

fn remainders_of(guess: Start) -> Remainders {
  Remainders { top: F64(guess), bottom: F64(per_unit) }
}

// The remainders of what `step` gives.
fn ExactSteps.quick_step(self, x: Remainders) -> Remainders {
  var height = 0.0, slope = 0.0, scale = 1.0
  for _, coefficient in reverse @sum.coefficients {
    slope = remainder(slope * x.top + height)
    height = remainder(height * x.top + scale * F64(coefficient))
    scale = remainder(scale * x.bottom)
  }

  Remainders {
    top: remainder(x.top * slope - height * F64(@multiplier)),
    bottom: remainder(x.bottom * slope),
  }
}

// Whether the remainders alone show that the slope at the guess isn't zero.
pub fn ExactSteps.is_surely_sloped_at(self, guess: Start) -> Bool {
  @quick_step(remainders_of(guess)).bottom != 0.0
}

// The float that's nearest to where a step from the guess lands, or none if the slope there is
// zero.
pub fn ExactSteps.landing(self, guess: Start) -> F64? { @step(fraction_of(guess))?.nearest_float() }

// Whether two steps from the guess lead back to it.
pub fn ExactSteps.come_back_to(self, guess: Start) -> Bool {
  end = @quick_step(@quick_step(remainders_of(guess)))
  if remainder(end.bottom * F64(guess) - end.top * F64(per_unit)) != 0.0 { return false }
  (@never_misses and end.bottom != 0.0) or @lead_back_to(fraction_of(guess))
}
