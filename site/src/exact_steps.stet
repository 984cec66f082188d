// Steps from a guess in fractions, which take its decimals at their word.
//
// Numbers of any size are far too slow for every start on a strip. So each question is first put to
// their remainders by a prime. A number whose remainder isn't zero isn't zero, and that settles
// nearly every start.
import big { Integer }
import ./polynomial { Polynomial }
import ./problem { Multiplier }
import ./start { Start, per_unit }

// After a step from a flat spot, the bottom is zero, and stays so.
data Ratio<T> { top: T, bottom: T }

fn step(sum: Polynomial, multiplier: Multiplier, x: Ratio<Integer>) -> Ratio<Integer> {
  var height = Integer.from_int(0), slope = Integer.from_int(0), scale = Integer.from_int(1)
  for _, coefficient in reverse sum.coefficients {
    slope = slope.mul(x.top).add(height)
    height = height.mul(x.top).add(scale.mul_int(coefficient))
    scale = scale.mul(x.bottom)
  }

  Ratio { top: x.top.mul(slope).sub(height.mul_int(multiplier)), bottom: x.bottom.mul(slope) }
}

// It's larger than any coefficient, and small enough that a float holds a sum of two products
// exactly.
const prime = 33_554_393.0

// Remainders are kept in floats, since a browser's own `%` is several times as slow.
fn remainder(whole: F64) -> F64 { whole - (whole / prime).floor() * prime }

// The remainders of what `step` gives.
fn quick_step(sum: Polynomial, multiplier: Multiplier, x: Ratio<F64>) -> Ratio<F64> {
  var height = 0.0, slope = 0.0, scale = 1.0
  for _, coefficient in reverse sum.coefficients {
    slope = remainder(slope * x.top + height)
    height = remainder(height * x.top + scale * F64(coefficient))
    scale = remainder(scale * x.bottom)
  }

  Ratio {
    top: remainder(x.top * slope - height * F64(multiplier)),
    bottom: remainder(x.bottom * slope),
  }
}

fn quick_ratio_of(guess: Start) -> Ratio<F64> { Ratio { top: F64(guess), bottom: F64(per_unit) } }

fn ratio_of(guess: Start) -> Ratio<Integer> {
  Ratio { top: Integer.from_int(guess), bottom: Integer.from_int(per_unit) }
}

// How far two steps from the guess land from it.
fn miss(sum: Polynomial, multiplier: Multiplier, guess: Start) -> Ratio<Integer> {
  end = step(sum, multiplier, step(sum, multiplier, ratio_of(guess)))
  Ratio {
    top: end.bottom.mul_int(guess).sub(end.top.mul_int(per_unit)),
    bottom: end.bottom.mul_int(per_unit),
  }
}

// On some curves no start misses, as with a doubled step on any parabola. Remainders would rule out
// none of those, so that's found once for the curve.
pub type ExactSteps { sum: Polynomial, multiplier: Multiplier, never_misses: Bool }

pub fn ExactSteps.new(take sum: Polynomial, multiplier: Multiplier) -> ExactSteps {
  // The top of the miss is a polynomial in the guess, whose degree is at most the square of the
  // curve's, plus one. If it's zero at more guesses than that, it's zero at all of them.
  guesses = List.filled_by(sum.degree() * sum.degree() + 2, i => Start(i + 1))
  never_misses = guesses.all(guess => miss(sum, multiplier, guess).top.is_zero())
  ExactSteps { sum, multiplier, never_misses }
}

// Whether the slope at the guess is zero.
pub fn ExactSteps.is_level_at(self, guess: Start) -> Bool {
  quick_step(@sum, @multiplier, quick_ratio_of(guess)).bottom == 0.0
    and step(@sum, @multiplier, ratio_of(guess)).bottom.is_zero()
}

// The float that's nearest to where a step from the guess lands, or none if the slope there is
// zero.
pub fn ExactSteps.landing(self, guess: Start) -> F64? {
  next = step(@sum, @multiplier, ratio_of(guess))
  if next.bottom.is_zero() { none } else { next.top.divide_to_float(next.bottom) }
}

// Whether two steps from the guess lead back to it.
pub fn ExactSteps.come_back_to(self, guess: Start) -> Bool {
  first = quick_step(@sum, @multiplier, quick_ratio_of(guess))
  end = quick_step(@sum, @multiplier, first)
  if remainder(end.bottom * F64(guess) - end.top * F64(per_unit)) != 0.0 { return false }
  if @never_misses and end.bottom != 0.0 { return true }

  gap = miss(@sum, @multiplier, guess)
  gap.top.is_zero() and not gap.bottom.is_zero()
}
