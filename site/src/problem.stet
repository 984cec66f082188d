// A curve, its roots, how far a step goes, and the test that a success has to pass.
import ./curve { Curve, Tangent }
import ./exact_checks
import ./exact_steps { ExactSteps }
import ./notation { fixed }
import ./numeral { Numeral }
import ./printed
import ./roots { Root, find_roots }
import ./start

// A float has no more trustworthy decimal places than this, at the size of these roots.
pub const most_digits = 15

const negative_powers: List<F64> = List.filled_by(most_digits + 1, n => F64.from_decimal(1, -n))

// A guess's float is at most 2.3e-16 from its decimals, and beside a root the slope is under 1,100.
// So floats that are further than this from an edge are on the same side of it as the decimals.
const guess_blur = 1e-12

pub type ToleranceDigits = Int where 3 <= it <= 12
pub type StepLimit = Int where 1 <= it <= 100

// A step that follows a tangent goes this many times as far as the tangent's crossing.
pub type Multiplier = Int where 1 <= it <= 5

// When to stop. The tolerance is 10 to the power of minus `digits`.
pub data Stopping { digits: ToleranceDigits = 12, step_limit: StepLimit = 60 }

pub fn Stopping.tolerance(self) -> F64 { negative_powers[@digits] }

// The claims about success lean on `tolerance`, so every value of it is checked against the
// literal.
expect List.filled_by(10, i => Stopping { digits: i + 3 }.tolerance())
  == [1e-3, 1e-4, 1e-5, 1e-6, 1e-7, 1e-8, 1e-9, 1e-10, 1e-11, 1e-12]

pub type Problem {
  pub readonly curve: Curve,
  pub readonly roots: List<Root>,
  pub readonly stopping: Stopping,
  pub readonly multiplier: Multiplier,
  exact_steps: ExactSteps,
}

pub fn Problem.new(
  take curve: Curve,
  stopping: Stopping = Stopping {},
  multiplier: Multiplier = 1,
) -> Problem {
  claim identical(result.curve, curve) and result.stopping == stopping
  claim identical(result.roots, find_roots(curve)) and result.multiplier == multiplier

  exact_steps = ExactSteps(curve.multiplied_out(), multiplier)
  Problem { roots: find_roots(curve), curve, stopping, multiplier, exact_steps }
}

// Whether two exact steps lead back to x, or none if x isn't a guess, and has no decimals to go by.
pub fn Problem.comes_back(self, x: F64) -> Bool? {
  @exact_steps.come_back_to(try start.guess_at(x))
}

// Where an exact step from x lands, if x is a guess that comes back from there.
pub fn Problem.far_end(self, x: F64) -> F64? {
  guess = try start.guess_at(x)
  if @exact_steps.come_back_to(guess) { @exact_steps.landing(guess) } else { none }
}

// Whether x is a guess whose decimals are exactly on a flat spot, though its float may be beside
// it.
pub fn Problem.is_level_guess(self, x: F64) -> Bool {
  claim if result { x.abs() <= 3.0 }

  start.guess_at(x) is some(guess)
    and not @exact_steps.is_surely_sloped_at(guess)
    and exact_checks.is_level(@curve, Numeral.of_guess(guess))
}

// The tangent at a point of the run that began at `first`.
pub fn Problem.tangent(self, x: F64, first: F64) -> Tangent {
  spec rounded = @curve.tangent(x)
  claim identical(
    result,
    if x == first and @is_level_guess(x) { Tangent { ..rounded, slope: 0.0 } } else { rounded },
  )

  var tangent = @curve.tangent(x)
  if x == first and @is_level_guess(x) { tangent.slope = 0.0 }
  tangent
}

// The position in `roots` of the one that's nearest to x.
pub fn Problem.nearest_root(self, x: F64) -> Size? {
  claim (result is none) == @roots.is_empty()
  claim if result is some(index) { index < @roots.size }
  claim if result is some(index) {
    not any root in @roots { (x - root.x).abs() < (x - @roots[index].x).abs() }
  }

  if @roots.is_empty() { return none }
  var nearest: Size = 0
  for index in 1..@roots.size {
    if (x - @roots[index].x).abs() < (x - @roots[nearest].x).abs() { nearest = index }
  }

  nearest
}

// Whether x is within 10 to the power of minus `digits` of a root. The very edge is within.
fn Problem.is_within(self, x: F64, index: Size, digits: Size) -> Bool {
  (error, edge) = ((x - @roots[index].x).abs(), negative_powers[digits])
  error <= edge
    or (error <= edge + exact_checks.blur and exact_checks.is_on_edge(@curve, digits, x))
}

// The stated tolerance, for a point of the run that began at `first`. A small height alone isn't
// enough, since a valley can skim the axis.
pub spec fn Problem.passes(self, x: F64, first: F64, index: Size) -> Bool {
  if is_guess(x, first) { @guess_passes(x, index) } else { @float_passes(x, index) }
}

spec fn Problem.guess_passes(self, x: F64, index: Size) -> Bool {
  clear = @stopping.tolerance() - 1e-12
  index < @roots.size
    and (((x - @roots[index].x).abs() <= clear and @curve.height(x).abs() <= clear)
      or printed.passes_as_printed(@curve, @roots[index], @stopping.digits, fixed(x, most_digits)))
}

spec fn Problem.float_passes(self, x: F64, index: Size) -> Bool {
  index < @roots.size
    and ((x - @roots[index].x).abs() <= @stopping.tolerance()
      or ((x - @roots[index].x).abs() <= @stopping.tolerance() + 1e-15
        and exact_checks.is_on_edge(@curve, @stopping.digits, x)))
    and @curve.height(x).abs() <= @stopping.tolerance()
    and @can_be_printed(x, @curve.height(x), index)
}

// A root's float is a little off, so a point at the edge can seem to pass when no rounding of it
// does. A point that's clear of the edge always has one, and the strips have no time to look for
// it.
fn Problem.can_be_printed(self, x: F64, height: F64, index: Size) -> Bool {
  @is_clear_of_edge(x, height, index)
    or printed.passing_text(@curve, @roots[index], @stopping.digits, x) is not none
}

fn Problem.is_clear_of_edge(self, x: F64, height: F64, index: Size) -> Bool {
  max((x - @roots[index].x).abs(), height.abs()) <= @stopping.tolerance() - exact_checks.blur
}

// The root that x has reached in the run that began at `first`, if it passes the tolerance. Every
// success on the page comes from here.
pub fn Problem.root_reached(self, x: F64, first: F64) -> Size? {
  claim if result is some(index) { @passes(x, first, index) }

  // A point that passes is never missed, unless it's a guess whose floats are well outside.
  claim if @nearest_root(x) is some(index) and @passes(x, first, index) {
    outside = @stopping.tolerance() + 1e-12
    result == index
      or (is_guess(x, first)
        and ((x - @roots[index].x).abs() > outside or @curve.height(x).abs() > outside))
  }

  // Exact checks can only turn a point down at the very edge.
  claim if @nearest_root(x) is some(index) {
    clear = @stopping.tolerance() - (if is_guess(x, first) { 1e-12 } else { 1e-15 })
    if (x - @roots[index].x).abs() <= clear and @curve.height(x).abs() <= clear { result == index }
  }

  if is_guess(x, first) { @root_at_guess(x) } else { @root_at_float(x) }
}

// Only a run's start has decimals of its own. Any other point is the float that a step gave.
fn is_guess(x: F64, first: F64) -> Bool { x == first and start.guess_at(x) is not none }

fn Problem.root_at_guess(self, x: F64) -> Size? {
  index = try @nearest_root(x)
  (error, edge) = ((x - @roots[index].x).abs(), @stopping.tolerance())
  if error > edge + guess_blur { return none }
  height = @curve.height(x).abs()
  if height > edge + guess_blur { return none }
  if error <= edge - guess_blur and height <= edge - guess_blur { return index }
  if printed.passes_as_printed(@curve, @roots[index], @stopping.digits, fixed(x, most_digits)) {
    index
  } else {
    none
  }
}

fn Problem.root_at_float(self, x: F64) -> Size? {
  index = try @nearest_root(x)
  if not @is_within(x, index, @stopping.digits) { return none }
  height = @curve.height(x)
  if height.abs() <= @stopping.tolerance() and @can_be_printed(x, height, index) {
    index
  } else {
    none
  }
}

// x has n correct digits when it's within 10 to the power of minus n of the nearest root.
pub fn Problem.correct_digits(self, x: F64) -> Size {
  index = @nearest_root(x) else return 0
  var digits: Size = 0
  while digits < most_digits and @has_digits(x, index, digits + 1) { digits += 1 }
  digits
}

// A point that could be a guess is shown as just those decimals, so at an edge it's they that
// count.
fn Problem.has_digits(self, x: F64, index: Size, digits: Size) -> Bool {
  margin = (x - @roots[index].x).abs() - negative_powers[digits]
  if margin.abs() <= 2.0 * exact_checks.blur and start.guess_at(x) is some(guess) {
    exact_checks.is_near_root(@curve, @roots[index], digits, Numeral.of_guess(guess))
  } else {
    @is_within(x, index, digits)
  }
}
