// A curve, its roots, how far a step goes, and the test that a success has to pass.
import ./curve { Curve, Tangent }
import ./exact_checks
import ./exact_steps { ExactSteps }
import ./numeral { Numeral }
import ./point { Point }
import ./printed
import ./roots { Root, find_roots }
import ./start { Start }

// A float has no more trustworthy decimal places than this, at the size of these roots.
pub const most_digits = 15

const negative_powers: List<F64> = List.filled_by(most_digits + 1, n => F64.from_decimal(1, -n))

// A guess's float is at most 2.3e-16 from its decimals, and beside a root the slope is under 1,100.
// So its height may be off by far more than its distance is, but not by this much.
const guess_blur = 1e-12

pub type ToleranceDigits = Int where 3 <= it <= 12
pub type StepLimit = Int where 1 <= it <= 100

// A step that follows a tangent goes this many times as far as the tangent's crossing.
pub type Multiplier = Int where 1 <= it <= 5

// When to stop. The tolerance is 10 to the power of minus `digits`.
pub data Stopping { digits: ToleranceDigits = 12, step_limit: StepLimit = 60 }

pub fn Stopping.tolerance(self) -> F64 { negative_powers[@digits] }

// The claims about success lean on `tolerance`, so every value of it is checked against the
// literal.
expect List.filled_by(10, i => Stopping { digits: i + 3 }.tolerance())
  == [1e-3, 1e-4, 1e-5, 1e-6, 1e-7, 1e-8, 1e-9, 1e-10, 1e-11, 1e-12]

pub type Problem {
  pub readonly curve: Curve,
  pub readonly roots: List<Root>,
  pub readonly stopping: Stopping,
  pub readonly multiplier: Multiplier,
  exact_steps: ExactSteps,
}

pub fn Problem.new(
  take curve: Curve,
  stopping: Stopping = Stopping {},
  multiplier: Multiplier = 1,
) -> Problem {
  claim identical(result.curve, curve) and result.stopping == stopping
  claim identical(result.roots, find_roots(curve)) and result.multiplier == multiplier

  exact_steps = ExactSteps(curve.multiplied_out(), multiplier)
  Problem { roots: find_roots(curve), curve, stopping, multiplier, exact_steps }
}

// Whether the point is a guess that two exact steps lead back to.
pub fn Problem.comes_back(self, point: Point) -> Bool {
  point.guess is some(guess) and @exact_steps.come_back_to(guess)
}

// Where an exact step lands, from a guess that comes back from there.
pub fn Problem.other_point_of_cycle(self, point: Point) -> F64? {
  if @comes_back(point) { @exact_steps.landing(try point.guess) } else { none }
}

// Whether the point is a guess whose decimals are exactly on a flat spot, though its float may be
// beside it.
pub fn Problem.is_level_guess(self, point: Point) -> Bool {
  claim if result { point.x.abs() <= 3.0 }

  point.guess is some(guess)
    and not @exact_steps.is_surely_sloped_at(guess)
    and exact_checks.is_level(@curve, Numeral.of_guess(guess))
}

pub fn Problem.tangent(self, point: Point) -> Tangent {
  spec rounded = @curve.tangent(point.x)
  claim identical(
    result,
    if @is_level_guess(point) { Tangent { ..rounded, slope: 0.0 } } else { rounded },
  )

  var tangent = @curve.tangent(point.x)
  if @is_level_guess(point) { tangent.slope = 0.0 }
  tangent
}

// The position in `roots` of the one that's nearest to x.
pub fn Problem.nearest_root(self, x: F64) -> Size? {
  claim (result is none) == @roots.is_empty()
  claim if result is some(index) { index < @roots.size }
  claim if result is some(index) {
    not any root in @roots { (x - root.x).abs() < (x - @roots[index].x).abs() }
  }

  if @roots.is_empty() { return none }
  var nearest: Size = 0
  for index in 1..@roots.size {
    if (x - @roots[index].x).abs() < (x - @roots[nearest].x).abs() { nearest = index }
  }

  nearest
}

// Where a distance or a height lies, against an edge that's the most that it may be.
type EdgeSide = inside | outside | too_close

// Every edge is judged this way. Floats decide unless they're within `blur` of it, which is as far
// off as they could be, and then the caller asks an exact check.
fn side_of_edge(size: F64, edge: F64, blur: F64) -> EdgeSide {
  if size > edge + blur { :outside } else if size <= edge - blur { :inside } else { :too_close }
}

// The stated tolerance. A small height alone isn't enough, since a valley can skim the axis.
pub spec fn Problem.passes(self, point: Point, index: Size) -> Bool {
  if point.guess is some(guess) {
    @guess_passes(point.x, guess, index)
  } else {
    @float_passes(point.x, index)
  }
}

spec fn Problem.guess_passes(self, x: F64, guess: Start, index: Size) -> Bool {
  clear = @stopping.tolerance() - 1e-12
  index < @roots.size
    and (((x - @roots[index].x).abs() <= clear and @curve.height(x).abs() <= clear)
      or exact_checks.passes_exactly(
        @curve,
        @roots[index],
        @stopping.digits,
        Numeral.of_guess(guess),
      ))
}

spec fn Problem.float_passes(self, x: F64, index: Size) -> Bool {
  clear = @stopping.tolerance() - 1e-15
  index < @roots.size
    and ((x - @roots[index].x).abs() <= @stopping.tolerance()
      or ((x - @roots[index].x).abs() <= @stopping.tolerance() + 1e-15
        and exact_checks.is_on_edge(@curve, @stopping.digits, x)))
    and @curve.height(x).abs() <= @stopping.tolerance()
    and (((x - @roots[index].x).abs() <= clear and @curve.height(x).abs() <= clear)
      or printed.passing_text(@curve, @roots[index], @stopping.digits, x) is not none)
}

// The root that a point has reached, if it passes the tolerance. Every success on the page comes
// from here.
pub fn Problem.root_reached(self, point: Point) -> Size? {
  spec x = point.x
  claim if result is some(index) { @passes(point, index) }

  // A point that passes is never missed, unless it's a guess whose floats are well outside.
  claim if @nearest_root(x) is some(index) and @passes(point, index) {
    outside = @stopping.tolerance() + 1e-12
    result == index
      or (point.guess is not none
        and ((x - @roots[index].x).abs() > outside or @curve.height(x).abs() > outside))
  }

  // Exact checks can only turn a point down at the very edge.
  claim if @nearest_root(x) is some(index) {
    clear = @stopping.tolerance() - (if point.guess is not none { 1e-12 } else { 1e-15 })
    if (x - @roots[index].x).abs() <= clear and @curve.height(x).abs() <= clear { result == index }
  }

  index = try @nearest_root(point.x)
  match @side_of_tolerance(point, index) {
    :inside => index
    :outside => none
    :too_close => if @passes_at_edge(point, index) { index } else { none }
  }
}

// The worse of the distance's side and the height's. Most points never need their height.
fn Problem.side_of_tolerance(self, point: Point, index: Size) -> EdgeSide {
  (edge, blur) =
    (@stopping.tolerance(), if point.guess is none { exact_checks.blur } else { guess_blur })
  by_distance = side_of_edge((point.x - @roots[index].x).abs(), edge, blur)
  if by_distance == :outside { return :outside }
  by_height = side_of_edge(@curve.height(point.x).abs(), edge, blur)
  if by_height == :inside { by_distance } else { by_height }
}

fn Problem.passes_at_edge(self, point: Point, index: Size) -> Bool {
  (root, digits) = (@roots[index], @stopping.digits)
  if point.guess is some(guess) {
    return exact_checks.passes_exactly(@curve, root, digits, Numeral.of_guess(guess))
  }

  // A root's float is a little off, so a float here can seem to pass when no rounding of it does.
  // One that's clear of the edge always has such a rounding, and the strips have no time to look.
  @has_digits(point, index, digits)
    and @curve.height(point.x).abs() <= @stopping.tolerance()
    and printed.passing_text(@curve, root, digits, point.x) is not none
}

// x has n correct digits when it's within 10 to the power of minus n of the nearest root. The count
// stands beside x as it's shown, so it goes by those decimals even where a step gave them.
pub fn Problem.correct_digits(self, x: F64) -> Size {
  index = @nearest_root(x) else return 0
  point = Point.as_written(x)
  var digits: Size = 0
  while digits < most_digits and @has_digits(point, index, digits + 1) { digits += 1 }
  digits
}

// Whether a point is within 10 to the power of minus `digits` of a root. The very edge is within.
// No height comes into it, so a guess needs no wider blur than any other point.
fn Problem.has_digits(self, point: Point, index: Size, digits: Size) -> Bool {
  (distance, edge) = ((point.x - @roots[index].x).abs(), negative_powers[digits])
  if distance.is_nan() { return false }
  match side_of_edge(distance, edge, exact_checks.blur) {
    :inside => true
    :outside => false
    :too_close => if point.guess is some(guess) {
      exact_checks.is_near_root(@curve, @roots[index], digits, Numeral.of_guess(guess))
    } else {
      distance <= edge or exact_checks.is_on_edge(@curve, digits, point.x)
    }
  }
}
