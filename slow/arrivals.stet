// Looks for a guarded run that doesn't arrive within 100 steps, or that steps past a point which
// passes. It tries over ten million on pegged curves, mostly at multiple roots, and then millions
// on typed ones, at each multiplier. That takes about ten minutes of CPU time:
//
//     stet build slow/arrivals.stet -o tmp/arrivals && tmp/arrivals
import parallel
import random
import /site/src/curve { Curve, Peg, lift_limit, peg_limit, pegged }
import /site/src/polynomial { Coefficient, Polynomial }
import /site/src/problem { Multiplier, Problem, Stopping }
import /site/src/safeguard
import /site/src/setup { Setup }
import /site/src/start
import /site/src/typed { Typed }
import /site/src/walls { Walls, wall_limit }

const seeds = 120
const curves_per_seed = 1000
const guesses_per_curve = 300

data Findings { runs: Int = 0, most_steps: Int = 0, faults: List<Text> = [] }

fn within(edit rng: random.Rng, limit: Int) -> Int { rng.below(2 * limit + 1) - limit }

// Each peg is as likely as not to be stacked on the last, and most curves have no lift.
fn draw_curve(edit rng: random.Rng) -> Curve {
  var pegs: List<Peg> = [within(edit rng, peg_limit)]
  for i in 1..2 + rng.below(4) {
    pegs.push(if rng.below(2) == 0 { pegs[i - 1] } else { within(edit rng, peg_limit) })
  }

  pegged(pegs, lift: if rng.below(4) == 0 { within(edit rng, lift_limit) } else { 0 })
}

// A product of factors such as 3x − 7, each as likely as not to be the last one again. It's scaled
// by a drawn amount, and sometimes nudged, which splits a multiple root or leaves a flat spot.
fn draw_typed(edit rng: random.Rng) -> Curve? {
  var product: List<Int> = [1], top = 0, bottom = 1
  for i in 0..1 + rng.below(5) {
    if i == 0 or rng.below(2) == 0 { (top, bottom) = (within(edit rng, 20), 1 + rng.below(9)) }
    product.insert(0, 0)
    for power in 0..product.size {
      product[power] = bottom * product[power] - top * (product.get(power + 1) else 0)
    }
  }

  scale = 10.pow(rng.below(6))
  product = product.map(each => each * scale)
  if rng.below(3) == 0 { product[0] += within(edit rng, 3) }
  var coefficients = List<Coefficient>()
  for each in product { coefficients.push(try Coefficient.of(each)) }
  :typed(Typed(Polynomial { coefficients }) catch _ { return none })
}

fn search(seed: Int, multiplier: Multiplier) -> Findings {
  var rng = random.new(u64(seed)), findings = Findings {}
  for _ in 0..curves_per_seed {
    // The steps don't depend on the tolerance, so the finest takes the most.
    stopping = Stopping { digits: 12, step_limit: 100 }
    drawn = if seed < seeds { some(draw_curve(edit rng)) } else { draw_typed(edit rng) }
    problem = Problem(drawn else continue, stopping, multiplier)
    (one, other) = (within(edit rng, wall_limit), within(edit rng, wall_limit))
    if one == other { continue }
    standing = Walls { left: min(one, other), right: max(one, other) }
    if safeguard.refusal_of(problem, standing.bracket()) is not none { continue }

    (first, last) = (standing.strip().first, standing.strip().last())
    for _ in 0..guesses_per_curve {
      guess = first + rng.below(last - first + 1)
      run = safeguard.follow_guarded(problem, standing.bracket(), start.x_of(guess)).run
      findings.runs += 1
      findings.most_steps = max(findings.most_steps, run.steps())
      origin = run.point(0)
      first_pass = run.points.find_where(x => problem.root_reached(origin.along_run(x)) is not none)
      if run.outcome is :undecided or first_pass != run.steps() {
        code = Setup { curve: copy problem.curve, guess, stopping, multiplier }.code()
        findings.faults.push(
          "?setup={code}, with walls at {standing.left} and {standing.right} tenths"
        )
      }
    }
  }

  findings
}

fn main() -> u8 {
  found = parallel.filled_by(2 * seeds * 5, i => search(i / 5, 1 + i % 5))
  faults = found.flat_map(each => each.faults)
  for fault in faults { Console.print(fault) }
  longest = found.map(each => each.most_steps).max() else 0
  Log.line(
    "{found.sum(each => each.runs)} runs, {faults.size} wrong. The longest took {longest} steps."
  )
  if faults.is_empty() { 0 } else { 1 }
}
