// Checks the roots of every pegged curve, with its pegs in order, in exact arithmetic, and that
// what its field shows would be accepted. There are 83,613,432, which take four cores about half an
// hour:
//
//     stet build slow/every_curve.stet -o tmp/every_curve && tmp/every_curve
import parallel
import /site/src/curve { Curve, Peg, fewest_pegs, lift_limit, most_pegs, peg_limit, pegged }
import /site/src/entry
import /site/src/notation
import /site/src/roots { Root }
import /site/src/sturm

data Findings { curves: Int = 0, faults: List<Curve> = [] }

fn Findings.add(edit self, more: Findings) {
  @curves += more.curves
  @faults.extend(more.faults)
}

fn has_true_roots(curve: Curve, found: [Root]) -> Bool {
  // The check of a printed x needs the slope to keep its sign around a simple root. It changes by
  // under 10⁴ for each unit of x, so this one keeps it for 10⁻¹⁰ each way.
  sturm.are_the_roots(curve, found, 4.5e-16)
    and found.all(root => root.multiplicity > 1 or curve.tangent(root.x).slope.abs() > 1e-6)
}

// To accept each one in whole numbers would take days. Its roots have just been checked, so it's
// enough that they're well inside the limits.
fn can_be_typed(curve: Curve, found: [Root]) -> Bool {
  sum = curve.multiplied_out()
  for i, root in found {
    if root.x.abs() > 9.0 or curve.tangent(root.x).slope.abs() > 999.0 { return false }
    if i > 0 and root.x - found[i - 1].x < 2e-6 { return false }
  }

  (entry.read_polynomial(notation.sum_text(sum)) catch _ { return false }) == sum
}

// Checks each curve whose pegs begin with these.
fn check_from(pegs: [Peg]) -> Findings {
  var findings = Findings {}
  for lift in -lift_limit..=lift_limit {
    curve = pegged(copy pegs, lift: lift)
    findings.curves += 1
    found = roots.find_roots(curve)
    if not (has_true_roots(curve, found) and can_be_typed(curve, found)) {
      findings.faults.push(curve)
    }
  }

  if pegs.size == most_pegs { return findings }
  for next in pegs[pegs.size - 1]..=peg_limit { findings.add(check_from(copy pegs + [next])) }
  findings
}

fn main() -> u8 {
  var total = Findings {}
  for first in -peg_limit..=peg_limit {
    pairs: List<List<Peg>> = List.filled_by(peg_limit - first + 1, i => [first, first + i])
    for findings in parallel.map(pairs, pair => check_from(pair)) { total.add(findings) }
    Log.line("Up to a first peg of {first}: {total.curves} curves, {total.faults.size} wrong")
  }

  for curve in total.faults { Console.print(notation.formula(curve)) }
  if total.faults.is_empty() { 0 } else { 1 }
}
