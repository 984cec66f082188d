// Finds a curve's flat spots and roots by halving, so that Newton's method never marks its own
// work.
import ./curve { Curve, Pegged, from_tenths }

pub data Root { x: F64, multiplicity: Int = 1 }

// The real roots, from left to right.
pub fn find_roots(curve: Curve) -> List<Root> {
  match curve {
    :pegged(shape) => pegged_roots(shape)
    :typed(own) => own.roots
  }
}

// Every x where the slope is zero, from left to right.
pub fn flat_spots(curve: Curve) -> List<F64> {
  match curve {
    :pegged(shape) => pegged_flat_spots(shape)
    :typed(own) => own.flat_spots
  }
}

// No root of a pegged curve is as far as this from zero.
const beyond_every_root = 4.0

// A flat spot that's nearer to the axis than this touches it. Rounding leaves about 1e-30.
const touching = 1e-22

// Finds the place between `from` and `to` where `is_before` turns false.
fn find_change(from: F64, to: F64, is_before: fn(F64) -> Bool) -> F64 {
  var low = from, high = to
  for _ in 0..64 {
    middle = (low + high) / 2.0
    if is_before(middle) { low = middle } else { high = middle }
  }

  high
}

// By Rolle's theorem there's one between each two neighboring pegs, and the others are where pegs
// are stacked.
fn pegged_flat_spots(curve: Pegged) -> List<F64> {
  stacks = curve.stacks()
  var spots = List<F64>()
  for i, (peg, count) in stacks {
    if count > 1 { spots.push(from_tenths(peg)) }
    (next_peg, _) = stacks.get(i + 1) else break
    is_hill = curve.pegs.count(other => other > peg) % 2 == 0
    turn = find_change(from_tenths(peg), from_tenths(next_peg), x => {
      (curve.tangent(x).slope > 0.0) == is_hill
    })

    spots.push(turn)
  }

  spots
}

fn pegged_roots(curve: Pegged) -> List<Root> {
  if curve.lift == 0 {
    return curve.stacks().map(((peg, count)) => Root { x: from_tenths(peg), multiplicity: count })
  }

  // The curve only rises or only falls from one post to the next, so it crosses at most once.
  posts = [-beyond_every_root] + pegged_flat_spots(curve) + [beyond_every_root]
  var roots = List<Root>()
  for i in 1..posts.size {
    (left, right) = (side_of_axis(curve, posts[i - 1]), side_of_axis(curve, posts[i]))
    if right == 0.0 {
      roots.push(Root { x: posts[i], multiplicity: 2 })
    } else if left == -right {
      roots.push(Root {
        x: find_change(posts[i - 1], posts[i], x => curve.tangent(x).height * left > 0.0),
      })
    }
  }

  roots
}

// 1 above the axis, −1 below it, and 0 on it.
fn side_of_axis(curve: Pegged, x: F64) -> F64 {
  height = curve.tangent(x).height
  if height.abs() < touching { 0.0 } else { height.sign() }
}
