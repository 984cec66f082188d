// The two walls of a bracket, which stand on tenths, and the choices that the page offers about
// them.
import ./basins { Strip }
import ./curve { from_tenths }
import ./problem { Problem }
import ./safeguard { Bracket }
import ./start { Start }

pub const wall_limit = 30
const start_per_tenth = 10_000

pub type Wall = Int where -wall_limit <= it <= wall_limit
pub data Walls { left: Wall, right: Wall } where left < right

pub type Side = left | right

pub fn Walls.at(self, side: Side) -> Wall {
  if side == :left { @left } else { @right }
}

// A wall stops a tenth short of the other.
pub fn Walls.dragged(self, side: Side, to: Wall) -> Walls {
  match side {
    :left => Walls { ..self, left: min(to, @right - 1) }
    :right => Walls { ..self, right: max(to, @left + 1) }
  }
}

// A wall goes just there, and pushes the other ahead of it if need be.
pub fn Walls.placed(self, side: Side, at: Wall) -> Walls {
  match side {
    :left => Walls { left: at, right: max(@right, at + 1) }
    :right => Walls { left: min(@left, at - 1), right: at }
  }
}

pub fn Walls.bracket(self) -> Bracket {
  Bracket { low: from_tenths(@left), high: from_tenths(@right) }
}

// The hundredths from one wall to the other.
pub fn Walls.strip(self) -> Strip {
  Strip {
    first: @left * start_per_tenth,
    spacing: start.hundredth,
    count: (@right - @left) * 10 + 1,
  }
}

pub fn Walls.confine(self, guess: Start) -> Start {
  guess.clamp(@left * start_per_tenth, @right * start_per_tenth)
}

const every_place: List<Wall> = List.filled_by(2 * wall_limit + 1, i => i - wall_limit)

// The widest walls that trap a root, out of those that stand well clear of the roots if any do.
pub fn suggested(problem: Problem) -> Walls? {
  claim if result is some(walls) { walls.bracket().traps_root(problem.curve) }
  claim if result is some(walls) { safeguard.refusal_of(problem, walls.bracket()) is none }
  claim if result is none {
    every left: Wall {
      every right: Wall { is_refused(problem, left, right) }
    }
  }

  roots = problem.roots
  outer: Wall = if roots.all(root => root.x.abs() < 2.4) { 25 } else { wall_limit }
  var places: List<Wall> = [-outer, outer]
  for i in 1..roots.size {
    places.push(
      ((roots[i - 1].x + roots[i].x) * 5.0).round().to_int_clamped(-wall_limit, wall_limit)
    )
  }

  prove every wall: Wall { every_place.has(wall) }
  widest_among(problem, places) else widest_among(problem, every_place)
}

spec fn is_refused(problem: Problem, left: Wall, right: Wall) -> Bool {
  left >= right or safeguard.refusal_of(problem, Walls { left, right }.bracket()) is not none
}

fn widest_among(problem: Problem, places: [Wall]) -> Walls? {
  claim if result is some(walls) { walls.bracket().traps_root(problem.curve) }
  claim if result is some(walls) { safeguard.refusal_of(problem, walls.bracket()) is none }
  claim if result is none {
    every left in places {
      every right in places { is_refused(problem, left, right) }
    }
  }

  var widest: Walls? = none
  for i, left in places {
    invariant if widest is none {
      every earlier in places[..i] {
        every right in places { is_refused(problem, earlier, right) }
      }
    }

    for j, right in places {
      invariant if widest is none {
        every earlier in places[..j] { is_refused(problem, left, earlier) }
      }

      if right - left <= (widest.map(best => best.right - best.left) else 0) { continue }
      walls = Walls { left, right }
      if safeguard.refusal_of(problem, walls.bracket()) is none { widest = walls }
    }
  }

  widest
}

// The start between the walls that goes worst without them. Never arriving is worse than being
// slow.
pub fn worst_start(problem: Problem, walls: Walls) -> Start {
  samples = basins.survey(problem, walls.strip())
  worst = List
    .filled_by(samples.size, i => i)
    .max_by(i => (samples[i].outcome is not :root(_), samples[i].steps))
  start.limited(walls.strip().start(worst else panic("a strip is never empty")))
}
