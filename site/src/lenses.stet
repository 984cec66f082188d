// A ladder of strips, each of which magnifies a tenth of the one above it.
import ./basins { Sample, Strip }
import ./problem { Problem }
import ./start { Start }

pub const strip_count = 4

// How far down the ladder a strip is. The top one is at 0.
pub type Depth = Int where 0 <= it < strip_count

// A strip has this many starts on each side of its middle one.
const half = 300
const power = 10

pub const whole_range = Strip { first: -start.limit, spacing: start.hundredth, count: 2 * half + 1 }

pub spec fn covers(strip: Strip, guess: Int) -> Bool {
  strip.first <= guess <= strip.first + (strip.count - 1) * strip.spacing
}

// A strip has 601 starts, which are multiples of its spacing, so a guess can be exactly on one.
spec fn is_rung(strip: Strip) -> Bool {
  strip.count == 601
    and strip.spacing is 1 | 10 | 100 | 1000
    and strip.first % strip.spacing == 0
    and -start.limit <= strip.first
    and strip.first + 600 * strip.spacing <= start.limit
}

// `inner` is a tenth as long as `outer`, and lies inside it.
spec fn magnifies(inner: Strip, outer: Strip) -> Bool {
  inner.count == outer.count
    and inner.spacing * 10 == outer.spacing
    and covers(outer, inner.first)
    and covers(outer, inner.first + (inner.count - 1) * inner.spacing)
}

// The top of a ladder, or all of one.
spec fn are_nested(strips: [Strip]) -> Bool {
  1 <= strips.size <= strip_count
    and strips[0] == whole_range
    and (every strip in strips { is_rung(strip) })
    and (every i in 1..strips.size { magnifies(strips[i], strips[i - 1]) })
}

// Only this file can make a ladder, so no handler can put a strip outside the one above it.
pub type Ladder { pub readonly strips: List<Strip> }
  claim @strips.size == strip_count and are_nested(@strips)

// The strip that magnifies `outer` around a start, or as near to it as will fit.
fn closer(outer: Strip, around: Start) -> Strip {
  proved require is_rung(outer) and outer.spacing > 1
  claim is_rung(result) and magnifies(result, outer)
  claim if covers(outer, around) { covers(result, around) }

  spacing = outer.spacing / power
  first = start.snapped(around, spacing) - half * spacing
  Strip { ..outer, first: first.clamp(outer.first, outer.last() - 2 * half * spacing), spacing }
}

// Fills in the strips below `top`.
fn extended(top: [Strip], around: Start) -> List<Strip> {
  proved require are_nested(top)
  claim result.size == strip_count and are_nested(result)
  claim every i, strip in top { result[i] == strip }
  claim if covers(top[top.size - 1], around) {
    every strip in result { covers(strip, around) }
  }

  var strips: List<Strip> = top
  while strips.size < strip_count { strips.push(closer(strips[strips.size - 1], around)) }
  strips
}

pub fn ladder_around(around: Start) -> Ladder {
  claim every strip in result.strips { covers(strip, around) }

  Ladder { strips: extended([whole_range], around) }
}

// Aims the strips below `depth` at a start, and leaves the others where they are.
pub fn aimed(ladder: Ladder, depth: Depth, around: Start) -> Ladder {
  claim every i in 0..=depth { result.strips[i] == ladder.strips[i] }
  claim if covers(ladder.strips[depth], around) {
    every strip in result.strips { covers(strip, around) }
  }

  Ladder { strips: extended(ladder.strips[..depth + 1], around) }
}

// The border that has the most others near enough to share the next strip with it.
fn busiest_border(samples: [Sample]) -> Size? {
  borders = basins.bands(samples)[1..].map(band => band.from)
  borders.max_by(border => borders.count(other => (other - border).abs() < half / power))
}

// A start with borders around it at every magnification, or none if all starts end alike.
pub fn tangled_start(problem: Problem) -> Start? {
  var strip = whole_range, found: Start? = none
  for _ in 0..strip_count {
    if found is some(around) { strip = closer(strip, around) }
    border = busiest_border(basins.survey(problem, strip)) else break
    found = start.limited(strip.start(border))
  }

  found
}
