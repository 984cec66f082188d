// A ladder of strips, each of which magnifies a tenth of the one above it.
import ./basins { Sample, Strip }
import ./problem { Problem }
import ./start { Start }

pub const levels = 4
pub type Level = Int where 0 <= it < levels

// A strip has this many starts on each side of its middle one.
const half = 300
const power = 10

pub const whole_range = Strip { first: -start.limit, spacing: start.hundredth, count: 2 * half + 1 }

// The strip that magnifies `outer` around a start, or as near to it as will fit.
fn closer(outer: Strip, around: Start) -> Strip {
  spacing = outer.spacing / power
  first = start.snapped(around, spacing) - half * spacing
  Strip { ..outer, first: first.clamp(outer.first, outer.last() - 2 * half * spacing), spacing }
}

// Aims the strips below `level` at a start, and leaves the others where they are.
pub fn aimed(ladder: [Strip], level: Level, around: Start) -> List<Strip> {
  var strips: List<Strip> = ladder[..level + 1]
  while strips.size < levels { strips.push(closer(strips[strips.size - 1], around)) }
  strips
}

pub fn ladder_around(around: Start) -> List<Strip> { aimed([whole_range], 0, around) }

// The border that has the most others near enough to share the next strip with it.
fn busiest_border(samples: [Sample]) -> Size? {
  borders = basins.bands(samples)[1..].map(band => band.from)
  borders.max_by(border => borders.count(other => (other - border).abs() < half / power))
}

// A start with borders around it at every magnification, or none if all starts end alike.
pub fn tangled_start(problem: Problem) -> Start? {
  var strip = whole_range, found: Start? = none
  for _ in 0..levels {
    if found is some(around) { strip = closer(strip, around) }
    border = busiest_border(basins.survey(problem, strip)) else break
    found = start.limited(strip.start(border))
  }

  found
}
