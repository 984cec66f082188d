// A curve on its axes. Lines are SVG stretched to fit, and text and dots are HTML laid over it, so
// that a plot can take any shape and stay sharp.
import ./basins { Fate }
import ./frame { Frame, Gridline, Spot }
import ./notation
import ./problem { Problem }

// The class that sets `--tone` to a fate's color.
pub table tone(fate: Fate) -> Literal {
  :root(0)   => "tone-a"
  :root(1)   => "tone-b"
  :root(2)   => "tone-c"
  :root(3)   => "tone-d"
  :root(_)   => "tone-e"
  :cycle     => "tone-cycle"
  :flat      => "tone-flat"
  :runaway   => "tone-runaway"
  :undecided => "tone-undecided"
}

// The reader's own curve may be of any size, and have roots that are out of view. So its plot
// `is_labeled` with a vertical scale, and marks those roots at its edges.
pub view Plot(problem: Problem, frame: Frame, is_labeled: Bool = false, children: view(), ...div) {
  live axis = frame.down(0.0)
  live gridlines: List<Gridline> = if is_labeled { frame.gridlines() } else { [] }
  live has_long_labels = @gridlines.any(gridline => gridline.label.char_count() > 4)

  <div class="plot" class.labeled={is_labeled} class.long-labels={@has_long_labels} ...>
    for i, gridline in @gridlines key i {
      <div class="gridline" aria-hidden="true" style.top="{gridline.down}%">
        <span>{gridline.label}</span>
      </div>
    }
    for i, tick in frame.ticks() key i {
      <div class="tick" aria-hidden="true" style.left="{tick.across}%">
        <span>{tick.label}</span>
      </div>
    }
    <svg
      class="layer"
      viewBox="0 0 100 100"
      preserveAspectRatio="none"
      role="img"
      aria-label="The graph of {notation.formula(problem.curve)}"
    >
      <line class="axis" x1="0" x2="100" y1={@axis} y2={@axis}/>
      <path class="curve" d={frame.curve_path(problem.curve)}/>
    </svg>
    <RootPins problem={problem} frame={frame} marks_edges={is_labeled}/>
    children()
  </div>
}

pub view Layer(children: view()) {
  <svg class="layer" viewBox="0 0 100 100" preserveAspectRatio="none" aria-hidden="true">
    children()
  </svg>
}

pub view Dot(spot: Spot, ...span) {
  if spot.is_in_view() {
    <span class="dot" style.left="{spot.across}%" style.top="{spot.down}%" ...></span>
  }
}

view RootPins(problem: Problem, frame: Frame, marks_edges: Bool) {
  live places = problem.roots.map(root => {
    if marks_edges { frame.across(root.x).clamp(0.0, 100.0) } else { frame.across(root.x) }
  })

  for index, root in problem.roots key index {
    (across, letter) = (@places[index], notation.root_letter(index))
    is_beyond = not (frame.left <= root.x <= frame.right)
    if is_beyond and not marks_edges { continue }

    // A pin hangs lower for each root that's close on its left, so their letters don't overlap.
    crowd = @places[..index].count(other => across - other < 6.0)
    if is_beyond {
      side = if root.x < frame.left { "left" } else { "right" }
      <span
        class="letter beyond {tone(:root(index))}"
        class.right={root.x > frame.right}
        role="img"
        aria-label="Root {letter} is beyond the {side} edge"
        style.margin-top="{F64(crowd) * 1.5}rem"
      >
        {letter}
      </span>
    } else {
      <div
        class="root-pin {tone(:root(index))}"
        style.left="{across}%"
        style.height="{frame.down(0.0)}%"
      >
        <span class="letter" style.margin-top="{F64(crowd) * 1.5}rem">{letter}</span>
      </div>
    }
  }
}
