// A curve on its axes. Lines are SVG stretched to fit, and text and dots are HTML laid over it, so
// that a plot can take any shape and stay sharp.
import ./basins { Fate }
import ./frame { Frame, Spot }
import ./notation
import ./problem { Problem }

// The class that sets `--tone` to a fate's color.
pub table tone(fate: Fate) -> Literal {
  :root(0)   => "tone-a"
  :root(1)   => "tone-b"
  :root(2)   => "tone-c"
  :root(3)   => "tone-d"
  :root(_)   => "tone-e"
  :cycle     => "tone-cycle"
  :flat      => "tone-flat"
  :undecided => "tone-undecided"
}

pub view Plot(problem: Problem, frame: Frame, children: view(), ...div) {
  live axis = frame.down(0.0)

  <div class="plot" ...>
    for i, tick in frame.ticks() key i {
      <div class="tick" aria-hidden="true" style.left="{tick.across}%">
        <span>{tick.label}</span>
      </div>
    }
    <svg
      class="layer"
      viewBox="0 0 100 100"
      preserveAspectRatio="none"
      role="img"
      aria-label="The graph of {notation.formula(problem.curve)}"
    >
      <line class="axis" x1="0" x2="100" y1={@axis} y2={@axis}/>
      <path class="curve" d={frame.curve_path(problem.curve)}/>
    </svg>
    <RootPins problem={problem} frame={frame}/>
    children()
  </div>
}

pub view Layer(children: view()) {
  <svg class="layer" viewBox="0 0 100 100" preserveAspectRatio="none" aria-hidden="true">
    children()
  </svg>
}

pub view Dot(spot: Spot, ...span) {
  if spot.is_in_view() {
    <span class="dot" style.left="{spot.across}%" style.top="{spot.down}%" ...></span>
  }
}

view RootPins(problem: Problem, frame: Frame) {
  for index, root in problem.roots key index {
    across = frame.across(root.x)
    if not (0.0 <= across <= 100.0) { continue }

    // A pin hangs lower for each root that's close on its left, so their letters don't overlap.
    crowd = problem.roots[..index].count(other => across - frame.across(other.x) < 6.0)
    <div
      class="root-pin {tone(:root(index))}"
      style.left="{across}%"
      style.height="{frame.down(0.0)}%"
    >
      <span class="letter" style.margin-top="{F64(crowd) * 1.5}rem">
        {notation.root_letter(index)}
      </span>
    </div>
  }
}
