// Draws a bracket: its walls on the plot, and how it closes in from step to step.
import ./fence
import ./frame { Frame }
import ./notation { tenths_text }
import ./safeguard { Bracket, GuardedRun }
import ./slider { Slider, tenths_across }
import ./walls { Side, wall_limit }

pub view WallHandles() {
  live (left, right) = (fence.current.left, fence.current.right)

  <span class="outside" style.left="0" style.width="{tenths_across.percent(@left)}%"></span>
  <span class="outside" style.right="0" style.left="{tenths_across.percent(@right)}%"></span>
  <WallHandle side={:left} label="Left wall" low={-wall_limit} high={@right - 1}/>
  <WallHandle side={:right} label="Right wall" low={@left + 1} high={wall_limit}/>
}

view WallHandle(side: Side, label: Str, low: Int, high: Int) {
  live at = fence.current.at(side)

  <Slider
    label={label}
    value={@at}
    value_text={tenths_text(@at)}
    low={low}
    high={high}
    scale={tenths_across}
    on.change={fence.drag_wall(side, value)}
    on.settle={fence.settle_wall(side)}
    on.cancel={fence.cancel_wall(side)}
  >
    <span class="wall" style.left="{tenths_across.percent(@at)}%"></span>
    <span class="knob grip" style.left="{tenths_across.percent(@at)}%">"↔"</span>
  </Slider>
}

// Lights up what's left between the walls at one step.
pub view Gap(bracket: Bracket, frame: Frame) {
  <span
    class="gap"
    style.left="{frame.across(bracket.low)}%"
    style.right="{100.0 - frame.across(bracket.high)}%"
  ></span>
}

// A short run doesn't fill the box, so that its rows stay thin.
const fewest_rows = 8

// Each row is one step's bracket, on the plot's own scale, with a mark where the step landed.
pub view Funnel(guarded: GuardedRun, frame: Frame, shown: Size) {
  <div class="funnel" aria-hidden="true">
    for i, step in guarded.steps key i {
      <div
        class="tier"
        class.halved={step.move != :tangent}
        class.ahead={i >= shown}
        style.height="{100.0 / F64(max(fewest_rows, guarded.steps.size))}%"
      >
        <span
          class="span"
          style.left="{frame.across(step.bracket.low)}%"
          style.right="{100.0 - frame.across(step.bracket.high)}%"
        ></span>
        <span class="mark" style.left="{frame.across(guarded.run.points[i + 1])}%"></span>
      </div>
    }
  </div>
}
