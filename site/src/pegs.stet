// The handles that reshape the curve: its pegs, and the rail that they sit on.
import ./curve { Pegged, from_tenths, lift_limit, peg_limit }
import ./lab
import ./notation { tenths_text }
import ./roots
import ./shapes
import ./slider { Scale, Slider, tenths_across }

pub view Pegs(shape: Pegged) {
  live reach = shapes.reach(shape)
  live rail = lab.frame.down(from_tenths(shape.lift))

  <Slider
    label="Lift"
    value={shape.lift}
    value_text={tenths_text(shape.lift)}
    low={-lift_limit}
    high={lift_limit}
    scale={Scale { from: @reach, to: -@reach, step: 1 }}
    is_vertical={true}
    on.change={lab.drag_rail(value)}
    on.settle={lab.settle_knob(:rail)}
    on.cancel={lab.cancel_knob(:rail)}
  >
    <span class="rail" style.top="{@rail}%"></span>
    <span class="knob lift" style.top="{@rail}%">"↕ lift"</span>
  </Slider>
  for i, peg in shape.pegs key i {
    stacked = shape.pegs.count(other => other == peg)
    <Slider
      label="Peg {i + 1}"
      value={peg}
      value_text={tenths_text(peg)}
      low={-peg_limit}
      high={peg_limit}
      scale={tenths_across}
      on.change={lab.drag_peg(i, value)}
      on.settle={lab.settle_knob(:peg(i))}
      on.cancel={lab.cancel_knob(:peg(i))}
    >
      <span class="knob peg" style.left="{tenths_across.percent(peg)}%" style.top="{@rail}%">
        if stacked > 1 { "{stacked}" }
      </span>
    </Slider>
  }
}

pub view FlatSpots() {
  for i, x in roots.flat_spots(lab.curve) key i {
    spot = lab.frame.spot(x, lab.curve.height(x))
    if spot.is_in_view() {
      <span class="flat-spot tone-flat" style.left="{spot.across}%" style.top="{spot.down}%"></span>
    }
  }
}
