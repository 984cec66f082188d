// Something that's dragged along a plot or a strip, or moved with the keys.

// The values at an element's two edges, and the `step` that a value moves by.
pub data Scale { from: Int, to: Int, step: Int } where from != to and step > 0

pub fn Scale.percent(self, value: Int) -> F64 { F64(value - @from) / F64(@to - @from) * 100.0 }

// A plot's width, in tenths.
pub const tenths_across = Scale { from: -30, to: 30, step: 1 }

data Grip { pointer: Int, value_before: Int, offset: F64 }

// It covers its parent, and its children are its knobs. If it `is_surface`, a press anywhere on it
// moves the value there. `on.settle` follows the last change of a drag, or a key's change.
pub view Slider(
  label: Str,
  value: Int,
  value_text: Str,
  low: Int,
  high: Int,
  scale: Scale,
  is_vertical: Bool = false,
  is_surface: Bool = false,
  children: view(),
  on.change: Int,
  on.settle,
  ...div,
) {
  var grip: Grip? = none

  fn value_under(event: PointerEvent) -> F64 {
    share = if is_vertical { event.y / event.height } else { event.x / event.width }
    F64(scale.from) + F64(scale.to - scale.from) * share
  }

  fn press(event: PointerEvent) {
    // On a Mac, a press with Ctrl opens a menu, and is never released.
    if event.button != 0 or event.ctrl or @grip is not none { return }

    // A knob that's taken by its edge doesn't jump.
    offset = if event.target_is_self { 0.0 } else { F64(value) - value_under(event) }
    @grip = Grip { pointer: event.id, value_before: value, offset }

    // A finger may be about to scroll the page.
    if not event.touch { drag(event) }
  }

  fn drag(event: PointerEvent) {
    held = @grip else return
    if held.pointer != event.id { return }
    steps = ((value_under(event) + held.offset) / F64(scale.step)).round()
    on.change((steps * F64(scale.step)).to_int_clamped(low, high))
  }

  fn release(event: PointerEvent, is_canceled: Bool) {
    held = @grip else return
    if held.pointer != event.id { return }
    if not is_canceled {
      drag(event)
    } else if value != held.value_before {
      on.change(held.value_before)
    }

    @grip = none
    on.settle()
  }

  fn move_by_key(event: KeyEvent) {
    if event.ctrl or event.alt or event.meta { return }
    stride = if event.shift { 10 * scale.step } else { scale.step }
    target = match event.key {
      "ArrowLeft" | "ArrowDown" => value - stride
      "ArrowRight" | "ArrowUp" => value + stride
      "PageDown" => value - 10 * scale.step
      "PageUp" => value + 10 * scale.step
      "Home" => low
      "End" => high
      else => return
    }

    event.prevent_default()
    on.change(target.clamp(low, high))
    on.settle()
  }

  <div
    class="slider"
    class.surface={is_surface}
    class.held={@grip is not none}
    role="slider"
    tabindex="0"
    aria-label={label}
    aria-valuemin={low}
    aria-valuemax={high}
    aria-valuenow={value}
    aria-valuetext={value_text}
    aria-orientation={if is_vertical { "vertical" } else { "horizontal" }}
    on.pointerdown={press(event)}
    on.pointermove={drag(event)}
    on.pointerup={release(event, false)}
    on.pointercancel={release(event, true)}
    on.keydown={move_by_key(event)}
    ...
  >
    children()
  </div>
}
