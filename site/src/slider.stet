// Something that's dragged along a plot or a strip, or moved with the keys.

// The values at an element's two edges, and the `step` that a value moves by.
pub data Scale { from: Int, to: Int, step: Int } where from != to and step > 0

pub fn Scale.percent(self, value: Int) -> F64 { F64(value - @from) / F64(@to - @from) * 100.0 }

// A plot's width, in tenths.
pub const tenths_across = Scale { from: -30, to: 30, step: 1 }

// A finger on a surface may be about to scroll the page, so it's `waiting_at` the place in the
// window where it came down, until it heads sideways.
data Grip { pointer: Int, offset: F64, waiting_at: (F64, F64)? }

// It covers its parent, and its children are its knobs. If it `is_surface`, a press anywhere on it
// moves the value there. `on.settle` follows the last change of a drag, or a key's change. If the
// browser cancels a drag, as it does to scroll, `on.cancel` follows instead. Hand all three to a
// Draggable, which puts back all that the drag changed.
pub view Slider(
  label: Str,
  value: Int,
  value_text: Str,
  low: Int,
  high: Int,
  scale: Scale,
  is_vertical: Bool = false,
  is_surface: Bool = false,
  children: view(),
  on.change: Int,
  on.settle,
  on.cancel,
  ...div,
) {
  var grip: Grip? = none

  fn value_under(event: PointerEvent) -> F64 {
    share = if is_vertical { event.y / event.height } else { event.x / event.width }
    F64(scale.from) + F64(scale.to - scale.from) * share
  }

  fn press(event: PointerEvent) {
    // On a Mac, a press with Ctrl opens a menu, and is never released.
    if event.button != 0 or event.ctrl or @grip is not none { return }

    // A knob that's taken by its edge doesn't jump.
    offset = if event.target_is_self { 0.0 } else { F64(value) - value_under(event) }
    waiting_at = if event.touch and event.target_is_self {
      some((event.client_x, event.client_y))
    } else {
      none
    }

    @grip = Grip { pointer: event.id, offset, waiting_at }
    if not event.touch { drag(event) }
  }

  fn drag(event: PointerEvent) {
    held = @grip else return
    if held.pointer != event.id { return }
    if held.waiting_at is some((x, y)) {
      if (event.client_x - x).abs() <= (event.client_y - y).abs() { return }
      @grip = Grip { ..held, waiting_at: none }
    }

    move_to(event, held)
  }

  fn move_to(event: PointerEvent, held: Grip) {
    steps = ((value_under(event) + held.offset) / F64(scale.step)).round()
    on.change((steps * F64(scale.step)).to_int_clamped(low, high))
  }

  fn release(event: PointerEvent, is_canceled: Bool) {
    held = @grip else return
    if held.pointer != event.id { return }
    @grip = none
    if is_canceled {
      on.cancel()
    } else {
      move_to(event, held)
      on.settle()
    }
  }

  fn move_by_key(event: KeyEvent) {
    if event.ctrl or event.alt or event.meta { return }
    stride = if event.shift { 10 * scale.step } else { scale.step }
    target = match event.key {
      "ArrowLeft" | "ArrowDown" => value - stride
      "ArrowRight" | "ArrowUp" => value + stride
      "PageDown" => value - 10 * scale.step
      "PageUp" => value + 10 * scale.step
      "Home" => low
      "End" => high
      else => return
    }

    event.prevent_default()
    on.change(target.clamp(low, high))
    on.settle()
  }

  <div
    class="slider"
    class.surface={is_surface}
    class.held={@grip is not none}
    role="slider"
    tabindex="0"
    aria-label={label}
    aria-valuemin={low}
    aria-valuemax={high}
    aria-valuenow={value}
    aria-valuetext={value_text}
    aria-orientation={if is_vertical { "vertical" } else { "horizontal" }}
    on.pointerdown={press(event)}
    on.pointermove={drag(event)}
    on.pointerup={release(event, false)}
    on.pointercancel={release(event, true)}
    on.keydown={move_by_key(event)}
    ...
  >
    children()
  </div>
}
