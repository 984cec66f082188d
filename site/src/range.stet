// The browser's own slider, for a setting.
//
// It jumps to a finger as soon as that comes down, even if the finger goes on to scroll the page.
// So a touch that's canceled has its change put back.

pub view Range(label: Str, setting: Int, low: Int, high: Int, on.change: Int) {
  var before_touch: Int? = none

  fn put_back() {
    if @before_touch is some(before) { on.change(before) }
    @before_touch = none
  }

  <input
    type="range"
    aria-label={label}
    min={low}
    max={high}
    value={setting}
    on.input={on.change(value)}
    on.pointerdown={if event.touch or event.pen { @before_touch = @before_touch else setting }}
    on.pointerup={@before_touch = none}
    on.pointercancel={put_back()}
  />
}
