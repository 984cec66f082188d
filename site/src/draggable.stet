// State that a Slider drags, which has to be put back if the drag is canceled.
//
// To add a knob, keep all that it changes in a Draggable. Then have the Slider's `on.change` call
// `drag`, its `on.settle` call `settle`, and its `on.cancel` call `cancel`. If several knobs each
// move a part of one value, as pegs do of the curve, call `settle_part` and `cancel_part` instead,
// since another finger may be holding another part. Whatever removes a Slider has to settle or
// cancel its drag.

// The page shows `now`. `settled` is the same, but for the drags that are still going on.
pub type Draggable<T> { pub readonly now: T, pub readonly settled: T }

pub fn Draggable.new<T: Copy>(value: T) -> Draggable<T> { Draggable { now: value, settled: value } }

pub fn Draggable.drag<T>(edit self, take to: T) { @now = to }
pub fn Draggable.settle<T: Copy>(edit self) { @settled = @now }
pub fn Draggable.cancel<T: Copy>(edit self) { @now = @settled }

// `carry(from, onto)` gives `onto` with one knob put where it is in `from`.
pub fn Draggable.settle_part<T: Owned>(edit self, carry: fn(T, T) -> T) {
  @settled = carry(@now, @settled)
}

pub fn Draggable.cancel_part<T: Owned>(edit self, carry: fn(T, T) -> T) {
  @now = carry(@settled, @now)
}

test "a canceled drag goes back to where the last one ended" {
  var knob = Draggable(1)
  knob.drag(2)
  knob.settle()
  knob.drag(3)
  expect (knob.now, knob.settled) == (3, 2)
  knob.cancel()
  expect knob == Draggable(2)
}

test "of two knobs that are held at once, one can settle and the other be canceled" {
  var knobs = Draggable((0, 0))
  knobs.drag((1, 2))
  knobs.settle_part((from, onto) => (from.0, onto.1))
  expect knobs.now == (1, 2)
  knobs.cancel_part((from, onto) => (onto.0, from.1))
  expect knobs == Draggable((1, 0))
}
