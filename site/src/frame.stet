// The part of the plane that a plot shows, and the geometry of drawing in it.
import ./curve { Curve }
import ./notation
import ./start

pub data Frame { left: F64, right: F64, bottom: F64, top: F64 }

// A place in a plot, in percent from its top left corner.
pub data Spot { across: F64, down: F64 }

// A frame that shows every start.
pub fn overview(bottom: F64, top: F64) -> Frame {
  Frame { left: start.x_of(-start.limit), right: start.x_of(start.limit), bottom, top }
}

pub fn Frame.width(self) -> F64 { @right - @left }
pub fn Frame.across(self, x: F64) -> F64 { (x - @left) / @width() * 100.0 }
pub fn Frame.down(self, y: F64) -> F64 { (@top - y) / (@top - @bottom) * 100.0 }
pub fn Frame.spot(self, x: F64, y: F64) -> Spot { Spot { across: @across(x), down: @down(y) } }

pub fn Spot.is_in_view(self) -> Bool { 0.0 <= @across <= 100.0 and 0.0 <= @down <= 100.0 }
fn Spot.text(self) -> Text { "{@across.round_to(2)} {@down.round_to(2)}" }

pub fn Spot.toward(self, other: Spot, share: F64) -> Spot {
  Spot {
    across: @across + (other.across - @across) * share,
    down: @down + (other.down - @down) * share,
  }
}

// An SVG path for the part of a line that's in view. Its ends may be billions of screens away,
// which a browser wouldn't draw.
pub fn line_path(from: Spot, to: Spot) -> Text {
  var enters = 0.0, leaves = 1.0
  for (begin, end) in [(from.across, to.across), (from.down, to.down)] {
    if begin == end {
      if 0.0 <= begin <= 100.0 { continue }
      return ""
    }

    (at_0, at_100) = (-begin / (end - begin), (100.0 - begin) / (end - begin))
    enters = max(enters, min(at_0, at_100))
    leaves = min(leaves, max(at_0, at_100))
  }

  if enters >= leaves { return "" }
  "M{from.toward(to, enters).text()}L{from.toward(to, leaves).text()}"
}

pub fn Frame.axis_path(self, from: F64, to: F64) -> Text {
  line_path(@spot(from, 0.0), @spot(to, 0.0))
}

// An arch from one place on the axis to another.
pub fn Frame.hop_path(self, from: F64, to: F64) -> Text {
  (begin, end) = (@spot(from, 0.0), @spot(to, 0.0))
  middle = begin.toward(end, 0.5)
  peak = Spot { ..middle, down: middle.down - min(2.0 * (end.across - begin.across).abs(), 36.0) }
  "M{begin.text()}Q{peak.text()} {end.text()}"
}

const curve_pieces = 300

pub fn Frame.curve_path(self, curve: Curve) -> Text {
  spots = List.filled_by(curve_pieces + 1, i => {
    x = @left + @width() * F64(i) / F64(curve_pieces)
    Spot { across: @across(x), down: @down(curve.height(x)).clamp(-1000.0, 1000.0) }
  })

  "M" + spots.map(spot => spot.text()).join("L")
}

// The least gap of 1, 2 or 5 times a power of ten that's wide enough: that digit, and the exponent.
fn round_gap(least: F64) -> (Int, Int) {
  exponent = least.log10().floor().to_int_clamped(-20, 20)
  digit =
    [1, 2, 5].first_where(n => F64.from_decimal(n, exponent) >= least) else return (1, exponent + 1)
  (digit, exponent)
}

pub data Tick { across: F64, label: Text }

// Round values of x to label. There are fewer in a close-up, where each has many digits.
pub fn Frame.ticks(self) -> List<Tick> {
  (digit, exponent) = round_gap(@width() / (if @width() < 0.001 { 3.0 } else { 7.0 }))
  gap = F64.from_decimal(digit, exponent)
  first = (@left / gap).ceil()
  List
    .filled_by(8, i => (first + F64(i)) * gap)
    .filter(x => 4.0 < @across(x) < 96.0)
    .map(x => Tick { across: @across(x), label: notation.fixed(x, max(0, -exponent)) })
}

pub data Gridline { down: F64, label: Text }

// Round heights to label, from the top down.
pub fn Frame.gridlines(self) -> List<Gridline> {
  (digit, exponent) = round_gap((@top - @bottom) / 8.5)
  first = (@top / F64.from_decimal(digit, exponent)).floor().to_int_clamped()
  List
    .filled_by(9, i => (first - i) * digit)
    .map(units => Gridline {
      down: @down(F64.from_decimal(units, exponent)),
      label: notation.round_text(units, exponent),
    })
    .filter(gridline => 2.0 < gridline.down < 98.0)
}
