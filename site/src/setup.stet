// A curve, a guess, a stopping rule and a multiplier, written short enough to go in a link.
import ./curve { Curve, Lift, Peg, Pegged, fewest_pegs, most_pegs, pegged }
import ./polynomial { Coefficient, Polynomial, most_degree }
import ./problem { Multiplier, StepLimit, Stopping, ToleranceDigits }
import ./start { Start }
import ./typed { Typed }

pub data Setup { curve: Curve, guess: Start, stopping: Stopping, multiplier: Multiplier = 1 }

// The guess, the tolerance's digits and the step limit. Then come the lift and the pegs, or else a
// "t" and a typed curve's coefficients, from the constant up. A multiplier other than 1 goes in
// front, as in "m2_".
pub fn Setup.code(self) -> Text {
  parts = match @curve {
    :pegged(shape) => ["{shape.lift}"] + shape.pegs.map(peg => "{peg}")
    :typed(own) => ["t"] + own.polynomial.coefficients.map(each => "{each}")
  }

  front = if @multiplier == 1 { "" } else { "m{@multiplier}_" }
  "{front}{@guess}_{@stopping.digits}_{@stopping.step_limit}_{parts.join("_")}"
}

pub fn parse(code: Str) -> Setup? {
  marked = code.strip_prefix("m") else return parse_unstretched(code)
  (multiplier, rest) = marked.cut('_')
  unstretched = try parse_unstretched(try rest)
  Setup { ..unstretched, multiplier: try Multiplier.of(try multiplier.to_int()) }
}

fn parse_unstretched(code: Str) -> Setup? {
  parts = code.split('_').list()
  [guess, digits, step_limit, lift, ..] = parts else return none

  Setup {
    curve: try (if lift == "t" { parse_typed(parts[4..]) } else { parse_pegged(lift, parts[4..]) }),
    guess: try Start.of(try guess.to_int()),
    stopping: Stopping {
      digits: try ToleranceDigits.of(try digits.to_int()),
      step_limit: try StepLimit.of(try step_limit.to_int()),
    },
  }
}

fn parse_pegged(lift: Str, parts: [Str]) -> Curve? {
  var pegs = List<Peg>()
  for part in parts { pegs.push(try Peg.of(try part.to_int())) }
  if not (fewest_pegs <= pegs.size <= most_pegs) { return none }
  pegged(pegs, lift: try Lift.of(try lift.to_int()))
}

fn parse_typed(parts: [Str]) -> Curve? {
  var coefficients = List<Coefficient>()
  for part in parts { coefficients.push(try Coefficient.of(try part.to_int())) }
  if not (2 <= coefficients.size <= most_degree + 1) or coefficients.last() == 0 { return none }
  :typed(Typed(Polynomial { coefficients }) catch _ { return none })
}

test "a setup reads back from its code" (
  shape: Pegged,
  guess: Start,
  stopping: Stopping,
  multiplier: Multiplier,
) {
  curve = Curve.pegged(shape)
  for each in [curve, :typed(Typed(curve.multiplied_out()))] {
    setup = Setup { curve: each, guess, stopping, multiplier }
    expect parse(setup.code()) == setup
  }
}

test "a damaged code is refused" {
  expect parse("0_12_60_0_5_5") is not none
  for code in [
    "", "0_12_60_0_5", "0_12_60_0_5_21", "0_13_60_0_5_5", "0_12_0_0_5_5", "0_12_60_0_5_x",
  ] {
    expect parse(code) is none
  }
}

test "a code for a curve that couldn't be typed is refused" {
  expect parse("0_12_60_t_-10_1") is not none
  for coefficients in [
    "", "1", "1_0", "1_x", "0_0_0_0_0_0_1", "0_10000001", "-11_1", "0_0_0_0_-900000_100000",
    "0_-1_1000001",
  ] {
    expect parse("0_12_60_t_{coefficients}") is none
  }
}

test "a code with a multiplier outside 1 to 5 is refused, and a code without one means 1" {
  expect ["", "m1_", "m5_"].map(front => parse("{front}0_12_60_0_5_5")?.multiplier) == [1, 1, 5]
  for front in ["m0_", "m6_", "m-1_", "m2.5_", "m_", "m", "m2_m2_", "m99999999999999999999_"] {
    expect parse("{front}0_12_60_0_5_5") is none
  }

  expect parse("m2") is none
}
