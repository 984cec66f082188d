// A curve, a guess and a stopping rule, written short enough to go in a link.
import ./curve { Curve, Lift, Peg, Pegged, fewest_pegs, most_pegs, pegged }
import ./polynomial { Coefficient, Polynomial, most_degree }
import ./problem { StepLimit, Stopping, ToleranceDigits }
import ./start { Start }
import ./typed { Typed }

pub data Setup { curve: Curve, guess: Start, stopping: Stopping }

// The guess, the tolerance's digits and the step limit. Then come the lift and the pegs, or else a
// "t" and a typed curve's coefficients, from the constant up.
pub fn Setup.code(self) -> Text {
  parts = match @curve {
    :pegged(shape) => ["{shape.lift}"] + shape.pegs.map(peg => "{peg}")
    :typed(own) => ["t"] + own.polynomial.coefficients.map(each => "{each}")
  }

  "{@guess}_{@stopping.digits}_{@stopping.step_limit}_{parts.join("_")}"
}

pub fn parse(code: Str) -> Setup? {
  parts = code.split('_').list()
  [guess, digits, step_limit, lift, ..] = parts else return none

  Setup {
    curve: try (if lift == "t" { parse_typed(parts[4..]) } else { parse_pegged(lift, parts[4..]) }),
    guess: try Start.of(try guess.to_int()),
    stopping: Stopping {
      digits: try ToleranceDigits.of(try digits.to_int()),
      step_limit: try StepLimit.of(try step_limit.to_int()),
    },
  }
}

fn parse_pegged(lift: Str, parts: [Str]) -> Curve? {
  var pegs = List<Peg>()
  for part in parts { pegs.push(try Peg.of(try part.to_int())) }
  if not (fewest_pegs <= pegs.size <= most_pegs) { return none }
  pegged(pegs, lift: try Lift.of(try lift.to_int()))
}

fn parse_typed(parts: [Str]) -> Curve? {
  var coefficients = List<Coefficient>()
  for part in parts { coefficients.push(try Coefficient.of(try part.to_int())) }
  if not (2 <= coefficients.size <= most_degree + 1) or coefficients.last() == 0 { return none }
  :typed(Typed(Polynomial { coefficients }) catch _ { return none })
}

test "a setup reads back from its code" (shape: Pegged, guess: Start, stopping: Stopping) {
  curve = Curve.pegged(shape)
  for each in [curve, :typed(Typed(curve.multiplied_out()))] {
    setup = Setup { curve: each, guess, stopping }
    expect parse(setup.code()) == setup
  }
}

test "a damaged code is refused" {
  expect parse("0_12_60_0_5_5") is not none
  for code in [
    "", "0_12_60_0_5", "0_12_60_0_5_21", "0_13_60_0_5_5", "0_12_0_0_5_5", "0_12_60_0_5_x",
  ] {
    expect parse(code) is none
  }
}

test "so is a code for a curve that couldn't be typed" {
  expect parse("0_12_60_t_-10_1") is not none
  for coefficients in [
    "", "1", "1_0", "1_x", "0_0_0_0_0_0_1", "0_10000001", "-11_1", "0_0_0_0_-900000_100000",
    "0_-1_1000001",
  ] {
    expect parse("0_12_60_t_{coefficients}") is none
  }
}
