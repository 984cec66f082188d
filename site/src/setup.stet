// A curve, a guess and a stopping rule, written short enough to go in a link.
import ./curve { Curve, Lift, Peg, fewest_pegs, most_pegs, pegged }
import ./problem { StepLimit, Stopping, ToleranceDigits }
import ./start { Start }

pub data Setup { curve: Curve, guess: Start, stopping: Stopping }

// The guess, the tolerance's digits, the step limit, the lift, and then the pegs.
pub fn Setup.code(self) -> Text {
  match @curve {
    :pegged(shape) => {
      var numbers: List<Int> = [@guess, @stopping.digits, @stopping.step_limit, shape.lift]
      for peg in shape.pegs { numbers.push(peg) }
      numbers.map(number => "{number}").join("_")
    }
  }
}

pub fn parse(code: Str) -> Setup? {
  var numbers = List<Int>()
  for part in code.split('_') { numbers.push(try part.to_int()) }
  [guess, digits, step_limit, lift, ..] = numbers else return none

  var pegs = List<Peg>()
  for number in numbers[4..] { pegs.push(try Peg.of(number)) }
  if not (fewest_pegs <= pegs.size <= most_pegs) { return none }

  Setup {
    curve: pegged(pegs, lift: try Lift.of(lift)),
    guess: try Start.of(guess),
    stopping: Stopping {
      digits: try ToleranceDigits.of(digits),
      step_limit: try StepLimit.of(step_limit),
    },
  }
}

test "a setup reads back from its code" (setup: Setup) { expect parse(setup.code()) == setup }

test "a damaged code is refused" {
  expect parse("0_12_60_0_5_5") is not none
  for code in [
    "", "0_12_60_0_5", "0_12_60_0_5_21", "0_13_60_0_5_5", "0_12_0_0_5_5", "0_12_60_0_5_x",
  ] {
    expect parse(code) is none
  }
}
