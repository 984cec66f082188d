import ./curve { Curve }
import ./problem { Stopping }

const quintic = Curve { pegs: [-19, -8, -8, 10, 20], lift: 23 }

fn verdict_from(curve: Curve, start: F64, stopping: Stopping = Stopping {}) -> Verdict {
  problem = Problem(curve, stopping)
  verdict_of(problem, newton.follow(problem, start))
}

test "a success gives its steps, its result and the tolerance" {
  expect verdict_from(Curve { pegs: [0, 0], lift: -20 }, 1.0, Stopping { digits: 9 }) == Verdict {
    headline: "Homes in on root B",
    detail: "After 4 steps, x = 1.414213562 passes the tolerance of 10⁻⁹.",
  }
}

test "the headline tells a leap from a detour" {
  expect verdict_from(quintic, -1.5).headline == "Leaps to root B"
  expect verdict_from(quintic, -1.5).detail.starts_with("It began nearer to root A.")
  expect verdict_from(quintic, -1.6).headline == "Strays, then returns to root A"
  expect verdict_from(Curve { pegs: [3, 3] }, 0.3).headline == "Starts on double root A"
}

test "a flat tangent is explained" {
  expect verdict_from(Curve { pegs: [-10, 10] }, 0.0).detail
    .starts_with("At x₀ = 0.00 the tangent runs level, 1.00 below the axis")
}

test "an undecided run says when there was no root to find" {
  expect verdict_from(Curve { pegs: [0, 0], lift: 10 }, 0.5) == Verdict {
    headline: "Undecided after 60 steps",
    detail: "The step limit ran out before x passed the tolerance of 10⁻¹². This curve has no real root to find.",
  }
}
