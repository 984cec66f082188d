import ./curve { Curve, Pegged, pegged }
import ./problem { Stopping }

// The starts −2, −1, 0, 1 and 2.
const whole_numbers = Strip { first: -200_000, spacing: 100_000, count: 5 }

test "a parabola sends each side to its own root, and is flat between them" {
  samples = survey(Problem(pegged([-10, 10])), whole_numbers)
  expect samples.map(each => each.steps) == [5, 0, 0, 0, 5]
  expect bands(samples) == [
    Band { fate: :root(0), from: 0, to: 2 },
    Band { fate: :flat, from: 2, to: 3 },
    Band { fate: :root(1), from: 3, to: 5 },
  ]
}

test "starts that run out of steps are counted as undecided" {
  counts = tally(survey(Problem(pegged([-10, 10]), Stopping { step_limit: 4 }), whole_numbers))
  expect counts.get(:undecided) == 2 and counts.get(:root(0)) == 1 and counts.get(:cycle) is none
}

test "a bracket rescues the flat start" {
  strip = Strip { first: 0, spacing: 100_000, count: 3 }
  samples = survey(Problem(pegged([-10, 10])), strip, :guarded(Bracket { low: 0.0, high: 2.0 }))
  expect bands(samples) == [Band { fate: :root(1), from: 0, to: 3 }]
}

test "a guarded sample counts the guarded run's steps" {
  // From 0 the plain method stalls at once, and the guarded one goes to the middle, which is the
  // root.
  strip = Strip { first: 0, spacing: 100_000, count: 2 }
  samples = survey(Problem(pegged([-10, 10])), strip, :guarded(Bracket { low: 0.0, high: 2.0 }))
  expect samples.map(each => each.steps) == [1, 0]
}

test "the list of fates accounts for every start" (shape: Pegged, stopping: Stopping) {
  curve = Curve.pegged(shape)
  problem = Problem(curve, stopping)
  counts = tally(survey(problem, Strip { first: -300_000, spacing: 10_000, count: 61 }))
  expect fates(problem).sum(fate => counts.get(fate) else 0) == 61
}
