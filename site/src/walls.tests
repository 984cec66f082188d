import ./curve { pegged }

test "walls are suggested between the roots, and not where the curve never crosses" {
  expect suggested(Problem(pegged([-10, 14]))) == Walls { left: -25, right: 2 }
  expect suggested(Problem(pegged([5, 5, 5]))) == Walls { left: -25, right: 25 }
  expect suggested(Problem(pegged([5, 5]))) is none
  expect suggested(Problem(pegged([0, 0], lift: 10))) is none
}

test "every start on the strip is between the walls, to the last bit" (walls: Walls, guess: Start) {
  expect start.x_of(walls.strip().first) == walls.bracket().low
  expect start.x_of(walls.strip().last()) == walls.bracket().high
  expect walls.bracket().holds(start.x_of(walls.confine(guess)))
}

test "the worst start is one that never arrives, or else the slowest" {
  problem = Problem(pegged([-10, 10]))
  expect worst_start(problem, Walls { left: -5, right: 20 }) == 0
  expect worst_start(problem, Walls { left: 1, right: 20 }) < 20_000
}
