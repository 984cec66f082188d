import ./curve { pegged }

test "each strip is a tenth of the one above, and lies inside it" (
  around: Start,
  depth: Depth,
  moved: Start,
) {
  ladder = aimed(ladder_around(around), depth, moved).strips
  expect ladder.map(strip => strip.spacing) == [1000, 100, 10, 1]
  expect ladder[..depth + 1] == ladder_around(around).strips[..depth + 1]
  for i in 1..strip_count {
    expect ladder[i - 1].first <= ladder[i].first and ladder[i].last() <= ladder[i - 1].last()
  }
}

test "the guess is on every strip, even at the edge" (around: Start) {
  expect ladder_around(around).strips.all(strip => strip.first <= around <= strip.last())
}

test "a tangled start has several colors on every strip" {
  problem = Problem(pegged([-18, -7, 5, 17]))
  around = tangled_start(problem) else panic("this curve has borders")
  for strip in ladder_around(around).strips {
    expect basins.tally(basins.survey(problem, strip)).size >= 3
  }
}
