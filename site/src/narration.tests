import ./curve { Curve }

const quintic = Problem(Curve { pegs: [-20, -9, 4, 10, 18], lift: -23 })

test "a step's arithmetic is told from the point that it left" {
  problem = Problem(Curve { pegs: [0, 0], lift: -20 })
  expect arithmetic(problem, newton.follow(problem, 1.0), 2)
    == "At x₁ the height is 0.250 and the slope is 3.00, so the tangent meets the axis 0.0833 to the left."
}

test "a leap, the crawl back and a bounce are each remarked on" {
  leap = newton.follow(quintic, 1.5)
  expect remark(quintic, leap, 1).contains("a long way")
  expect remark(quintic, leap, 2).contains("a fifth")
  expect remark(quintic, newton.follow(quintic, 0.2), 3).contains("two steps ago")
}
