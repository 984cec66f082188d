test "n correct digits means within 10⁻ⁿ of the nearest root, on either side" {
  problem = Problem(Curve { pegs: [-20, 0] })
  for n in 1..=most_digits {
    edge = "1e-{n}".to_float() else panic("it's a number")
    expect [edge, -edge, edge * 1.01].map(x => problem.correct_digits(x)) == [n, n, n - 1]
  }

  expect [0.0, -1.995, -1.0, 1e9].map(x => problem.correct_digits(x)) == [most_digits, 2, 0, 0]
}

test "a curve with no root has no correct digits, and no success" {
  problem = Problem(Curve { pegs: [0, 0], lift: 1 }, Stopping { digits: 3 })
  expect problem.correct_digits(0.0) == 0 and problem.root_reached(0.0) is none
}
