// A value of x, and whether it's judged by its decimals or by its float.
//
// Steps are worked out in floats, but a reader who types 1.0001 means just that number, and not the
// float that's nearest to it. So a point that she could have typed keeps those decimals, and they
// decide whether it passes, is on a flat spot or comes back. A point that a step gave has none.
import ./start { Start }

// `guess` has the point's decimals, if it's they that count.
pub type Point { pub readonly x: F64, pub readonly guess: Start? }
  claim if @guess is some(guess) { start.x_of(guess) == @x and @x.abs() <= 3.0 }

// A run's start, a wall, or a number that's shown. Its decimals count if a guess could have them.
pub fn Point.as_written(x: F64) -> Point {
  claim identical(result.x, x) and result.guess == start.guess_at(x)

  Point { x, guess: start.guess_at(x) }
}

// A float that stands only for itself.
pub fn Point.as_computed(x: F64) -> Point {
  claim identical(result.x, x) and result.guess is none

  Point { x, guess: none }
}

// Any point of the run that starts here. It's only a float, unless the run is at its start.
pub fn Point.along_run(self, x: F64) -> Point {
  claim identical(result.x, x) and result.guess == (if x == @x { @guess } else { none })

  Point { x, guess: if x == @x { @guess } else { none } }
}

test "only a run's start has decimals, and only if a guess could have them" {
  expect [1.0001, 1.000001, 3.1].map(x => Point.as_written(x).guess) == [100_010, none, none]
  first = Point.as_written(0.1)
  expect first.along_run(0.1) == first and first.along_run(-0.1) == Point.as_computed(-0.1)
}
