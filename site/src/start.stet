// A starting guess, as a whole number of hundred-thousandths. A guess and a sample on a strip can
// then be the very same number, and each is printed exactly.

pub const places = 5
pub const per_unit = 100_000
pub const hundredth = 1000

// The page shows x from −3 to 3.
pub const limit = 300_000

pub type Start = Int where -limit <= it <= limit

pub fn x_of(start: Int) -> F64 { F64(start) / F64(per_unit) }

// The guess that x stands for, if it's the float of one.
pub fn guess_at(x: F64) -> Start? {
  claim if result is some(guess) { x_of(guess) == x and x.abs() <= 3.0 }

  guess: Start = (x * F64(per_unit)).round().to_int_clamped(-limit, limit)
  if x_of(guess) == x { guess } else { none }
}

// The nearest multiple of `spacing`.
pub fn snapped(start: Int, spacing: Int) -> Int {
  require spacing > 0

  (start + spacing / 2).floor_div(spacing) * spacing
}

pub fn limited(start: Int) -> Start { start.clamp(-limit, limit) }

// The start that's nearest to x, among the hundredths.
pub fn near(x: F64) -> Start {
  limited((x * 100.0).round().to_int_clamped(-limit, limit) * hundredth)
}

expect [1499, 1500, -1499, -1501].map(start => snapped(start, 1000)) == [1000, 2000, -1000, -2000]
expect [0.126, -0.124, 7.0, -1e300].map(x => near(x)) == [13_000, -12_000, limit, -limit]

test "every guess is found again from its float, and no float beside that is taken for it" {
  for guess in -limit..=limit {
    x = x_of(guess)
    expect guess_at(x) == guess and guess_at(x.nextafter(4.0)) is none
  }
}
