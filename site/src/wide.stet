// Numbers with about 32 digits, each kept as the sum of two floats.
//
// Near a double root, a plain float loses half of its digits to rounding. The page would then count
// noise as correct digits, so it works out the curve's height and slope with these.

pub data Wide { head: F64, tail: F64 = 0.0 }

// Multiplying by 2^27 + 1 cuts a float into two halves whose products are exact (Dekker, 1971).
const splitter = 134_217_729.0

fn upper_half(x: F64) -> F64 {
  scaled = splitter * x
  scaled - (scaled - x)
}

fn exact_sum(a: F64, b: F64) -> Wide {
  head = a + b
  b_part = head - a
  Wide { head, tail: (a - (head - b_part)) + (b - b_part) }
}

pub fn exact_product(a: F64, b: F64) -> Wide {
  head = a * b
  (a_upper, b_upper) = (upper_half(a), upper_half(b))
  (a_lower, b_lower) = (a - a_upper, b - b_upper)
  tail = a_upper * b_upper - head + a_upper * b_lower + a_lower * b_upper + a_lower * b_lower
  Wide { head, tail }
}

pub fn Wide.plus(self, other: Wide) -> Wide {
  sum = exact_sum(@head, other.head)
  exact_sum(sum.head, sum.tail + @tail + other.tail)
}

pub fn Wide.times(self, other: Wide) -> Wide {
  product = exact_product(@head, other.head)
  exact_sum(product.head, product.tail + @head * other.tail + @tail * other.head)
}

test "the digits that a float would drop are kept" {
  near_one = Wide { head: 1.0 + 1e-10 }
  gap = near_one.head - 1.0

  // (1 + gap)² − 2(1 + gap) + 1 is gap², which is far below a float's last digit.
  rest = Wide { head: -2.0 * near_one.head }.plus(Wide { head: 1.0 })
  expect near_one.times(near_one).plus(rest).head.is_near(gap * gap, 1e-31)
}
