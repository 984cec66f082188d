fn floats(terms: [Int]) -> List<F64> { Exact(terms).roots().map(root => root.nearest_float()) }

test "each root is given as the float that's nearest to it" {
  expect floats([-2, 0, 1]) == [-(2.0.sqrt()), 2.0.sqrt()]
  expect floats([-1, 9, -27, 27]) == [1.0 / 3.0]
  expect floats([0, 0, -1, 100_000]) == [0.0, 0.00001]
  expect floats([10_000_000, 1]) == [-1e7]
  expect floats([1, 0, 1]).is_empty() and floats([7]).is_empty()
}

type Top = Int where -6 <= it <= 6
type Bottom = Int where 1 <= it <= 3

// With so few fractions to draw from, roots are often repeated.
test "a product of factors has just their roots, as often as it has them" (
  fractions: [(Top, Bottom); 5],
  count: u8,
  has_complex_pair: Bool,
) {
  var product = Exact(if has_complex_pair { [-1, 1, -1] } else { [1] }), expected = List<F64>()
  for (top, bottom) in fractions[..1 + Int(count) % 5] {
    product = product.times(Exact([-top, bottom]))
    expected.push(F64(top) / F64(bottom))
  }

  roots = product.roots()
  expect roots.size == Set.of(expected.map(x => x.bits())).size
  expect roots.flat_map(root => List.filled(root.multiplicity(), root.nearest_float()))
    == expected.sorted()
}

test "a sign is exact at an irrational root" {
  // (x² − 2)², and two fractions that are on either side of √2 and share its float.
  [left, right] = Exact([4, 0, -4, 0, 1]).roots() else panic("two roots")
  expect left.multiplicity() == 2 and right.multiplicity() == 2
  expect right.sign_of(Exact([-2, 0, 1])) == 0 and left.sign_of(Exact([0, 1])) == -1
  expect right.sign_of(Exact([-886_731_088_897, 627_013_566_048])) == -1
  expect right.sign_of(Exact([-367_296_043_199, 259_717_522_849])) == 1
}

test "roots that are exactly a millionth apart are clear of each other, and nearer ones aren't" {
  for (bottom, is_clear) in [(3_000_000, true), (3_000_001, false)] {
    // The first root is 1/3, which isn't on the grid.
    [left, right] = Exact([-1, 3]).times(Exact([-1_000_003, bottom])).roots() else panic("two")
    expect left.is_clear_of(right, 6) == is_clear
  }
}
