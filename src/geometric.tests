import ./helpers { between, number, ratio }

test "the average of 1 and 2 is the square root of 2" {
  root = average([number("1"), number("2")], 45)
  known = between(
    "1.4142135623730950488016887242096980785696",
    "1.4142135623730950488016887242096980785697",
  )
  expect known.contains(root.low) and known.contains(root.high) and not root.is_exact()
}

test "an average that's a fraction is exact" (top: u16, bottom: u16, spread: u8) {
  middle = ratio(Int(top) + 1, Int(bottom) + 1)
  factor = ratio(Int(spread) + 1, 7)
  root = average([middle.times(factor), middle, middle.over(factor)], 40)
  expect root.is_exact() and root.low.equals(middle)
}

type Digits = Int where 1 <= it <= 120

// A ratio anywhere from about 2^-160 to 2^160.
data Move { top: u32, bottom: u32, exponent: i8 }

fn Move.ratio(self) -> Fraction {
  ratio(Int(@top) + 1, Int(@bottom) + 1).times(power_of_two(@exponent))
}

test "the bounds are as close as was asked" (first: Move, others: List<Move>, precision: Digits) {
  root = average([first.ratio()] + others.map(move => move.ratio()), precision)
  width = root.high.minus(root.low).over(root.high)
  expect width.at_most(ratio(1, 10).pow(precision).times(ratio(7, 1)))
}

test "a product beyond a float's range, at the greatest precision" {
  root = average(List.filled_by(200, at => ratio(1000 + at, 1)), 1000)
  expect between("1097.98", "1097.99").contains(root.low)
}

test "the root of a power holds the bounds that were raised, and little more" (
  a: Move,
  b: Move,
  more: u8,
  precision: Digits,
) {
  base = Bounds { low: a.ratio(), high: a.ratio().plus(b.ratio()) }
  degree = Int(more) + 1
  found = root_of(raised(base, degree, precision), degree, precision)
  expect found.contains(base.low) and found.contains(base.high)

  slack = ratio(1, 10).pow(precision).times(ratio(4, 1))
  expect base.low.minus(found.low).over(base.low).at_most(slack)
  expect found.high.minus(base.high).over(base.high).at_most(slack)
}

test "the check refuses bounds that miss the root" {
  bits = each(1, 8, 64)
  expect check_root(between("1.41", "1.42"), number("2"), 2, bits)
  expect not check_root(between("1.42", "1.43"), number("2"), 2, bits)
  expect not check_root(between("1.40", "1.41"), number("2"), 2, bits)
  expect not check_root(between("1.41", "-1.42"), number("2"), 2, bits)
}
