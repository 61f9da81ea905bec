import ./helpers { number, ratio }

test "reads decimals exactly" {
  expect number("3.49").equals(ratio(349, 100))
  expect number("012").equals(ratio(12, 1))
  expect number("0.1").plus(number("0.2")).equals(number("0.3"))
  expect not number("1.000000000000000000000000000001").at_most(number("1"))
}

test "refuses what isn't a plain decimal" {
  expect Fraction.parse(each("", ".", "-1", "+1", "1e3", "1,000", "1.2.3", "1.-2", "n/a")) is none
}

test "subtracting undoes adding, and dividing undoes multiplying" (a: i32, b: u16, c: u16) {
  x = ratio(a, Int(b) + 1)
  y = ratio(Int(c) + 1, 7)
  expect x.plus(y).minus(y).equals(x)
  expect x.times(y).over(y).equals(x)
  expect x.compare(x.plus(y)) == -1
}
