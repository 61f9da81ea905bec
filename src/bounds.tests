import ./helpers { between, exact, number, ratio }

fn Bounds.spans(self, low: Str, high: Str) -> Bool {
  @low.equals(number(low)) and @high.equals(number(high))
}

test "each operation gives the tightest bounds" {
  expect between("1", "2").plus(between("-5", "3")).spans("-4", "5")
  expect between("1", "2").minus(between("-5", "3")).spans("-2", "7")
  expect between("1", "2").times(between("3", "4")).spans("3", "8")
  expect between("-1", "2").times(between("3", "4")).spans("-4", "8")
  expect between("-2", "-1").over(between("2", "4")).spans("-1", "-0.25")
}

test "a long sum of short exact values stays exact" {
  expect total(List.filled(300, Bounds.exactly(ratio(1, 3))), 5).spans("100", "100")
}

test "shortening keeps significant digits, however small or large the value is" {
  scale = Bounds.exactly(fraction.power_of_two(each(-300, 0, 300)))
  short = exact("1.23456789012345").times(scale).shortened(6).over(scale)
  expect not short.is_exact() and short.contains(number("1.23456789012345"))
  expect number("1.23456").at_most(short.low) and short.high.at_most(number("1.23457"))
}
