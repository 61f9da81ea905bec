import ./helpers { between, exact, number }

test "a tie goes away from zero" {
  expect round(exact("2.25"), 1).flagged_digits() == "2.3"
  expect round(exact("-2.25"), 1).flagged_digits() == "-2.3"
  expect round(exact("2.2499999999999999999999"), 1).flagged_digits() == "2.2"
  expect round(exact("0.5"), 0).flagged_digits() == "1"
}

test "small figures keep their zeros, and zero has no sign" {
  expect round(exact("-0.004"), 3).flagged_digits() == "-0.004"
  expect round(exact("-0.004"), 2).flagged_digits() == "0.00"
  expect round(between("-0.04", "0.04"), 1).flagged_digits() == "0.0"
}

test "bounds on both sides of a tie are flagged" {
  expect round(between("2.2499", "2.2501"), 1).flagged_digits() == "2.3?"
  expect round(between("-0.0501", "-0.0499"), 1).flagged_digits() == "-0.1?"
  expect round(between("2.2499", "2.25"), 1).flagged_digits() == "2.3?"
  expect round(between("2.25", "2.3499"), 1).flagged_digits() == "2.3"
}

test "a bound is written rounded outward" {
  expect decimal_text(number("-1.231"), 2, :floor) == "-1.24"
  expect decimal_text(number("1.231"), 2, :ceiling) == "1.24"
}
