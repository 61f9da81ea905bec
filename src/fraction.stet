// Exact fractions of any size.
import big { Integer }

// A fraction isn't kept in lowest terms, so compare two with `equals` and not with `==`.
pub type Fraction { pub readonly numerator: Integer, pub readonly denominator: Integer }
  claim @denominator.value() > 0

pub spec fn Fraction.top(self) -> Int { @numerator.value() }
pub spec fn Fraction.bottom(self) -> Int { @denominator.value() }

pub fn Fraction.new(take numerator: Integer, take denominator: Integer) -> Fraction {
  require denominator.sign() > 0

  Fraction { numerator, denominator }
}

pub fn Fraction.whole(number: Int) -> Fraction {
  claim result.top() == number and result.bottom() == 1

  Fraction { numerator: Integer.from_int(number), denominator: Integer.from_int(1) }
}

pub fn power_of_ten(exponent: Size) -> Integer {
  claim result.value() == big.power(10, exponent)

  Integer.from_int(10).pow(exponent)
}

// Reads a plain decimal such as 12 or 3.49, with no sign, exponent or thousands separator.
pub fn Fraction.parse(text: Str) -> Fraction? {
  (whole, after_point) = text.cut('.')
  decimals = after_point else ""
  digits = try big.Nat.parse_decimal("{whole}{decimals}", max_digits: text.size)
  Fraction { numerator: digits.to_integer(), denominator: power_of_ten(decimals.size) }
}

pub fn Fraction.sign(self) -> Int {
  claim result == if @top() < 0 { -1 } else if @top() == 0 { 0 } else { 1 }

  @numerator.sign()
}

// Returns -1, 0 or 1, as this is less than, equal to or greater than `other`.
pub fn Fraction.compare(self, other: Fraction) -> Int {
  claim (result < 0) == (@top() * other.bottom() < other.top() * @bottom())
  claim (result > 0) == (@top() * other.bottom() > other.top() * @bottom())

  @numerator.mul(other.denominator).compare(other.numerator.mul(@denominator))
}

pub fn Fraction.at_most(self, other: Fraction) -> Bool {
  claim result == (@top() * other.bottom() <= other.top() * @bottom())

  @compare(other) <= 0
}

pub fn Fraction.equals(self, other: Fraction) -> Bool {
  claim result == (@top() * other.bottom() == other.top() * @bottom())

  @compare(other) == 0
}

pub fn Fraction.negated(self) -> Fraction {
  claim result.top() == -@top() and result.bottom() == @bottom()

  Fraction { numerator: @numerator.neg(), denominator: @denominator }
}

pub fn Fraction.inverse(self) -> Fraction {
  require @sign() > 0
  claim result.top() == @bottom() and result.bottom() == @top()

  Fraction { numerator: @denominator, denominator: @numerator }
}

pub fn Fraction.plus(self, other: Fraction) -> Fraction {
  claim result.top() == @top() * other.bottom() + other.top() * @bottom()
  claim result.bottom() == @bottom() * other.bottom()

  Fraction {
    numerator: @numerator.mul(other.denominator).add(other.numerator.mul(@denominator)),
    denominator: @denominator.mul(other.denominator),
  }
}

pub fn Fraction.minus(self, other: Fraction) -> Fraction { @plus(other.negated()) }

pub fn Fraction.times(self, other: Fraction) -> Fraction {
  claim result.top() == @top() * other.top()
  claim result.bottom() == @bottom() * other.bottom()

  Fraction {
    numerator: @numerator.mul(other.numerator),
    denominator: @denominator.mul(other.denominator),
  }
}

pub fn Fraction.over(self, divisor: Fraction) -> Fraction {
  require divisor.sign() > 0

  @times(divisor.inverse())
}

pub fn Fraction.pow(self, exponent: Size) -> Fraction {
  claim result.top() == big.power(@top(), exponent)
  claim result.bottom() == big.power(@bottom(), exponent)

  Fraction { numerator: @numerator.pow(exponent), denominator: @denominator.pow(exponent) }
}

pub fn Fraction.to_integer(self, rounding: Round) -> Integer {
  claim big.is_rounded_quotient(result.value(), @top(), @bottom(), rounding)

  @numerator.div_rounded(@denominator, rounding) else panic("a denominator is never zero")
}
