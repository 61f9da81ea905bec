// Exact fractions of any size.
import big { Integer }
import ./rational { Rational }

// A fraction isn't kept in lowest terms, so compare two with `equals` and not with `==`.
pub type Fraction { pub readonly numerator: Integer, pub readonly denominator: Integer }
  claim @denominator.value() > 0

pub spec fn Fraction.value(self) -> Rational {
  Rational { top: @numerator.value(), bottom: @denominator.value() }
}

pub fn Fraction.new(take numerator: Integer, take denominator: Integer) -> Fraction {
  require denominator.sign() > 0

  Fraction { numerator, denominator }
}

pub fn Fraction.whole(number: Int) -> Fraction {
  claim result.value() == Rational.whole(number)

  Fraction { numerator: Integer.from_int(number), denominator: Integer.from_int(1) }
}

pub fn power_of_ten(exponent: Size) -> Integer {
  claim result.value() == big.power(10, exponent)

  Integer.from_int(10).pow(exponent)
}

// Reads a plain decimal such as 12 or 3.49, with no sign, exponent or thousands separator.
pub fn Fraction.parse(text: Str) -> Fraction? {
  (whole, after_point) = text.cut('.')
  decimals = after_point else ""
  digits = try big.Nat.parse_decimal("{whole}{decimals}", max_digits: text.size)
  Fraction { numerator: digits.to_integer(), denominator: power_of_ten(decimals.size) }
}

pub fn Fraction.sign(self) -> Int {
  claim result == if @value().top < 0 { -1 } else if @value().top == 0 { 0 } else { 1 }

  @numerator.sign()
}

// Returns -1, 0 or 1, as this is less than, equal to or greater than `other`.
pub fn Fraction.compare(self, other: Fraction) -> Int {
  claim (result <= 0) == @value().at_most(other.value())
  claim (result >= 0) == other.value().at_most(@value())

  @numerator.mul(other.denominator).compare(other.numerator.mul(@denominator))
}

pub fn Fraction.at_most(self, other: Fraction) -> Bool {
  claim result == @value().at_most(other.value())

  @compare(other) <= 0
}

pub fn Fraction.equals(self, other: Fraction) -> Bool { @compare(other) == 0 }

pub fn Fraction.negated(self) -> Fraction {
  claim result.value() == @value().negated()

  Fraction { numerator: @numerator.neg(), denominator: @denominator }
}

pub fn Fraction.inverse(self) -> Fraction {
  require @sign() > 0
  claim result.value() == @value().inverse()

  Fraction { numerator: @denominator, denominator: @numerator }
}

pub fn Fraction.plus(self, other: Fraction) -> Fraction {
  claim result.value() == @value().plus(other.value())

  Fraction {
    numerator: @numerator.mul(other.denominator).add(other.numerator.mul(@denominator)),
    denominator: @denominator.mul(other.denominator),
  }
}

pub fn Fraction.minus(self, other: Fraction) -> Fraction { @plus(other.negated()) }

pub fn Fraction.times(self, other: Fraction) -> Fraction {
  claim result.value() == @value().times(other.value())

  Fraction {
    numerator: @numerator.mul(other.numerator),
    denominator: @denominator.mul(other.denominator),
  }
}

pub fn Fraction.over(self, divisor: Fraction) -> Fraction {
  require divisor.sign() > 0

  @times(divisor.inverse())
}

pub fn Fraction.pow(self, exponent: Size) -> Fraction {
  claim result.value() == @value().pow(exponent)

  Fraction { numerator: @numerator.pow(exponent), denominator: @denominator.pow(exponent) }
}

pub fn Fraction.to_integer(self, rounding: Round) -> Integer {
  claim big.is_rounded_quotient(result.value(), @value().top, @value().bottom, rounding)

  @numerator.div_rounded(@denominator, rounding) else panic("a denominator is never zero")
}

pub fn power_of_two(exponent: Int) -> Fraction {
  claim result.value().top > 0

  size = Fraction.whole(2).pow(exponent.abs())
  if exponent < 0 { size.inverse() } else { size }
}

// The base 2 logarithm of the fraction's size, to within 1.
pub fn Fraction.binary_exponent(self) -> Int {
  @numerator.magnitude.bit_length() - @denominator.magnitude.bit_length()
}

// Rounds down to about `bits` significant bits.
pub fn Fraction.shortened_down(self, bits: Int) -> Fraction {
  claim result.value().at_most(@value())
  claim if @value().top >= 0 { result.value().top >= 0 }

  scale = power_of_two(bits - @binary_exponent())
  steps = @times(scale).to_integer(:floor)
  Fraction { numerator: steps.mul(scale.denominator), denominator: scale.numerator }
}

pub fn Fraction.shortened_up(self, bits: Int) -> Fraction {
  claim @value().at_most(result.value())

  @negated().shortened_down(bits).negated()
}

pub fn Fraction.in_lowest_terms(self) -> Fraction {
  claim result.value().at_most(@value()) and @value().at_most(result.value())

  common = @numerator.magnitude.gcd(@denominator.magnitude).to_integer()
  Fraction.new(without_factor(@numerator, common), without_factor(@denominator, common))
}

fn without_factor(number: Integer, factor: Integer) -> Integer {
  claim result.value() * factor.value() == number.value()

  division = number.div_rem_floor(factor) else panic("a factor is never zero")
  if not division.remainder.is_zero() { panic("a factor leaves no remainder") }
  division.quotient
}
