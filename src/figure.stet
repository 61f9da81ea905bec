// Rounding for publication. A tie goes away from zero.
import big { Integer }
import ./bounds { Bounds }
import ./fraction { Fraction, power_of_ten }
import ./rational { Rational }

pub data Figure {
  unrounded: Bounds,
  units: Integer,  // The published digits, so 102.5 is 1025.
  decimals: Size,
  is_settled: Bool,  // Whether the digits are the same wherever the true value is in its bounds.
}

// Whether `units` is the whole number nearest to x, or in a tie, the one further from zero.
pub spec fn is_nearest(units: Int, x: Rational) -> Bool {
  half_below = (2 * units - 1) * x.bottom
  half_above = (2 * units + 1) * x.bottom
  if x.top >= 0 {
    half_below <= 2 * x.top < half_above
  } else {
    half_below < 2 * x.top <= half_above
  }
}

pub spec fn rounds_to(x: Rational, units: Int, decimals: Int) -> Bool {
  is_nearest(units, x.times(Rational.whole(big.power(10, decimals))))
}

// Measures a value in units of its last published digit.
pub fn in_units(value: Fraction, decimals: Size) -> Fraction {
  claim result.value() == value.value().times(Rational.whole(big.power(10, decimals)))

  Fraction.new(value.numerator.mul(power_of_ten(decimals)), value.denominator)
}

fn nearest_units(value: Fraction, decimals: Size) -> Integer {
  claim rounds_to(value.value(), result.value(), decimals)

  in_units(value, decimals).to_integer(:half_up)
}

pub fn round(unrounded: Bounds, decimals: Size) -> Figure {
  claim result.unrounded == unrounded and result.decimals == decimals
  claim result.is_settled
    == (rounds_to(unrounded.low.value(), result.units.value(), decimals)
      and rounds_to(unrounded.high.value(), result.units.value(), decimals))

  low = nearest_units(unrounded.low, decimals)
  high = nearest_units(unrounded.high, decimals)
  is_settled = low.compare(high) == 0

  // Close bounds that disagree nearly always surround an exact tie, so that's the best guess.
  units = if high.sign() > 0 { high } else { low }
  Figure { unrounded, units, decimals, is_settled }
}

pub fn round_exact(value: Fraction, decimals: Size) -> Figure {
  claim result.is_settled and result.decimals == decimals
  claim rounds_to(value.value(), result.units.value(), decimals)

  round(Bounds.exactly(value), decimals)
}

// Rounds a reader's result as the figure is rounded, and returns its digits if they differ.
pub fn other_answer(figure: Figure, worked_out: Fraction) -> Text? {
  claim (result is none) == rounds_to(worked_out.value(), figure.units.value(), figure.decimals)

  answer = round_exact(worked_out, figure.decimals)
  if answer.units.compare(figure.units) == 0 { none } else { answer.digits() }
}

// The number that a reader sees.
pub spec fn Figure.face_value(self) -> Rational {
  Rational { top: @units.value(), bottom: big.power(10, @decimals) }
}

pub fn Figure.published(self) -> Fraction {
  claim result.value() == @face_value()

  Fraction.new(@units, power_of_ten(@decimals))
}

pub fn Figure.digits(self) -> Text { fixed_point(@units, @decimals) }

pub fn Figure.flagged_digits(self) -> Text {
  claim @is_settled or result.ends_with("?")

  if @is_settled { @digits() } else { "{fixed_point(@units, @decimals)}?" }
}

pub fn decimal_text(value: Fraction, decimals: Size, rounding: Round) -> Text {
  fixed_point(in_units(value, decimals).to_integer(rounding), decimals)
}

fn fixed_point(units: Integer, decimals: Size) -> Text {
  var digits = units.magnitude.decimal().pad_start(decimals + 1, '0')
  if decimals > 0 { digits.insert(digits.size - decimals, ".") }
  if units.negative { "-{digits}" } else { digits }
}

pub proof fn settled_digits_are_right(unrounded: Bounds, decimals: Size, x: Rational) {
  require unrounded.holds(x)
  claim if round(unrounded, decimals) returns figure {
    if figure.is_settled { rounds_to(x, figure.units.value(), decimals) }
  }

  scale = Rational.whole(big.power(10, decimals))
  low = unrounded.low.value()
  high = unrounded.high.value()
  rational.multiplying_keeps_order(low, x, scale, scale)
  rational.multiplying_keeps_order(x, high, scale, scale)
  if round(unrounded, decimals) returns figure {
    nearest_between(low.times(scale), x.times(scale), high.times(scale), figure.units.value())
  }
}

pub proof fn nearest_between(low: Rational, x: Rational, high: Rational, units: Int) {
  require low.at_most(x), x.at_most(high)
  claim if is_nearest(units, low) and is_nearest(units, high) { is_nearest(units, x) }
}
