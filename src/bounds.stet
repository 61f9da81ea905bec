// Interval arithmetic. A geometric average is seldom a fraction, so a figure is held as two
// fractions that its true value lies between.
import ./fraction { Fraction }
import ./rational { Rational, adding_keeps_order, multiplying_keeps_order, order_is_transitive }

// How many significant decimal digits a bound keeps.
pub type Precision = Int where 1 <= it <= 1000

pub fn bits_for(precision: Precision) -> Int { (precision * 10).ceil_div(3) }

pub data Bounds { low: Fraction, high: Fraction }

pub spec fn Bounds.holds(self, value: Rational) -> Bool {
  @low.value().at_most(value) and value.at_most(@high.value())
}

pub fn Bounds.contains(self, value: Fraction) -> Bool {
  @low.at_most(value) and value.at_most(@high)
}

pub fn Bounds.exactly(value: Fraction) -> Bounds {
  claim result.holds(value.value())

  Bounds { low: value, high: value }
}

pub fn Bounds.whole(number: Int) -> Bounds { Bounds.exactly(Fraction.whole(number)) }

pub fn Bounds.is_exact(self) -> Bool { @low.equals(@high) }

pub fn Bounds.plus(self, other: Bounds) -> Bounds {
  Bounds { low: @low.plus(other.low), high: @high.plus(other.high) }
}

pub fn Bounds.minus(self, other: Bounds) -> Bounds {
  Bounds { low: @low.minus(other.high), high: @high.minus(other.low) }
}

pub fn Bounds.times(self, factor: Bounds) -> Bounds {
  require factor.low.sign() >= 0

  Bounds {
    low: @low.times(if @low.sign() >= 0 { factor.low } else { factor.high }),
    high: @high.times(if @high.sign() > 0 { factor.high } else { factor.low }),
  }
}

pub fn Bounds.inverse(self) -> Bounds {
  require @low.sign() > 0

  Bounds { low: @high.inverse(), high: @low.inverse() }
}

pub fn Bounds.over(self, divisor: Bounds) -> Bounds { @times(divisor.inverse()) }

// Moves long bounds outward to shorter ones, so that they don't grow with each step of a chain. A
// short exact value stays exact, since nothing less can settle a figure that's exactly on a tie.
pub fn Bounds.shortened(self, precision: Precision) -> Bounds {
  claim result.low.value().at_most(@low.value()) and @high.value().at_most(result.high.value())

  bits = bits_for(precision)
  if @is_exact() {
    value = @low.in_lowest_terms()
    if value.denominator.magnitude.bit_length() <= bits { return Bounds.exactly(value) }
  }

  Bounds { low: @low.shortened_down(bits), high: @high.shortened_up(bits) }
}

pub fn total(terms: [Bounds], precision: Precision) -> Bounds {
  var sum = Bounds.whole(0)
  for term in terms { sum = sum.plus(term).shortened(precision) }
  sum
}

// Whatever values two bounds stand for, the result of each operation is inside its bounds.

pub proof fn sum_is_bounded(a: Bounds, b: Bounds, x: Rational, y: Rational) {
  require a.holds(x), b.holds(y)
  claim a.plus(b).holds(x.plus(y))

  adding_keeps_order(a.low.value(), x, b.low.value(), y)    // The lower bound.
  adding_keeps_order(x, a.high.value(), y, b.high.value())  // The upper bound.
}

pub proof fn difference_is_bounded(a: Bounds, b: Bounds, x: Rational, y: Rational) {
  require a.holds(x), b.holds(y)
  claim a.minus(b).holds(x.plus(y.negated()))

  adding_keeps_order(a.low.value(), x, b.high.value().negated(), y.negated())
  adding_keeps_order(x, a.high.value(), y.negated(), b.low.value().negated())
}

pub proof fn product_is_bounded(a: Bounds, b: Bounds, x: Rational, y: Rational) {
  require a.holds(x), b.holds(y), b.low.value().top >= 0
  claim a.times(b).holds(x.times(y))

  low = a.low.value()
  high = a.high.value()
  for_low = if low.top >= 0 { b.low.value() } else { b.high.value() }
  for_high = if high.top > 0 { b.high.value() } else { b.low.value() }
  multiplying_keeps_order(low, x, for_low, y)
  multiplying_keeps_order(high.negated(), x.negated(), for_high, y)
}

pub proof fn inverse_is_bounded(a: Bounds, x: Rational) {
  require a.holds(x), a.low.value().top > 0
  claim a.inverse().holds(x.inverse())
}

pub proof fn shortening_loses_no_value(a: Bounds, x: Rational, precision: Precision) {
  require a.holds(x)
  claim if a.shortened(precision) returns short { short.holds(x) }
}
