// Geometric averages. Newton's method proposes the bounds, and a proved check decides, so the
// guarantee doesn't depend on the estimate.
part proofs/geometric

import big { Integer }
import ./bounds { Bounds, Precision, bits_for }
import ./fraction { Fraction, power_of_two }
import ./rational { Rational }

// How many bits of a floating-point estimate are relied on.
const float_bits = 48

// How many bits more accurate an estimate is than the bounds that are put around it.
const guard_bits = 8

pub spec fn product_of(factors: [Fraction]) -> Rational {
  last = factors.last() else return Rational.whole(1)
  product_of(factors[..factors.size - 1]).times(last.value())
}

// Whether the positive root of this degree of `power` is inside the bounds.
pub spec fn holds_root(bounds: Bounds, power: Rational, degree: Int) -> Bool {
  low = bounds.low.value()
  high = bounds.high.value()
  low.top > 0
    and high.top > 0
    and low.pow(degree).at_most(power)
    and power.at_most(high.pow(degree))
}

pub fn average(ratios: [Fraction], precision: Precision) -> Bounds {
  require ratios.size > 0, ratios.all(ratio => ratio.sign() > 0)
  claim holds_root(result, product_of(ratios), ratios.size)

  checked_root(product(ratios), ratios.size, precision)
}

// The next two make up an average of values that are only known by their bounds.

pub fn raised(base: Bounds, exponent: Size, precision: Precision) -> Bounds {
  claim result.low.value().at_most(base.low.value().pow(exponent))
  claim base.high.value().pow(exponent).at_most(result.high.value())

  bits = bits_for(precision) + guard_bits
  Bounds { low: power_down(base.low, exponent, bits), high: power_up(base.high, exponent, bits) }
}

pub fn root_of(power: Bounds, degree: Size, precision: Precision) -> Bounds {
  claim every x: Rational {
    if power.holds(x) { holds_root(result, x, degree) }
  }

  Bounds {
    low: checked_root(power.low, degree, precision).low,
    high: checked_root(power.high, degree, precision).high,
  }
}

fn checked_root(power: Fraction, degree: Size, precision: Precision) -> Bounds {
  claim holds_root(result, power.value(), degree)

  bits = bits_for(precision)
  root = propose_root(power, degree, bits)
  if not check_root(root, power, degree, bits + guard_bits) {
    panic("the bounds miss a geometric average")
  }

  root
}

// Going by halves keeps most of the numbers short.
fn product(factors: [Fraction]) -> Fraction {
  require factors.size > 0
  claim result.value() == product_of(factors)

  if factors.size == 1 { return factors[0] }
  half = factors.size / 2
  proof product_splits(factors, half)
  product(factors[..half]).times(product(factors[half..]))
}

// A bound's exact power is `degree` times as long as the bound, so it's worked out only if one that
// keeps `bits` can't decide.
fn check_root(root: Bounds, power: Fraction, degree: Size, bits: Int) -> Bool {
  claim result == holds_root(root, power.value(), degree)

  if root.low.sign() <= 0 or root.high.sign() <= 0 { return false }
  above_low = power_up(root.low, degree, bits)
  below_high = power_down(root.high, degree, bits)
  if above_low.at_most(power) and power.at_most(below_high) { return true }

  root.low.pow(degree).at_most(power) and power.at_most(root.high.pow(degree))
}

fn power_down(base: Fraction, exponent: Size, bits: Int) -> Fraction {
  require base.sign() > 0
  claim result.value().top >= 0 and result.value().at_most(base.value().pow(exponent))

  if exponent == 0 { return Fraction.whole(1) }
  half = power_down(base, exponent / 2, bits)
  square = half.times(half)
  whole = if exponent % 2 == 1 { square.times(base) } else { square }
  short = whole.shortened_down(bits)
  proof power_by_halves(base.value(), exponent)
  proof doubling_keeps_order(half.value(), base.value().pow(exponent / 2), base.value(), exponent)
  proof rational.order_is_transitive(short.value(), whole.value(), base.value().pow(exponent))
  short
}

fn power_up(base: Fraction, exponent: Size, bits: Int) -> Fraction {
  require base.sign() > 0
  claim base.value().pow(exponent).at_most(result.value())

  if exponent == 0 { return Fraction.whole(1) }
  half = power_up(base, exponent / 2, bits)
  square = half.times(half)
  whole = if exponent % 2 == 1 { square.times(base) } else { square }
  short = whole.shortened_up(bits)
  proof power_by_halves(base.value(), exponent)
  proof doubling_keeps_order(base.value().pow(exponent / 2), half.value(), base.value(), exponent)
  short
}

fn propose_root(power: Fraction, degree: Size, bits: Int) -> Bounds {
  estimate = estimate_root(power, degree, bits + guard_bits)
  margin = estimate.times(power_of_two(-bits))
  around = Bounds {
    low: estimate.minus(margin).shortened_down(bits),
    high: estimate.plus(margin).shortened_up(bits),
  }

  // If the root is a fraction, as when every price rose by 5%, then its denominator to this degree
  // divides the power's, which limits how long it can be.
  simple = simple_fraction_near(estimate, power.denominator.magnitude.bit_length().ceil_div(degree))
  is_exact = around.contains(simple) and simple.pow(degree).equals(power)
  if is_exact { Bounds.exactly(simple) } else { around }
}

fn estimate_root(power: Fraction, degree: Size, bits: Int) -> Fraction {
  degree_bits = Integer.from_int(degree).magnitude.bit_length()
  working_bits = bits + degree_bits + guard_bits
  target = power.shortened_down(working_bits)

  var root = float_root(target, degree), correct_bits = float_bits
  while correct_bits < bits {
    shortfall = target.over(power_down(root, degree, working_bits))
    correction = shortfall.plus(Fraction.whole(degree - 1)).over(Fraction.whole(degree))
    root = root.times(correction).shortened_down(working_bits)
    correct_bits = 2 * correct_bits - degree_bits
  }

  root
}

// The exponent is handled apart, since a product of many prices can be beyond a float's range.
fn float_root(power: Fraction, degree: Size) -> Fraction {
  exponent = power.binary_exponent()
  near_one = power.times(power_of_two(-exponent))
  mantissa = near_one.numerator.divide_to_float(near_one.denominator) else panic("it's near 1")

  logarithm = (F64(exponent.floor_mod(degree)) + mantissa.log2()) / F64(degree)
  digits = (logarithm.exp2() * F64(1 << 52)).to_int() else panic("the logarithm is at most 1")
  Fraction.whole(digits).times(power_of_two(exponent.floor_div(degree) - 52))
}

// Returns the last convergent of the value's continued fraction whose denominator fits in `bits`.
fn simple_fraction_near(value: Fraction, bits: Int) -> Fraction {
  var dividend = value.numerator, divisor = value.denominator
  var top = Integer.from_int(1), earlier_top = Integer.from_int(0)
  var bottom = Integer.from_int(0), earlier_bottom = Integer.from_int(1)
  while dividend.div_rem_floor(divisor) is some(step) {
    next_top = step.quotient.mul(top).add(earlier_top)
    next_bottom = step.quotient.mul(bottom).add(earlier_bottom)
    if next_bottom.magnitude.bit_length() > bits { break }

    earlier_top = replace(edit top, next_top)
    earlier_bottom = replace(edit bottom, next_bottom)
    dividend = replace(edit divisor, step.remainder)
  }

  Fraction.new(top, bottom)
}
