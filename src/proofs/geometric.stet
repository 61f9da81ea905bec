// Products and powers can be worked out by halves.
part of geometric

proof fn product_splits(factors: [Fraction], at: Int) {
  require 0 <= at <= factors.size
  claim product_of(factors) == product_of(factors[..at]).times(product_of(factors[at..]))

  if at < factors.size { product_splits(factors[..factors.size - 1], at) }
}

// One step of raising `base` to `exponent`, from `half`, its power to half of that.
spec fn doubled(half: Rational, base: Rational, exponent: Int) -> Rational {
  if exponent % 2 == 1 { half.times(half).times(base) } else { half.times(half) }
}

proof fn power_by_halves(base: Rational, exponent: Int) {
  require exponent >= 0
  claim base.pow(exponent) == doubled(base.pow(exponent / 2), base, exponent)

  big.exponents_add(base.top, exponent / 2, exponent / 2)
  big.exponents_add(base.bottom, exponent / 2, exponent / 2)
}

proof fn doubling_keeps_order(a: Rational, b: Rational, base: Rational, exponent: Int) {
  require a.top >= 0, a.at_most(b), base.top > 0, base.bottom > 0
  claim doubled(a, base, exponent).at_most(doubled(b, base, exponent))

  rational.multiplying_keeps_order(a, b, a, b)  // The square.

  // An odd exponent's last factor.
  rational.multiplying_keeps_order(a.times(a), b.times(b), base, base)
}
