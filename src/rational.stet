// The rational numbers of mathematics, which claims are written in. None of this is compiled.
import big

pub spec data Rational { top: Int, bottom: Int }

pub spec fn Rational.whole(number: Int) -> Rational { Rational { top: number, bottom: 1 } }

pub spec fn Rational.at_most(self, other: Rational) -> Bool {
  @bottom > 0 and other.bottom > 0 and @top * other.bottom <= other.top * @bottom
}

pub spec fn Rational.negated(self) -> Rational { Rational { top: -@top, bottom: @bottom } }

pub spec fn Rational.inverse(self) -> Rational { Rational { top: @bottom, bottom: @top } }

pub spec fn Rational.plus(self, other: Rational) -> Rational {
  Rational { top: @top * other.bottom + other.top * @bottom, bottom: @bottom * other.bottom }
}

pub spec fn Rational.minus(self, other: Rational) -> Rational { @plus(other.negated()) }

pub spec fn Rational.times(self, other: Rational) -> Rational {
  Rational { top: @top * other.top, bottom: @bottom * other.bottom }
}

pub spec fn Rational.pow(self, exponent: Int) -> Rational {
  Rational { top: big.power(@top, exponent), bottom: big.power(@bottom, exponent) }
}

pub spec fn sum_of(terms: [Rational]) -> Rational {
  last = terms.last() else return Rational.whole(0)
  sum_of(terms[..terms.size - 1]).plus(last)
}

pub proof fn order_is_transitive(a: Rational, b: Rational, c: Rational) {
  require a.at_most(b), b.at_most(c)
  claim a.at_most(c)
}

pub proof fn adding_keeps_order(a: Rational, b: Rational, c: Rational, d: Rational) {
  require a.at_most(b), c.at_most(d)
  claim a.plus(c).at_most(b.plus(d))
}

proof fn scaling_keeps_order(a: Rational, b: Rational, scale: Rational) {
  require a.at_most(b), scale.bottom > 0
  claim if scale.top >= 0 { a.times(scale).at_most(b.times(scale)) }
  claim if scale.top <= 0 { b.times(scale).at_most(a.times(scale)) }
}

pub proof fn multiplying_keeps_order(a: Rational, b: Rational, c: Rational, d: Rational) {
  require a.at_most(b), d.top >= 0
  require if a.top >= 0 { c.at_most(d) } else { d.at_most(c) }
  claim a.times(c).at_most(b.times(d))

  if a.top >= 0 { scaling_keeps_order(c, d, a) } else { scaling_keeps_order(d, c, a) }
  scaling_keeps_order(a, b, d)
  order_is_transitive(a.times(c), a.times(d), b.times(d))  // One factor changes at a time.
}
