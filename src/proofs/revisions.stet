// What an explanation says about the true values, wherever they are inside their bounds.
part of revisions

// A figure's true value in each edition, and the true factor between their bases, if they differ.
pub spec data Truth { earlier: Rational, later: Rational, factor: Rational? }

pub spec fn Truth.fits(self, earlier: Figure, later: Figure, to_earlier_base: Bounds?) -> Bool {
  earlier.unrounded.holds(@earlier) and later.unrounded.holds(@later) and match to_earlier_base {
    some(known) => @factor is some(factor) and known.holds(factor) and known.low.value().top >= 0
    none => @factor is none
  }
}

pub spec fn Truth.restated(self) -> Rational {
  if @factor is some(factor) { @later.times(factor) } else { @later }
}

pub spec fn Truth.revision(self) -> Rational { @restated().minus(@earlier) }

pub spec fn Truth.rebasing(self) -> Rational { @later.minus(@restated()) }

pub spec fn Truth.rounding(self, earlier: Figure, later: Figure) -> Rational {
  later.face_value().minus(earlier.face_value()).minus(@later.minus(@earlier))
}

// The three parts of a difference have the true revision, change of base and rounding in their
// bounds.
pub proof fn parts_are_bounded(earlier: Figure, later: Figure, factor: Bounds?, truth: Truth) {
  require truth.fits(earlier, later, factor)
  claim if explain(earlier, later, factor) returns found {
    found.parts is some(split)
      and split.holds([truth.revision(), truth.rebasing(), truth.rounding(earlier, later)])
  }

  gap_is_bounded(earlier, later, factor, truth)
}

proof fn gap_is_bounded(earlier: Figure, later: Figure, factor: Bounds?, truth: Truth) {
  require truth.fits(earlier, later, factor)
  claim if Gap(earlier, later, factor) returns gap {
    gap.restated.holds(truth.restated())
      and gap.revision.holds(truth.revision())
      and gap.rebasing.holds(truth.rebasing())
      and gap.rounding.holds(truth.rounding(earlier, later))
  }

  if Gap(earlier, later, factor) returns gap {
    if factor is some(known) and truth.factor is some(exact) {
      product_is_bounded(later.unrounded, known, truth.later, exact)
    }

    difference_is_bounded(gap.restated, earlier.unrounded, truth.restated(), truth.earlier)
    difference_is_bounded(later.unrounded, gap.restated, truth.later, truth.restated())
    difference_is_bounded(later.unrounded, earlier.unrounded, truth.later, truth.earlier)
    difference_is_bounded(
      Bounds.exactly(gap.published),
      later.unrounded.minus(earlier.unrounded),
      gap.published.value(),
      truth.later.minus(truth.earlier),
    )
  }
}

// A real revision is never passed off as something else, nor the other way round.
pub proof fn causes_are_true(earlier: Figure, later: Figure, factor: Bounds?, truth: Truth) {
  require truth.fits(earlier, later, factor)
  claim if explain(earlier, later, factor) returns found {
    if found.cause.is_revision { truth.revision().top != 0 }
  }

  claim if explain(earlier, later, factor) returns found {
    if found.cause is :base | :rounding | :unchanged {
      rounds_to(truth.revision(), 0, max(earlier.decimals, later.decimals) + 3)
    }
  }

  gap_is_bounded(earlier, later, factor, truth)
  if Gap(earlier, later, factor) returns gap {
    decimals = max(earlier.decimals, later.decimals) + 3
    apart_bounds_hold_different_values(
      earlier.unrounded,
      gap.restated,
      truth.earlier,
      truth.restated(),
    )
    smaller_rounds_to_zero(truth.revision(), gap.revision, reach(gap.revision).value(), decimals)
  }
}

proof fn apart_bounds_hold_different_values(a: Bounds, b: Bounds, x: Rational, y: Rational) {
  require a.holds(x), b.holds(y)
  claim if surely_differ(a, b) { y.minus(x).top != 0 }

  if y.minus(x).top == 0 {
    rational.order_is_transitive(b.low.value(), y, x)
    rational.order_is_transitive(x, y, b.high.value())
    a_value_never_differs_from_itself(a, b, x)  // Both bounds hold x.
  }
}

proof fn smaller_rounds_to_zero(x: Rational, known: Bounds, limit: Rational, decimals: Int) {
  require known.holds(x), decimals >= 0
  require limit.negated().at_most(known.low.value()), known.high.value().at_most(limit)
  claim if rounds_to(limit, 0, decimals) { rounds_to(x, 0, decimals) }

  scale = Rational.whole(big.power(10, decimals))
  rational.multiplying_keeps_order(limit.negated(), x, scale, scale)  // From below.
  rational.multiplying_keeps_order(x, limit, scale, scale)            // From above.
  figure.nearest_between(limit.negated().times(scale), x.times(scale), limit.times(scale), 0)
}

pub proof fn a_value_never_differs_from_itself(a: Bounds, b: Bounds, x: Rational) {
  require a.holds(x), b.holds(x)
  claim not surely_differ(a, b)
}
