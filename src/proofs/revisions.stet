// What an explanation says about the true values, wherever they are inside their bounds.
part of revisions

// A figure's true value in each edition, and the true factor between their bases, if they differ.
pub spec data Truth { earlier: Rational, later: Rational, factor: Rational? }

pub spec fn Truth.fits(self, earlier: Figure, later: Figure, to_earlier_base: Bounds?) -> Bool {
  earlier.unrounded.holds(@earlier) and later.unrounded.holds(@later) and match to_earlier_base {
    some(known) => @factor is some(factor) and known.holds(factor) and known.low.value().top >= 0
    none => @factor is none
  }
}

pub spec fn Truth.restated(self) -> Rational {
  if @factor is some(factor) { @later.times(factor) } else { @later }
}

pub spec fn Truth.revision(self) -> Rational { @restated().minus(@earlier) }

pub spec fn Truth.rebasing(self) -> Rational { @later.minus(@restated()) }

pub spec fn Truth.rounding(self, published_change: Rational) -> Rational {
  published_change.minus(@later.minus(@earlier))
}

// The three parts of a difference have the true revision, change of base and rounding in their
// bounds.
pub proof fn parts_are_bounded(earlier: Figure, later: Figure, factor: Bounds?, truth: Truth) {
  require truth.fits(earlier, later, factor)
  claim if explain(earlier, later, factor) returns found {
    published_change = later.published().value().minus(earlier.published().value())
    found.parts is some(split)
      and split.holds([truth.revision(), truth.rebasing(), truth.rounding(published_change)])
  }

  if explain(earlier, later, factor) returns _ {
    published = later.published().minus(earlier.published())
    bounds.difference_is_bounded(later.unrounded, earlier.unrounded, truth.later, truth.earlier)
    bounds.difference_is_bounded(
      Bounds.exactly(published),
      later.unrounded.minus(earlier.unrounded),
      published.value(),
      truth.later.minus(truth.earlier),
    )
    if factor is some(known) and truth.factor is some(exact) {
      bounds.product_is_bounded(later.unrounded, known, truth.later, exact)
      bounds.difference_is_bounded(
        later.unrounded,
        later.unrounded.times(known),
        truth.later,
        truth.restated(),
      )
    }
  }
}

// A real revision is never passed off as something else, nor the other way round.
pub proof fn causes_are_true(earlier: Figure, later: Figure, factor: Bounds?, truth: Truth) {
  require truth.fits(earlier, later, factor)
  claim if explain(earlier, later, factor) returns found {
    if found.cause.is_revision { truth.revision().top != 0 }
  }

  claim if explain(earlier, later, factor) returns found {
    if found.cause is :base | :rounding | :unchanged {
      rounds_to(truth.revision(), 0, max(earlier.decimals, later.decimals) + 3)
    }
  }

  if explain(earlier, later, factor) returns _ {
    restated = if factor is some(known) { later.unrounded.times(known) } else { later.unrounded }
    if factor is some(known) and truth.factor is some(exact) {
      bounds.product_is_bounded(later.unrounded, known, truth.later, exact)
    }

    bounds.difference_is_bounded(restated, earlier.unrounded, truth.restated(), truth.earlier)
    apart_bounds_hold_different_values(earlier.unrounded, restated, truth.earlier, truth.restated())
    revision = restated.minus(earlier.unrounded)
    smaller_rounds_to_zero(
      truth.revision(),
      revision,
      reach(revision).value(),
      max(earlier.decimals, later.decimals) + 3,
    )
  }
}

proof fn apart_bounds_hold_different_values(a: Bounds, b: Bounds, x: Rational, y: Rational) {
  require a.holds(x), b.holds(y)
  claim if surely_differ(a, b) { y.minus(x).top != 0 }

  if y.minus(x).top == 0 {
    rational.order_is_transitive(b.low.value(), y, x)
    rational.order_is_transitive(x, y, b.high.value())
    a_value_never_differs_from_itself(a, b, x)
  }
}

proof fn smaller_rounds_to_zero(x: Rational, known: Bounds, limit: Rational, decimals: Int) {
  require known.holds(x), decimals >= 0
  require limit.negated().at_most(known.low.value()), known.high.value().at_most(limit)
  claim if rounds_to(limit, 0, decimals) { rounds_to(x, 0, decimals) }

  scale = Rational.whole(big.power(10, decimals))
  rational.order_is_transitive(limit.negated(), known.low.value(), x)
  rational.order_is_transitive(x, known.high.value(), limit)
  rational.multiplying_keeps_order(limit.negated(), x, scale, scale)
  rational.multiplying_keeps_order(x, limit, scale, scale)
  figure.nearest_between(limit.negated().times(scale), x.times(scale), limit.times(scale), 0)
}

pub proof fn a_value_never_differs_from_itself(a: Bounds, b: Bounds, x: Rational) {
  require a.holds(x), b.holds(x)
  claim not surely_differ(a, b)
}
