// What a settled part says about the true values, wherever they are inside their bounds.
part of breakdown

pub spec fn Breakdown.holds(self, values: [Rational]) -> Bool {
  values.size == @parts.size and every at, part in @parts { part.unrounded.holds(values[at]) }
}

pub spec fn Breakdown.excess(self, values: [Rational], at: Int) -> Rational {
  require values.size == @parts.size, 0 <= at < values.size

  excess_of(values[at], @parts[at].units.value(), @total.decimals)
}

// A settled part has the digits that the largest remainder method gives it from the true values.
pub proof fn settled_parts_are_right(found: Breakdown, values: [Rational], units: [Int], at: Int) {
  require found.holds(values), 0 <= at < values.size, found.parts[at].is_settled
  require is_largest_remainder(units, values, found.total.decimals)
  require units.sum() == found.total.units.value()
  claim found.parts[at].units.value() == units[at]

  // The totals agree, so if this part got too few units then another got too many, or the reverse.
  given = found.parts.map(part => part.units.value())
  if given[at] < units[at] {
    // No other part got too many, or this one could take from it.
    prove every other in 0..values.size { given[other] <= units[other] } by {
      misplaced_unit_is_contested(found, values, units, at, other)
    }

    smaller_terms_give_smaller_sum(given, units, at)  // So the row would fall short.
  } else if given[at] > units[at] {
    // No other part got too few, or it could take from this one.
    prove every other in 0..values.size { units[other] <= given[other] } by {
      misplaced_unit_is_contested(found, values, units, other, at)
    }

    smaller_terms_give_smaller_sum(units, given, at)  // So the row would overshoot.
  }
}

// Making a row add up never takes a settled part a whole unit from its true value. So it never
// shows a rise as a fall, or a change where there was none.
pub proof fn settled_parts_are_within_a_unit(found: Breakdown, values: [Rational], at: Int) {
  require found.holds(values), 0 <= at < values.size, found.parts[at].is_settled
  require figure.rounds_to(rational.sum_of(values), found.total.units.value(), found.total.decimals)
  claim found.excess(values, at).top.abs() < values[at].bottom

  parts_of_a_part_are_within_a_unit(found, values, at)
}

// That still holds if the total was itself moved, as a group's contribution may have been.
pub proof fn parts_of_a_part_are_within_a_unit(found: Breakdown, values: [Rational], at: Int) {
  require found.holds(values), 0 <= at < values.size, found.parts[at].is_settled

  spec sum = rational.sum_of(values)

  require excess_of(sum, found.total.units.value(), found.total.decimals).top.abs() < sum.bottom

  claim found.excess(values, at).top.abs() < values[at].bottom

  // If it were that far out, no other part could be out the other way, or they'd be contested. So
  // the total would be a whole unit out too.
  given = found.parts.map(part => part.units.value())
  if found.excess(values, at).top >= values[at].bottom {
    prove every other in 0..values.size { found.excess(values, other).top >= 0 } by {
      wide_gap_is_contested(found, values, at, other)
    }

    excesses_add_up(values, given.with_item_at(at, given[at] + 1), found.total.decimals)
  } else if found.excess(values, at).top <= -values[at].bottom {
    prove every other in 0..values.size { found.excess(values, other).top <= 0 } by {
      wide_gap_is_contested(found, values, other, at)
    }

    excesses_add_up(values, given.with_item_at(at, given[at] - 1), found.total.decimals)
  }
}

proof fn wide_gap_is_contested(found: Breakdown, values: [Rational], taker: Int, holder: Int) {
  require found.holds(values), 0 <= taker < values.size, 0 <= holder < values.size
  claim could_take(found.parts, taker, holder)
    or found.excess(values, taker).at_most(found.excess(values, holder).plus(Rational.whole(1)))

  decimals = found.total.decimals
  poor = found.parts[taker]
  rich = found.parts[holder]
  waiting = place(values[taker], poor.units.value(), decimals, taker)
  served = place(values[holder], rich.units.value() - 1, decimals, holder)
  excess_keeps_order(
    values[taker],
    poor.units.value(),
    poor.unrounded.high.value(),
    poor.units.value(),
    decimals,
  )
  excess_keeps_order(
    rich.unrounded.low.value(),
    rich.units.value() - 1,
    values[holder],
    rich.units.value() - 1,
    decimals,
  )
  if waiting.is_ahead_of(served) {
    stays_ahead(best_place(poor, taker), waiting, served, worst_place(rich, holder))
  }
}

proof fn misplaced_unit_is_contested(
  found: Breakdown,
  values: [Rational],
  units: [Int],
  taker: Int,
  holder: Int,
) {
  require found.holds(values), is_largest_remainder(units, values, found.total.decimals)
  require 0 <= taker < values.size, 0 <= holder < values.size
  claim if found.parts[taker].units.value() < units[taker]
      and found.parts[holder].units.value() > units[holder] {
    could_take(found.parts, taker, holder)
  }

  decimals = found.total.decimals
  fewer = found.parts[taker].units.value()
  more = found.parts[holder].units.value()
  if fewer < units[taker] and more > units[holder] {
    served = place(values[taker], units[taker] - 1, decimals, taker)
    waiting = place(values[holder], units[holder], decimals, holder)
    served_is_ahead_of_waiting(values, units, decimals, taker, holder)
    best = best_place(found.parts[taker], taker)
    worst = worst_place(found.parts[holder], holder)
    excess_keeps_order(
      values[taker],
      units[taker] - 1,
      found.parts[taker].unrounded.high.value(),
      fewer,
      decimals,
    )
    excess_keeps_order(
      found.parts[holder].unrounded.low.value(),
      more - 1,
      values[holder],
      units[holder],
      decimals,
    )
    stays_ahead(best, served, waiting, worst)
  }
}

proof fn smaller_terms_give_smaller_sum(a: [Int], b: [Int], at: Int) {
  require a.size == b.size, every each in 0..a.size { a[each] <= b[each] }
  require 0 <= at < a.size, a[at] < b[at]
  claim a.sum() < b.sum()
}

// Of the first `count` parts, none has a better chance to gain a unit than `strongest`, and none
// has a worse chance to keep one than `weakest`.
spec fn are_extremes(parts: [Figure], strongest: Int, weakest: Int, count: Int) -> Bool {
  count <= parts.size
    and 0 <= strongest < max(count, 1)
    and 0 <= weakest < max(count, 1)
    and every at in 0..count {
      not is_stronger(parts, at, strongest) and not is_weaker(parts, at, weakest)
    }
}

spec fn is_stronger(parts: [Figure], a: Int, b: Int) -> Bool {
  require 0 <= a < parts.size, 0 <= b < parts.size

  best_place(parts[a], a).is_ahead_of(best_place(parts[b], b))
}

spec fn is_weaker(parts: [Figure], a: Int, b: Int) -> Bool {
  require 0 <= a < parts.size, 0 <= b < parts.size

  worst_place(parts[b], b).is_ahead_of(worst_place(parts[a], a))
}

proof fn extremes_take_in_next(parts: [Figure], strongest: Int, weakest: Int, next: Int) {
  require are_extremes(parts, strongest, weakest, next), 0 <= next < parts.size
  claim are_extremes(
    parts,
    if is_stronger(parts, next, strongest) { next } else { strongest },
    if is_weaker(parts, next, weakest) { next } else { weakest },
    next + 1,
  )

  prove every at in 0..next {
    if is_stronger(parts, next, strongest) { not is_stronger(parts, at, next) }
  } by {
    queue_is_ordered(
      best_place(parts[at], at),
      best_place(parts[strongest], strongest),
      best_place(parts[next], next),
    )
  }

  prove every at in 0..next {
    if is_weaker(parts, next, weakest) { not is_weaker(parts, at, next) }
  } by {
    queue_is_ordered(
      worst_place(parts[next], next),
      worst_place(parts[weakest], weakest),
      worst_place(parts[at], at),
    )
  }
}

proof fn extremes_decide_contests(parts: [Figure], strongest: Int, weakest: Int) {
  require are_extremes(parts, strongest, weakest, parts.size)
  claim every at in 0..parts.size {
    is_contested(parts, at) == (could_take(parts, at, weakest) or could_take(parts, strongest, at))
  }

  prove every taker in 0..parts.size {
    every holder in 0..parts.size {
      if could_take(parts, taker, holder) {
        could_take(parts, taker, weakest) and could_take(parts, strongest, holder)
      }
    }
  } by {
    best = best_place(parts[taker], taker)
    worst = worst_place(parts[holder], holder)
    queue_is_ordered(best, worst_place(parts[weakest], weakest), worst)

    // Whatever this taker could take, so could the strongest.
    queue_is_ordered(best, best_place(parts[strongest], strongest), worst)
  }
}
