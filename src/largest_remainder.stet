// The largest remainder method on true values, for claims to refer to. None of this is compiled.
import big
import ./rational { Rational, sum_of }

// How far a value is above some digits, in units of the last one.
pub spec fn excess_of(value: Rational, units: Int, decimals: Int) -> Rational {
  Rational { top: value.top * big.power(10, decimals) - units * value.bottom, bottom: value.bottom }
}

// A place in the queue for spare units.
pub spec data Place { remainder: Rational, position: Int }

pub spec fn Place.is_ahead_of(self, other: Place) -> Bool {
  opaque
  if @position < other.position {
    other.remainder.at_most(@remainder)
  } else {
    not @remainder.at_most(other.remainder)
  }
}

// Where a value that has been given this many units stands in the queue for another.
pub spec fn place(value: Rational, units: Int, decimals: Int, position: Int) -> Place {
  Place { remainder: excess_of(value, units, decimals), position }
}

// Each value is rounded down or gets one unit more, and those that got one were ahead of the rest.
pub spec fn is_largest_remainder(units: [Int], values: [Rational], decimals: Int) -> Bool {
  units.size == values.size and every at, value in values {
    is_floor(units[at], value, decimals)
      or (is_floor(units[at] - 1, value, decimals) and every other, rival in values {
        if is_floor(units[other], rival, decimals) {
          place(value, units[at] - 1, decimals, at)
            .is_ahead_of(place(rival, units[other], decimals, other))
        }
      })
  }
}

pub spec fn is_floor(units: Int, value: Rational, decimals: Int) -> Bool {
  0 <= excess_of(value, units, decimals).top < value.bottom
}

// A slip in the definition could leave the claims that use it with nothing to speak of.
pub proof fn definition_fits_an_example() {
  spec values = [-34, 14, 14, 0].map(top => Rational { top, bottom: 100 })
  claim is_largest_remainder([-3, 2, 1, 0], values, 1)
  claim not is_largest_remainder([-3, 1, 2, 0], values, 1)  // A tie goes to the earlier.
  claim not is_largest_remainder([-4, 2, 2, 0], values, 1)  // The first has the largest remainder.
}

pub proof fn served_is_ahead_of_waiting(
  values: [Rational],
  units: [Int],
  decimals: Int,
  a: Int,
  b: Int,
) {
  require is_largest_remainder(units, values, decimals), 0 <= a < values.size, 0 <= b < values.size
  claim place(values[a], units[a] - 1, decimals, a)
    .is_ahead_of(place(values[b], units[b], decimals, b))
}

pub proof fn excess_keeps_order(
  low: Rational,
  more: Int,
  high: Rational,
  fewer: Int,
  decimals: Int,
) {
  require low.at_most(high), fewer <= more, decimals >= 0
  claim excess_of(low, more, decimals).at_most(excess_of(high, fewer, decimals))
}

pub proof fn stays_ahead(better: Place, a: Place, b: Place, worse: Place) {
  require a.is_ahead_of(b)
  require better.position == a.position, a.remainder.at_most(better.remainder)
  require worse.position == b.position, worse.remainder.at_most(b.remainder)
  claim better.is_ahead_of(worse)
}

pub proof fn queue_is_ordered(a: Place, b: Place, c: Place) {
  require a.remainder.bottom > 0, b.remainder.bottom > 0, c.remainder.bottom > 0
  claim if a.is_ahead_of(c) { a.is_ahead_of(b) or b.is_ahead_of(c) }
}

// If each value is on one side of its digits, their sum is on that side of the digits' sum.
pub proof fn excesses_add_up(values: [Rational], units: [Int], decimals: Int) {
  require units.size == values.size, every value in values { value.bottom > 0 }
  claim sum_of(values).bottom > 0
  claim if every at, value in values { excess_of(value, units[at], decimals).top >= 0 } {
    excess_of(sum_of(values), units.sum(), decimals).top >= 0
  }

  claim if every at, value in values { excess_of(value, units[at], decimals).top <= 0 } {
    excess_of(sum_of(values), units.sum(), decimals).top <= 0
  }

  if values.size > 0 {
    last = values.size - 1
    excesses_add_up(values[..last], units[..last], decimals)
    two_excesses_add_up(
      sum_of(values[..last]),
      units[..last].sum(),
      values[last],
      units[last],
      decimals,
    )
  }
}

proof fn two_excesses_add_up(a: Rational, a_units: Int, b: Rational, b_units: Int, decimals: Int) {
  claim excess_of(a.plus(b), a_units + b_units, decimals)
    == excess_of(a, a_units, decimals).plus(excess_of(b, b_units, decimals))
}
