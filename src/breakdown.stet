// Rounds the parts of a total so that they add up to the published total, by the largest remainder
// method: each is rounded down, and those that lost the most get a unit back.
part proofs/breakdown

import big { Integer }
import ./bounds { Bounds }
import ./figure { Figure, in_units }
import ./fraction { Fraction }
import ./largest_remainder {
  Place, excess_keeps_order, excess_of, excesses_add_up, is_largest_remainder, place,
  queue_is_ordered, served_is_ahead_of_waiting, stays_ahead,
}
import ./rational { Rational }

pub type Breakdown { pub readonly total: Figure, pub readonly parts: List<Figure> }
  claim @parts.sum(part => part.units.value()) == @total.units.value()
  claim every part in @parts { part.decimals == @total.decimals }
  // proofs/breakdown.stet shows what this means for the true values.
  claim every at, part in @parts {
    part.is_settled == (@total.is_settled and not is_contested(@parts, at))
  }

pub fn Breakdown.new(total: Figure, parts: [Bounds]) -> Breakdown {
  require parts.size > 0
  claim result.total == total and result.parts.size == parts.size
  claim every at, part in parts { result.parts[at].unrounded == part }

  units = apportion(total.units, parts.map(part => in_units(part.low, total.decimals)))
  var figures =
    List.filled_by(parts.size, at => Figure { ..total, unrounded: parts[at], units: units[at] })
  contested = find_contested(figures)
  spec unflagged = figures
  for at, edit part in figures {
    if contested[at] { part.is_settled = false }
  }

  prove every at in 0..parts.size {
    best_place(figures[at], at) == best_place(unflagged[at], at)
      and worst_place(figures[at], at) == worst_place(unflagged[at], at)
  }

  prove every at in 0..parts.size { is_contested(figures, at) == is_contested(unflagged, at) }
  Breakdown { total, parts: figures }
}

pub fn Breakdown.is_settled(self) -> Bool {
  @total.is_settled and @parts.all(part => part.is_settled)
}

// Of two shares with the same remainder, the earlier is rounded up first.
fn apportion(total: Integer, shares: [Fraction]) -> List<Integer> {
  require shares.size > 0
  claim result.size == shares.size
  claim result.sum(each => each.value()) == total.value()

  var units = shares.map(share => share.to_integer(:floor))
  var spare = total.sub(sum(units))
  for rank, at in by_largest_remainder(shares) {
    invariant units.sum(each => each.value()) + spare.value() == total.value()
    invariant if rank == shares.size { spare.value() == 0 }

    // This is 1 until the spare units run out, unless the bounds are too wide to settle anything.
    extra = spare.div_rounded(Integer.from_int(shares.size - rank), :ceiling)
      else panic("this share is still to be served")
    units[at] = units[at].add(extra)
    spare = spare.sub(extra)
  }

  units
}

fn sum(numbers: [Integer]) -> Integer {
  claim result.value() == numbers.sum(each => each.value())

  var so_far = Integer.from_int(0)
  for number in numbers { so_far = so_far.add(number) }
  so_far
}

fn by_largest_remainder(shares: [Fraction]) -> List<Int> {
  claim result.size == shares.size

  remainders = shares.map(share => beyond(share, share.to_integer(:floor)))
  var positions = List<Int>.filled_by(shares.size, at => at)
  positions.sort_with((a, b) => remainders[a].compare(remainders[b]) > 0)
  positions
}

fn beyond(share: Fraction, units: Integer) -> Fraction {
  claim result.value() == excess_of(share.value(), units.value(), 0)

  share.minus(Fraction.new(units, Integer.from_int(1)))
}

// The best place that a part's bounds allow it in the queue for one more unit.
pub spec fn best_place(part: Figure, at: Int) -> Place {
  place(part.unrounded.high.value(), part.units.value(), part.decimals, at)
}

// The worst place that they allow it in the queue for the last unit that it was given.
pub spec fn worst_place(part: Figure, at: Int) -> Place {
  place(part.unrounded.low.value(), part.units.value() - 1, part.decimals, at)
}

pub spec fn could_take(parts: [Figure], taker: Int, holder: Int) -> Bool {
  0 <= taker < parts.size
    and 0 <= holder < parts.size
    and best_place(parts[taker], taker).is_ahead_of(worst_place(parts[holder], holder))
}

pub spec fn is_contested(parts: [Figure], at: Int) -> Bool {
  any other in 0..parts.size { could_take(parts, at, other) or could_take(parts, other, at) }
}

// A part's place in the queue for a unit, if its true value is at one of its bounds.
data Bid { remainder: Fraction, position: Int }

spec fn Bid.place(self) -> Place { Place { remainder: @remainder.value(), position: @position } }

fn Bid.beats(self, other: Bid) -> Bool {
  claim result == @place().is_ahead_of(other.place())

  order = @remainder.compare(other.remainder)
  order > 0 or (order == 0 and @position < other.position)
}

fn best_bid(part: Figure, position: Int) -> Bid {
  claim result.place() == best_place(part, position)

  Bid { remainder: beyond(in_units(part.unrounded.high, part.decimals), part.units), position }
}

fn worst_bid(part: Figure, position: Int) -> Bid {
  claim result.place() == worst_place(part, position)

  share = in_units(part.unrounded.low, part.decimals)
  Bid { remainder: beyond(share, part.units.sub_int(1)), position }
}

// Finds the parts that could gain or lose a unit, given other values inside the same bounds. The
// total is fixed, so one part could only gain by taking from another.
fn find_contested(parts: [Figure]) -> List<Bool> {
  claim result.size == parts.size
  claim every at in 0..parts.size { result[at] == is_contested(parts, at) }

  to_gain = List.filled_by(parts.size, at => best_bid(parts[at], at))
  to_keep = List.filled_by(parts.size, at => worst_bid(parts[at], at))

  var strongest = 0, weakest = 0
  for at in 0..parts.size {
    invariant are_extremes(parts, strongest, weakest, at)

    proof extremes_take_in_next(parts, strongest, weakest, at)
    if to_gain[at].beats(to_gain[strongest]) { strongest = at }
    if to_keep[weakest].beats(to_keep[at]) { weakest = at }
  }

  proof extremes_decide_contests(parts, strongest, weakest)
  List.filled_by(parts.size, at => {
    to_gain[at].beats(to_keep[weakest]) or to_gain[strongest].beats(to_keep[at])
  })
}
