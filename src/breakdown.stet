// Rounds the parts of a total so that they add up to the published total, by the largest remainder
// method: each is rounded down, and those that lost the most get a unit back.
import big { Integer }
import ./bounds { Bounds }
import ./figure { Figure, in_units }
import ./fraction { Fraction }

pub type Breakdown { pub readonly total: Figure, pub readonly parts: List<Figure> }
  claim @parts.sum(part => part.units.value()) == @total.units.value()
  claim every part in @parts { part.decimals == @total.decimals }

pub fn Breakdown.new(total: Figure, parts: [Bounds]) -> Breakdown {
  require parts.size > 0
  claim result.total == total and result.parts.size == parts.size

  units = apportion(total.units, parts.map(part => in_units(part.low, total.decimals)))
  contested = find_contested(parts, units, total.decimals)

  var figures = List<Figure>()
  for at, part in parts {
    figures.push(Figure {
      unrounded: part,
      units: units[at],
      decimals: total.decimals,
      is_settled: total.is_settled and not contested[at],
    })
  }

  Breakdown { total, parts: figures }
}

pub fn Breakdown.is_settled(self) -> Bool {
  @total.is_settled and @parts.all(part => part.is_settled)
}

// Of two shares with the same remainder, the earlier is rounded up first.
fn apportion(total: Integer, shares: [Fraction]) -> List<Integer> {
  require shares.size > 0
  claim result.size == shares.size
  claim result.sum(each => each.value()) == total.value()

  var units = shares.map(share => share.to_integer(:floor))
  var spare = total.sub(sum(units))
  for rank, at in by_largest_remainder(shares) {
    invariant units.sum(each => each.value()) + spare.value() == total.value()
    invariant if rank == shares.size { spare.value() == 0 }

    // This is 1 until the spare units run out, unless the bounds are too wide to settle anything.
    extra = spare.div_rounded(Integer.from_int(shares.size - rank), :ceiling)
      else panic("this share is still to be served")
    units[at] = units[at].add(extra)
    spare = spare.sub(extra)
  }

  units
}

fn sum(numbers: [Integer]) -> Integer {
  claim result.value() == numbers.sum(each => each.value())

  var so_far = Integer.from_int(0)
  for number in numbers { so_far = so_far.add(number) }
  so_far
}

fn by_largest_remainder(shares: [Fraction]) -> List<Int> {
  claim result.size == shares.size

  remainders = shares.map(share => beyond(share, share.to_integer(:floor)))
  var positions = List<Int>.filled_by(shares.size, at => at)
  positions.sort_with((a, b) => remainders[a].compare(remainders[b]) > 0)
  positions
}

fn beyond(share: Fraction, units: Integer) -> Fraction {
  share.minus(Fraction.new(units, Integer.from_int(1)))
}

// How far a part's true value may be above the units that it was given.
data Excess { position: Int, least: Fraction, most: Fraction }

fn Excess.could_take_from(self, holder: Excess) -> Bool {
  order = @most.minus(holder.least).compare(Fraction.whole(1))
  order > 0 or (order == 0 and @position < holder.position)
}

// Finds the parts that could gain or lose a unit, given other values inside the same bounds. The
// total is fixed, so one part could only gain by taking from another.
fn find_contested(parts: [Bounds], units: [Integer], decimals: Size) -> List<Bool> {
  excesses = List.filled_by(parts.size, at => Excess {
    position: at,
    least: beyond(in_units(parts[at].low, decimals), units[at]),
    most: beyond(in_units(parts[at].high, decimals), units[at]),
  })

  var strongest = 0, weakest = 0
  for at, excess in excesses {
    if not excess.most.at_most(excesses[strongest].most) { strongest = at }
    if excess.least.at_most(excesses[weakest].least) { weakest = at }
  }

  excesses.map(excess => {
    excess.could_take_from(excesses[weakest]) or excesses[strongest].could_take_from(excess)
  })
}
