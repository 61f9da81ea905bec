// Does a reader's sums with the rounded figures, and finds those that don't give the published one.
import ./figure { Figure, other_answer, round }
import ./fraction { Fraction }
import ./label { Label }
import ./sums { Sum, Worksheet }

pub type Finding =
  | differs(sum: Sum, answer: Text)  // The sum gives these digits instead.
  | no_rate(level: Label)            // A rate starts from this level, which is published as zero.
  | maybe_moved                      // The bounds can't tell how a contribution rounds by itself.

// These don't depend on where a release is printed from, so nor does whether a figure has a note.
pub fn findings(sheet: Worksheet, label: Label, figure: Figure) -> List<Finding> {
  sheet.sums_for(label).filter_map(sum => work_out(sheet, sum, figure))
}

fn work_out(sheet: Worksheet, sum: Sum, figure: Figure) -> Finding? {
  worked_out = match sum {
    :dividing(before, after) => {
      if sheet.figure(before).units.is_zero() { return :no_rate(before) }
      as_rate(sheet.figure(after).published().over(sheet.figure(before).published()))
    }
    :applying(before, rate) => sheet.figure(before).published().times(growth(sheet, rate))
    :compounding(rates) => compounded(sheet, rates)
    :averaging(levels) => total(sheet, levels).over(Fraction.whole(sheet.frequency.per_year))
    :totaling(before, after) => {
      earlier = total(sheet, before)
      if earlier.sign() == 0 { return none }  // Its average is zero too, which dividing finds.
      as_rate(total(sheet, after).over(earlier))
    }
    :rounding => return round_alone(figure)
  }

  :differs(sum, try other_answer(figure, worked_out))
}

fn round_alone(contribution: Figure) -> Finding? {
  alone = round(contribution.unrounded, contribution.decimals)
  if not alone.is_settled { return :maybe_moved }
  if alone.units == contribution.units { none } else { :differs(:rounding, alone.digits()) }
}

fn compounded(sheet: Worksheet, rates: [Label]) -> Fraction {
  var product = Fraction.whole(1)
  for rate in rates { product = product.times(growth(sheet, rate)) }
  as_rate(product)
}

fn total(sheet: Worksheet, levels: [Label]) -> Fraction {
  var sum = Fraction.whole(0)
  for level in levels { sum = sum.plus(sheet.figure(level).published()) }
  sum
}

// What a published rate multiplies a level by.
fn growth(sheet: Worksheet, rate: Label) -> Fraction {
  sheet.figure(rate).published().over(Fraction.whole(100)).plus(Fraction.whole(1))
}

fn as_rate(factor: Fraction) -> Fraction {
  factor.minus(Fraction.whole(1)).times(Fraction.whole(100))
}
