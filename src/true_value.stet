// Describes the value behind a figure, for a note or for a list of the figures in doubt.
import ./bounds { Precision }
import ./figure { Figure, decimal_text, other_answer, round, rounds_to }
import ./label { Label }

// How many more decimals a note shows than the tables do, at least.
const extra_decimals = 3

// Says what's known of the value behind a figure. It starts with a word, since a spreadsheet takes
// a note that starts with a minus sign for a formula.
pub fn true_value(label: Label, figure: Figure, precision: Precision) -> Text {
  if figure.is_settled {
    return "The figure {figure.digits()} stands for {in_more_detail(figure).flagged_digits()}."
  }

  decimals = max(figure.decimals + extra_decimals, precision)
  low = decimal_text(figure.unrounded.low, decimals, :floor)
  high = decimal_text(figure.unrounded.high, decimals, :ceiling)
  var text = "The figure {figure.digits()} isn't settled. "
  text += "The true value is between {low} and {high}."
  if label.is_contribution() {
    text += " Its rounding also depends on the headline and the other contributions."
  }

  text
}

fn in_more_detail(figure: Figure) -> Figure {
  claim result.unrounded == figure.unrounded and result.decimals > figure.decimals

  // A reader who rounds it gets the digits that the true value gives, if the bounds settle those.
  claim if round(figure.unrounded, figure.decimals) returns alone {
    if alone.is_settled {
      rounds_to(result.face_value(), alone.units.value(), figure.decimals)
    }
  }

  // A value that's just short of a tie can round onto it, and then needs more decimals.
  alone = round(figure.unrounded, figure.decimals)
  var decimals = figure.decimals + extra_decimals
  loop {
    detail = round(figure.unrounded, decimals)
    if not alone.is_settled or other_answer(alone, detail.published()) is none { return detail }
    decimals += 1
  }
}
