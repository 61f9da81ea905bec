import ./bounds { Bounds }
import ./figure { round_exact }
import ./helpers { number, ratio }
import ./period { Period }

// The value is any distance from a tie, on either side, and its bounds have any width.
test "the value in a note rounds to the figure that it explains" (
  units: i8,
  decimals: u8,
  offset: i8,
  nearness: u8,
  width: u8,
) {
  unit = ratio(1, 10).pow(decimals % 4)
  step = unit.times(ratio(1, 10).pow(nearness % 50))
  low = unit.times(ratio(2 * Int(units) + 1, 2)).plus(step.times(ratio(offset, 1)))
  found = round(Bounds { low, high: low.plus(step.times(ratio(width % 4, 1))) }, decimals % 4)
  if not found.is_settled { return }

  note = true_value(Label { period: Period.whole_year(2024), measure: :index }, found, 40)
  shown = note.trim_prefix("The figure {found.digits()} stands for ").trim_chars(ascii_set(".?"))
  expect round_exact(number(shown), found.decimals).digits() == found.digits()
}
