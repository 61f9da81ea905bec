// Lists the sums that a reader can do to check a published figure.
import ./figure { Figure }
import ./label { Label, figures }
import ./period { Frequency, Period }
import ./release { Release }

// Each sum holds the figures that it takes.
pub type Sum =
  | dividing(before: Label, after: Label)              // A rate, from two levels.
  | applying(before: Label, rate: Label)               // A level, from an earlier one and a rate.
  | compounding(rates: List<Label>)                    // An annual rate, from the shorter ones.
  | averaging(levels: List<Label>)                     // A year's average, from its levels.
  | totaling(before: List<Label>, after: List<Label>)  // A year's rate, from two years' levels.
  | rounding                                           // A contribution, from its own true value.

// Every figure of an edition. Readers have those before `--from` too, so a sum may use any.
pub data Worksheet { published: Map<Label, Figure>, frequency: Frequency }

pub fn Worksheet.new(release: Release) -> Worksheet {
  Worksheet { published: figures(release), frequency: release.frequency }
}

pub fn Worksheet.figure(self, input: Label) -> read Figure {
  @published.get(input) else panic("a sum is only done if its figures are published")
}

// The figures that a reader's sums for those from `start` on use, whether or not a note results.
pub fn used_in_sums(release: Release, start: Period) -> Set<Label> {
  sheet = Worksheet.new(release)
  var used = Set<Label>()
  for label, _ in sheet.published {
    if not label.period.is_from(start) { continue }
    for sum in sheet.sums_for(label) { used.extend(sum.inputs()) }
  }

  used
}

// No sum uses a later period, so adding one never gives an old figure a note. A sum that needs an
// absent figure can't be done, and is left out.
pub fn Worksheet.sums_for(self, label: Label) -> List<Sum> {
  if label.is_contribution() { return [:rounding] }

  period = label.period
  is_average = period.frequency is :annual
  level = Label { ..label, measure: :index }
  short_rate = Label { ..label, measure: :short_rate }
  annual_rate = Label { ..label, measure: :annual_rate }
  previous = Label { ..level, period: period.plus(-1) }
  year_before = Label { ..level, period: period.plus(-period.frequency.per_year) }
  var sums: List<Sum> = match label.measure {
    :index if is_average => [:averaging(@levels_of(level)), :applying(year_before, annual_rate)]
    :index => [:applying(previous, short_rate), :applying(year_before, annual_rate)]
    :short_rate => [:dividing(previous, level)]
    :annual_rate if is_average => [
      :dividing(year_before, level),
      :totaling(@levels_of(year_before), @levels_of(level)),
    ]
    :annual_rate => [
      :dividing(year_before, level),
      :compounding(in_periods(short_rate, year_before.period.plus(1).through(period))),
    ]
  }

  sums.retain(sum => sum.inputs().all(input => @published.has(input)))
  sums
}

// The months' or quarters' levels behind a year's average.
fn Worksheet.levels_of(self, average: Label) -> List<Label> {
  in_periods(average, average.period.split(@frequency))
}

fn in_periods(label: Label, periods: [Period]) -> List<Label> {
  periods.map(period => Label { ..label, period })
}

fn Sum.inputs(self) -> List<Label> {
  match self {
    :dividing(before, other) | :applying(before, other) => [before, other]
    :compounding(labels) | :averaging(labels) => labels
    :totaling(before, after) => before + after
    :rounding => []
  }
}
