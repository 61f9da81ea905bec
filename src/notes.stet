// Does the sums that a reader would do with the rounded figures, and notes each that comes out
// differently.
import ./bounds { Precision }
import ./figure { Figure, decimal_text, round, round_exact, rounds_to }
import ./fraction { Fraction }
import ./label { Label, figures }
import ./period { Period }
import ./release { Release }

// How many more decimals a note shows than the tables do, at least.
const extra_decimals = 3

// Only the figures that need a note have an entry.
pub fn notes(release: Release) -> Map<Label, Text> {
  claim every label, figure in figures(release) { figure.is_settled or result.has(label) }

  var by_label = Map<Label, Text>()
  for label, figure in figures(release) {
    remarks = remarks_on(release, label, figure)
    if figure.is_settled and remarks.is_empty() { continue }
    by_label[label] = ([true_value(label, figure, release.settings.precision)] + remarks).join(" ")
  }

  by_label
}

// Says what's known of the value behind a figure. It starts with a word, since a spreadsheet takes
// a note that starts with a minus sign for a formula.
pub fn true_value(label: Label, figure: Figure, precision: Precision) -> Text {
  if figure.is_settled {
    return "The figure {figure.digits()} stands for {in_more_detail(figure).flagged_digits()}."
  }

  decimals = max(figure.decimals + extra_decimals, precision)
  low = decimal_text(figure.unrounded.low, decimals, :floor)
  high = decimal_text(figure.unrounded.high, decimals, :ceiling)
  var text = "The figure {figure.digits()} isn't settled. "
  text += "The true value is between {low} and {high}."
  if label.is_contribution() {
    text += " Its rounding also depends on the headline and the other contributions."
  }

  text
}

fn in_more_detail(figure: Figure) -> Figure {
  claim result.unrounded == figure.unrounded and result.decimals > figure.decimals

  // A reader who rounds it gets the digits that the true value gives, if the bounds settle those.
  claim if round(figure.unrounded, figure.decimals) returns alone {
    if alone.is_settled {
      rounds_to(result.face_value(), alone.units.value(), figure.decimals)
    }
  }

  // A value that's just short of a tie can round onto it, and then needs more decimals.
  alone = round(figure.unrounded, figure.decimals)
  var decimals = figure.decimals + extra_decimals
  loop {
    detail = round(figure.unrounded, decimals)
    if not alone.is_settled or other_answer(alone, detail.published()) is none { return detail }
    decimals += 1
  }
}

// No sum uses a later period, so adding one never gives an old figure a note.
fn remarks_on(release: Release, label: Label, figure: Figure) -> List<Text> {
  period = label.period
  is_average = period.frequency is :annual
  year_before = period.plus(-period.frequency.per_year)
  remarks: List<Text?> = match label.measure {
    _ if label.is_contribution() => [on_balancing(figure)]
    :index if is_average => [
      on_averaging(release, period, figure),
      on_applying(release, year_before, Label { period, measure: :annual_rate }, figure),
    ]
    :index => [
      on_applying(release, period.plus(-1), Label { period, measure: :short_rate }, figure),
      on_applying(release, year_before, Label { period, measure: :annual_rate }, figure),
    ]
    :short_rate => [on_dividing(release, period.plus(-1), period, figure)]
    :annual_rate if is_average => [
      on_dividing(release, year_before, period, figure),
      on_totaling(release, period, figure),
    ]
    :annual_rate => [
      on_dividing(release, year_before, period, figure),
      on_compounding(release, period, figure),
    ]
  }

  remarks.filter_map(remark => remark)
}

// Rounds a reader's result as the figure is rounded, and returns its digits if they differ.
fn other_answer(figure: Figure, worked_out: Fraction) -> Text? {
  claim (result is none) == rounds_to(worked_out.value(), figure.units.value(), figure.decimals)

  answer = round_exact(worked_out, figure.decimals)
  if answer.units.compare(figure.units) == 0 { none } else { answer.digits() }
}

fn on_dividing(release: Release, from: Period, to: Period, rate: Figure) -> Text? {
  before = level(release, from)
  after = level(release, to)
  if before.units.is_zero() {
    return "The published index for {from} is {before.digits()}, so it gives no rate."
  }

  answer = try other_answer(rate, as_rate(after.published().over(before.published())))
  "The published index, {before.digits()} to {after.digits()}, gives {answer}."
}

// The earliest levels have no rate that leads to them.
fn on_applying(release: Release, from: Period, by: Label, after: Figure) -> Text? {
  rate = try headline(release, by)
  before = level(release, from)
  answer = try other_answer(after, before.published().times(as_growth(rate.published())))
  "The published {by.measure_name()}, {rate.digits()} on {before.digits()}, gives {answer}."
}

fn on_compounding(release: Release, last: Period, rate: Figure) -> Text? {
  var growth = Fraction.whole(1)
  for period in last.plus(1 - release.frequency.per_year).through(last) {
    change = release.rates.short.get(period) else panic("each period but the first has a rate")
    growth = growth.times(as_growth(change.total.published()))
  }

  answer = try other_answer(rate, as_rate(growth))
  "The published {release.frequency.name} rates compound to {answer}."
}

fn on_averaging(release: Release, year: Period, average: Figure) -> Text? {
  count = Fraction.whole(release.frequency.per_year)
  answer = try other_answer(average, total_of_levels(release, year).over(count))
  "The published {release.frequency.name} levels average {answer}."
}

fn on_totaling(release: Release, year: Period, rate: Figure) -> Text? {
  before = total_of_levels(release, year.plus(-1))
  if before.sign() == 0 { return none }  // Its average is zero too, which `on_dividing` notes.

  answer = try other_answer(rate, as_rate(total_of_levels(release, year).over(before)))
  "The published {release.frequency.name} levels, totaled for each year, give {answer}."
}

fn on_balancing(contribution: Figure) -> Text? {
  alone = round(contribution.unrounded, contribution.decimals)
  if not alone.is_settled {
    return "It may have been moved, so that the contributions add up."
  }

  if alone.units == contribution.units { return none }
  "It's moved from {alone.digits()}, so that the contributions add up."
}

fn level(release: Release, period: Period) -> read Figure {
  release.levels.get(period) else panic("a rate or an average only spans published levels")
}

fn headline(release: Release, rate: Label) -> read Figure? {
  if rate.measure is :short_rate { return release.rates.short.get(rate.period)?.total }
  if rate.period.frequency is :annual { return release.rates.of_averages.get(rate.period) }
  release.rates.annual.get(rate.period)?.total
}

fn total_of_levels(release: Release, year: Period) -> Fraction {
  var sum = Fraction.whole(0)
  for period in year.split(release.frequency) { sum = sum.plus(level(release, period).published()) }
  sum
}

fn as_rate(growth: Fraction) -> Fraction {
  growth.minus(Fraction.whole(1)).times(Fraction.whole(100))
}

fn as_growth(rate: Fraction) -> Fraction { rate.over(Fraction.whole(100)).plus(Fraction.whole(1)) }
